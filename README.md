# Circles Within the Gong

Zoom into a ring of music, and hear it slow down and fill with finer patterns. The piece is invented,
and borrows an idea from Javanese gamelan: slowing down makes room for denser playing. It has eight
rings, from four deep gongs to a xylophone's 512 beats, and the page synthesizes every sound.

    stet run --watch    # serves it at http://127.0.0.1:8080, and needs Node 22.15 or later
    stet test --scripts # the page's tests and test/web_audio.mjs need Chromium
    stet prove
    stet release        # writes the site to site/dist

It's written in Stet, whose pages are experimental. It has only been tried in Chromium.

## Using it

- **Play,** and then **scroll or pinch** to zoom. The slider, the rings' names and the keys 1 to 8
  zoom too, and you can stop between two rings.
- **Drag** to turn the ring by hand, which plays it like a music box. A finger might be the first of
  a pinch, so its drag is silent until it has gone 48 pixels and lasted a quarter of a second, or
  lifts. If a second finger lands before then, the ring springs back. After that, the turn is kept.
- **Hunt** for the seven motifs. Fireflies mark where one hides, and a flute sings it at its own
  depth. Press Catch, or tap the picture, while it plays or within about two seconds. A miss gives a hint.
- **Bookmark** a depth that you like, and name it.

Your catches, bookmarks, tuning and volume are kept in the browser. The About tab explains the picture
and lists the keys.

## The rules that it keeps

### Proved

- **Each ring has exactly twice the beats of the one above it,** evenly spaced from the great gong.
- **Shared beats sound together.** A ring's beat is a beat of every ring inside it. On that beat, every
  ring that has come in is struck once, and all on the same note. The player hands a beat's tones to
  the speaker in one call, and the speaker's loop gives each of them the same moment. Gathering those
  tones, and the calls of Web Audio that sound each one, are only tested.
- **Every ornament lands on its parent's next note.** It's one step of the scale from that note, which
  its own ring plays next. That holds across the end of the cycle, and whatever the composer chooses.
- **Zooming never loses your place.** The playhead's zoom changes the depth and nothing else, and its
  place and beat are a share of the cycle, which is the same at every depth. In the whole page, only
  the code for a drag, the two arrow keys and Visit can turn the ring, and only the player's clock can
  play it on. Telling a pinch from a drag is only tested, and so is that the player never swaps its
  playhead for the opening one or an earlier copy.
- **Unless you turn the ring, beats are cued in order, with none skipped or repeated.** Each is due
  when the playhead will reach it at the present tempo, but never in the past, and always after the one
  before. So in a quick zoom out, a beat may wait its turn. Each cue is struck once, for its own
  moment, and a beat that's due after all the others gets a later start on the audio clock, even if
  that clock stalls. That a beat never waits more than 150 ms from its cue is only tested.
- **Zooming in stretches the beat,** by however little you zoom, and yet each ring at its own depth is
  quicker than those above were at theirs. **All the way out, only the gongs are struck.**
- **The flute is fair.** In a motif's own ring it has a note for each of the motif's eight beats, and a
  motif that it's singing can be caught, if it hasn't been. Catching one never loses another, or counts
  twice. The two seconds of grace, and the hints, are only tested.
- **Bookmarks stay in order,** with at most one at a depth. Adding, naming or removing one leaves the
  others as they were. When the hunt or the bookmarks are read from the browser's storage, their order
  and repeats are checked at run time, and a damaged record starts afresh.

The claims are in site/src/rules, sound/, player.stet, hands.stet and app.stet. Those about the page's
own calls assume Stet's model of a page, which is experimental.

### Only tested

- The page gives those functions the right values, and shows and saves their answers. Page tests listen
  in at the speaker's port. They try every way of zooming, paused and playing, and pinches whose first
  finger slips across a beat.
- Web Audio plays what it's given. test/web_audio.mjs runs the built page in Chromium, on a stopped
  clock. It checks the moment and the pitch of each stroke in a whole cycle, a pinch on a trackpad, and
  stalls of the audio clock. It also renders the sound, to check that all eight instruments start within
  a millisecond and on the right note, that a ring fades in, and that the great gong doesn't clip.
- The picture, the dial, the hints and the lists show what they should, and fit a phone.
- Each motif is where its card says, and nowhere else in its ring. All seven can be caught.
- The instruments are in tune, and their samples neither clip nor click.

### Not checked

No test uses a real sound card or a real finger, and nobody has judged the sound by ear. While the
browser has its audio suspended, beats are dropped, so that they don't all sound at once afterward.

A beat that has been cued can't be taken back, so the music runs on for 150 ms after Pause, and Play
doesn't repeat those beats. If you zoom far in meanwhile, they're a rest of up to about a second.

## The code

| In site/src | |
|-|-|
| rules/ | The rings, the piece, the playhead, the hunt and the bookmarks, with their claims |
| sound/ | The tunings, the synthesis, the mix, the audio clock, and the speaker that hands them to Web Audio |
| picture/ | The camera, and the painting of the canvas |
| views/ | The markup, with a style sheet beside each view |
| player, hunter, favorites, settings | The page's state |
| hands, keyboard | Gestures and shortcuts |

It uses Stet's look, icons, gestures, tabs, dialog, toasts, tooltips and shortcuts. It leaves
extra/zoomable, which enlarges a fixed picture and lets it be panned, whereas a zoom here redraws the
rings and has to stay on the needle. Replies to Catch aren't toasts, because an old hint would linger
beside a new one.
