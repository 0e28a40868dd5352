# Circles Within the Gong

Zoom into a ring of music, and hear it slow down and fill with finer patterns. The piece is invented,
and borrows an idea from Javanese gamelan: slowing down makes room for denser playing. It has eight
rings, from four deep gongs to a xylophone's 512 beats, and the page synthesizes every sound.

    stet run --watch    # serves it at http://127.0.0.1:8080, and needs Node 22.15 or later
    stet test           # the page's tests need Chromium
    stet prove
    stet release        # writes the site to site/dist

It's written in Stet, whose pages are experimental. It has only been tried in Chromium.

## Using it

- **Play,** and then **scroll or pinch** to zoom. The slider, the rings' names and the keys 1 to 8
  zoom too, and you can stop between two rings.
- **Drag** to turn the ring by hand, which plays it like a music box.
- **Hunt** for the seven motifs. Fireflies mark where one hides, and a flute sings it at its own
  depth. Press Catch, or tap the picture, while it plays or within about two seconds. A miss gives a hint.
- **Bookmark** a depth that you like, and name it.

Your catches, bookmarks, tuning and volume are kept in the browser. The About tab explains the picture
and lists the keys.

## The rules that it keeps

These are proved, for the functions in site/src/rules.

- **Each ring has exactly twice the beats of the one above it.**
- **Shared beats sound together.** A ring's beat is a beat of every ring inside it. On that beat, every
  ring that has come in is struck, and all on the same note.
- **Every ornament lands on its parent's next note.** It's one step of the scale from that note, which
  its own ring plays next. That holds across the end of the cycle, and whatever the composer chooses.
- **Zooming never loses your place.** A zoom changes the depth and nothing else, and a place is a share
  of the cycle, which is the same at every depth. Unless you turn the ring, beats are cued in order,
  with none skipped or repeated.
- **Zooming in stretches the beat,** by however little you zoom, and yet each ring at its own depth is
  quicker than those above were at theirs. **All the way out, only the gongs are struck.**
- **The flute is fair.** In a motif's own ring it has a note for each of the motif's beats, and a motif
  that it's singing can be caught, if it hasn't been. Catching one never loses another, or counts twice.
- **Bookmarks stay in order,** with at most one at a depth. Adding, naming or removing one leaves the
  others as they were.

These are only tested.

- The page uses those functions rightly. Page tests listen in at the speaker's port, and check that
  shared beats get the same moment, that a tune goes on unbroken through zooms and a pause, and that a
  pinch whose fingers slip doesn't turn the ring.
- The picture, the dial, the hints and the lists show what they should, and fit a phone.
- Each motif is where its card says, and nowhere else in its ring. All seven can be caught.
- The instruments are in tune, and their samples neither clip nor click.

No test hears what Web Audio makes of the strokes. That was measured by hand in Chromium, where the
beats were even to a fraction of a millisecond and the mix didn't clip. Nobody has judged it by ear.

## The code

| In site/src | |
|-|-|
| rules/ | The rings, the piece, the playhead, the hunt and the bookmarks, with their claims |
| sound/ | The tunings, the synthesis, the mix, and the speaker that hands them to Web Audio |
| picture/ | The camera, and the painting of the canvas |
| views/ | The markup, with a style sheet beside each view |
| player, hunter, favorites, settings | The page's state |
| hands, keyboard | Gestures and shortcuts |

It uses Stet's look, icons, gestures, tabs, dialog, toasts, tooltips and shortcuts. It leaves
extra/zoomable, which enlarges a fixed picture and lets it be panned, whereas a zoom here redraws the
rings and has to stay on the needle. Replies to Catch aren't toasts, because an old hint would linger
beside a new one.
