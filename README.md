# Circles Within the Gong

Zoom into a ring of music, and hear it slow down and fill with finer patterns. The piece is invented,
and borrows an idea from Javanese gamelan: slowing down makes room for denser playing. It has eight
rings, from four deep gongs to a xylophone's 512 beats, and the page synthesizes every sound. You can
change its notes, and hear the finer rings bend to land on them.

    stet run --watch    # serves it at http://127.0.0.1:8080, and needs Node 22.15 or later
    stet test --scripts # the page's tests and the scripts in test/ need Chromium
    stet prove
    stet release        # writes the site to site/dist

It's written in Stet, whose pages are experimental. It has only been tried in Chromium.

## Using it

- **Play,** and then **scroll or pinch** to zoom. The slider, the rings' names and the keys 1 to 8
  zoom too, and you can stop between two rings.
- **Pause** can't take back a beat that has been cued, so the music and the ring run on for about
  150 ms. Play goes on from there. It's the same when the piece waits for a motif's preview.
- **Tap** the picture to play, or to catch a motif. A press by one finger or the mouse is a tap if it
  never strays more than 16 pixels from where it landed, however long it lasts. It doesn't turn the
  ring, pluck a bead or make the music wait. A press that strays further is a drag, even if it comes
  back, and the ring follows it from where it landed.
- **Drag** to turn the ring by hand, which plays it like a music box. A finger might be the first of
  a pinch, so its drag is silent until it has gone 48 pixels and lasted a quarter of a second, or
  lifts. If a second finger lands before then, anywhere on the page, or the touch is interrupted, the
  ring springs back. A second finger that lands after the 48 pixels and the quarter of a second keeps
  the turn. A pinch needs both fingers on the picture to zoom.
- **A drag forward never sounds a beat twice.** A beat that's already cued sounds at its own moment,
  and its bead isn't plucked. A later bead waits for it. Turning back plucks the bead that it passes,
  and after any turn back, however slight, each beat sounds again as it comes to the needle.
- **The arrow keys** turn the ring in silence, by a 32nd of the cycle. Only a hand on the ring plucks it.
- **If the sound stalls,** as it may while headphones connect, the ring keeps turning and the missed
  beats are left out, each with all its rings and the flute. At a steady depth, at most three are heard
  late, none follows another by less than half of their usual gap, and within a second the music is
  back with the needle. At depth 1.0 that half gap is itself over a second, so after a gong that was
  heard late, the next may wait up to a third of a second. With no stall, no beat is left out.
- **Hunt** for the seven motifs. Fireflies mark where one hides, and a flute sings it at its own
  depth. Press Catch, or tap the picture, while it plays or within about two seconds. If Catch misses,
  it gives a hint.
- **Bookmark** a depth that you like, and name it. Undo brings a removed one back with its name, unless
  you've given that depth another since. Only the latest removal can be undone, for ten seconds.

Your piece, catches, bookmarks, tuning and volume are kept in the browser. The About tab explains the
picture and composing, and lists the keys.

## Composing

- **The row** in the Compose tab has the notes of the ring that the dial names, sixteen at a time.
  Opening the tab, or changing ring, shows those that hold the needle. The row then stays put, and marks
  the beat at the needle. Earlier and Later page round the cycle, and are disabled if one row holds it all.
- **Play from here** turns to the row's first beat and plays it, even if it was the last one heard. If
  it's already cued, it sounds just once. Nothing else in the tab moves your place.
- **A gong** is raised or lowered by its arrows, a step at a time, from low 6 to middle 6.
- **An ornament** is any other note. Pressing it flips it to the other side of the note that it lands
  on, and all the others keep their sides. So a change carries with it every finer note since the
  previous beat of the outermost ring that plays it. The row marks the gongs and sides that differ from
  the original, and not the notes that were only carried.
- **A motif's** first seven notes are locked, caught or not. It moves whole with its last note, and the
  flute and the preview follow. A lookalike elsewhere has no flute, and can't be caught.
- **Repeat** gives this row's figure to the next, which is the one that Later shows, and then shows it.
  Each ornament among that row's second to sixteenth notes takes the side of the one in the same place in
  this row. Its first note, any gong and a motif's locked notes aren't changed, though a locked note is
  still carried with its motif. Finer notes keep their sides, and nothing outside that row's stretch of
  the cycle moves. A repeat is one change, or none if no note would move. It's disabled if one row holds
  the whole ring.
- **A change is seen at once,** and heard from the first beat that isn't yet cued. While paused, a pressed
  note sounds once on the row's instrument, at full strength even between two rings. A repeat is silent.
- **The reply** under the row says why a note can't be flipped. It goes after four seconds, or as soon as
  you press a note that can change, or go to another row or ring.
- **Undo and Redo** step silently through every change since the page opened, and a new change ends
  Redo. "Restore the original" is one change. So is each change that's made in another browser tab,
  since they all share one piece. Undo and Redo never page the row.
- **A damaged record** of the piece, or one that these rules couldn't have made, opens as the original.
  Composing leaves your catches, bookmarks and settings alone, and "Hide them all again" leaves your piece.
- **By keyboard,** Tab goes from note to note, and Enter or Space presses one. The page's own keys work
  as they do elsewhere, so the arrow keys still turn the ring.

## The rules that it keeps

### Proved

- **Each ring has exactly twice the beats of the one above it,** evenly spaced from the great gong.
- **Shared beats sound together.** A ring's beat is a beat of every ring inside it. On that beat, every
  ring that has come in is struck once, and all on the same note. The player hands a beat's tones to
  the speaker in one call, and the speaker's loop gives each of them the same moment. Gathering those
  tones, and the calls of Web Audio that sound each one, are only tested.
- **Every ornament lands on its parent's next note.** It's one step of the scale from that note, which
  its own ring plays next. That holds across the end of the cycle, and whatever you compose.
- **A press moves just the notes that it should.** A gong goes up or down a step, between low 6 and
  middle 6, and any ornament but a motif's first seven can go to its other side. The finer notes since
  the previous beat of its outermost ring move by the same steps, and no others do. A saved piece is
  checked against those limits at run time, as it's read.
- **A repeat gives the next row this row's sides, and moves no note outside that row.** Every ornament
  there takes the side of the one in the same place, apart from the row's first note and any that's
  locked. Every other side and every gong is kept. The button makes no sound, and can't turn the ring or
  cue a beat. That it repeats the row that you see, as one change, and then shows the next is only tested.
- **Whatever you compose, each motif has its shape,** in its own ring and at its own place.
- **Undo, straight after a change, brings back the piece before,** and Redo then the piece after. Longer
  runs of either are only tested, up to 1,200 steps.
- **The code that changes the piece can't turn the ring, play it on or cue a beat.** That the picture,
  the row and the sound all use your piece, and that a cued beat keeps its note, is only tested.
- **The turn for "Play from here" puts the chosen beat at the needle,** and makes it the next to be cued
  unless it's cued already. That the button makes this turn, to the row's first beat, is only tested.
- **Zooming never loses your place.** The playhead's zoom changes the depth and nothing else, and its
  place and beat are a share of the cycle, which is the same at every depth. In the whole page, only
  the code for a drag, the two arrow keys, Visit and "Play from here" can turn the ring, and only the
  player's clock can play it on. The code for a tap or a canceled touch can't turn it. Telling a tap or
  a pinch from a drag is only tested, and so is that the player never swaps its playhead for the opening
  one or an earlier copy.
- **Unless you turn the ring, beats are cued in order, with none skipped or repeated.** Each is due
  when the playhead will reach it at the present tempo, but never in the past, and always after the one
  before. So in a quick zoom out, a beat may wait its turn. Each cued beat goes to the speaker once,
  for its own moment. That a beat never waits more than 150 ms from its cue is only tested.
- **Unless you turn back, the playhead never cues or plucks a beat twice,** or gives it a moment before
  an earlier beat's. That a drag does pluck the beads that it passes is only tested.
- **While the sound is on, a beat is only left out after the audio clock has fallen over 60 ms behind.**
  It's struck whole or not at all. One that's due after all the others gets a later start. After a
  stall it's later by at least half of the usual gap, or half the time between the two if that's less.
  A clock that's behind, and hasn't moved since it was last read, is given no more beats. The limits of
  three late beats and one second are only tested, and so is that the player gives the right gap.
- **No beat is cued as much as a fiftieth of the cycle ahead.** When the playhead runs on after a
  stop, it moves toward the last cued beat and never past it. That the player has it run on, so that
  the beats that you hear are the ones that pass the needle, is only tested.
- **Zooming in stretches the beat,** by however little you zoom, and yet each ring at its own depth is
  quicker than those above were at theirs. **All the way out, only the gongs are struck,** and all the
  way in, every ring is.
- **The flute is fair.** In a motif's own ring it has a note for each of the motif's eight beats.
  Wherever it has a note for a hidden motif, that motif can be caught at that beat and depth. Catching
  one never loses another, or counts twice. The two seconds of grace, and the hints, are only tested.
- **Bookmarks stay in order,** with at most one at a depth. Adding, naming or removing one leaves the
  others as they were, and restoring one brings its name back without replacing a newer name. When the
  hunt or the bookmarks are read from the browser's storage, their order and repeats are checked at run
  time, and a damaged record starts afresh.

The claims are in site/src/rules, sound/, player.stet, composer.stet, hands.stet and app.stet. Those
about the page's own calls assume Stet's model of a page, which is experimental.

### Only tested

- The page gives those functions the right values, and shows and saves their answers. Page tests listen
  in at the speaker's port. They try every way of zooming, paused and playing, pinches whose first
  finger slips across a beat, pinches with a finger off the picture, and presses that wander to either
  side of 16 pixels.
- Web Audio plays what it's given. test/web_audio.mjs runs the built page in Chromium, on a stopped
  clock. It checks the moment and the pitch of each stroke in a whole cycle, a pinch on a trackpad,
  forward drags, and stalls of the audio clock at seven depths. It also renders the sound, to check that
  all eight instruments start within a millisecond and on the right note, that a ring fades in, and that
  the great gong doesn't clip.
- While the browser has its audio suspended, beats are dropped, so that they don't all sound at once
  afterward. Only the first two after a click or a key press wait for it to start. The script checks
  that against a stand-in for the browser's rules.
- The picture, the dial, the hints, the lists and the row show what they should, and fit a phone.
- From the Saron inward, the dial's text hides the arcs behind it, which test/title.mjs checks. On the
  smallest phones that starts at the Bonang, or it would hide the Saron's beads. That was only looked at.
- In the original, no motif has a lookalike in its ring. All seven can be caught by the page's keys,
  there and in a piece where they've all moved.
- A composed piece doesn't clip. Every sound goes through one limiter, and test/clipping.mjs renders the
  great gong of six extreme pieces at full volume, and a gong that's pressed sixty times in a row.
- The instruments are in tune, and their samples neither clip nor click.

### Not checked

No test uses a real sound card or a real finger, and nobody has judged the sound by ear. A browser
allows no sound until a finger has lifted, so a drag is silent if it's your first touch of the page.

## The code

| In site/src | |
|-|-|
| rules/ | The rings, the piece, composing, the playhead, the hunt and the bookmarks, with their claims |
| sound/ | The tunings, the synthesis, the mix, the audio clock, and the speaker that hands them to Web Audio |
| picture/ | The camera, and the painting of the canvas |
| views/ | The markup, with a style sheet beside each view |
| player, composer, hunter, favorites, settings | The page's state |
| hands, keyboard | Gestures and shortcuts |

It uses Stet's look, icons, gestures, tabs, dialog, toasts, tooltips, shortcuts and undo. It leaves
extra/zoomable, which enlarges a fixed picture and lets it be panned, whereas a zoom here redraws the
rings and has to stay on the needle. Replies to Catch aren't toasts, because an old hint would linger
beside a new one, and nor is the reply to a locked note, which belongs beside the row. The row leaves
widgets/list_keys, since the arrow keys already turn the ring.
