# Circles Within the Gong

This web page is a piece of music to explore. You zoom into a ring of it, and hear it slow down and fill with finer
patterns. The piece is invented, and borrows an idea from Javanese gamelan: slowing down makes room for denser playing.
It has eight rings, from four deep gongs to a xylophone's 512 beats, and the page synthesizes every sound. You can hunt
for seven hidden tunes, which are called motifs, bookmark the depths that you like, and change the notes.

To start it, you need Stet and Node 22.15 or later. Run this in the project's folder, and open http://127.0.0.1:8080.

    stet run --watch

## A first visit

1. **Turn your sound on, and press Play.** The great gong sounds, and the ring turns. Each numbered bead is a note that's
   struck as it passes the needle, beginning with low 6, 1, 2 and 5. The dial says "Slenthem" and "14 seconds a cycle".
2. **Press the 4 key to zoom in.** The dial now says "Saron" and "19 seconds a cycle". The tune goes on more slowly from
   where it was, and bronze keys play a new note between every two of the old ones.
3. **Wait for "A flute is singing. Catch it!", and press Catch.** The flute comes once a cycle, when the dial's hand is just
   past a quarter of the way round. The page says "Caught! The temple stairs. 6 to go.", and its tab says "Motifs 1/7".
4. **Press Bookmark.** The next tab says "Bookmarks 1". It lists depth 4.0, which you can name there, or press to go back to.
5. **Press Pause, press the 3 key, and open Compose.** The row of notes begins with 6, 1, 2 and 5. Press the second one. It
   becomes a 3, gets an outline and sounds once. Press "Play from here", and the tune now begins with low 6, 3, 2 and 5.

Your piece, catches, bookmarks, tuning and volume are kept in the browser, so they're still there after a reload. The
About tab explains the picture and composing, and lists the keys.

## What is proved, and what is only tested

Stet proves a rule for every input, whereas a test tries some. The heart of the page is proved: how the rings nest, that
zooming keeps your place, the order of the beats, what composing may change, and that the motifs and bookmarks are fair
and safe. The exact rules below say just how much, under **Proved**. Those proofs are of the functions that work out the
music. Except where a rule says more, it's only tested that the page calls them with the right values, and that it shows,
sounds and saves their answers. The proofs about the page's own calls assume Stet's model of a page, which is experimental.

Everything else is only tested, and that includes gestures, keys, the picture and the sound that comes out. The page has
only been tried in Chromium. No test uses a real sound card or a real finger, and nobody has judged the sound by ear.

## Limits

- A tab that was frozen, or brought back by Back, takes all the changes that it missed as one Undo step. Redo brings them back.
- On a phone, a long bookmark name with no space or hyphen can push its removal's Undo off the screen. At 320 pixels wide,
  37 characters did.
- A browser allows no sound until a finger has lifted, so a drag is silent if it's your first touch of the page.
- Timing has two rare slips, even with no stall, which no test meets. With a large sound buffer, the very first Play may
  lose a beat. A sound card that takes about 60 ms to start may put one later gap 60 ms out.

## The exact rules

A beat is *cued* when the page hands it over to be sounded, a moment before it's due. An *ornament* is any note but a gong.

### The music

**Proved**
- Each ring has exactly twice the beats of the one above it, evenly spaced from the great gong.
- Shared beats sound together. A ring's beat is a beat of every ring inside it. On that beat, every ring that has come in
  is struck once, on the same note, and all are given the same moment to start.
- Every ornament lands on its parent's next note. It's one step of the scale from that note, which its own ring plays
  next. That holds across the end of the cycle, and whatever you compose.
- Zooming in stretches the beat, however little you zoom. Yet each ring, at its own depth, is quicker than those above
  were at theirs. All the way out, only the gongs are struck, and all the way in, every ring is.

**Only tested**
- All eight instruments start within a millisecond and in tune, a ring fades in, and no sample clips or clicks. Every
  sound goes through one limiter, so neither the great gong nor a composed piece clips.
- The picture, the dial, the hints, the lists and the row show what they should, and fit a phone. From the Saron inward,
  the dial's text hides the arcs behind it. On the smallest phones that starts at the Bonang, or it would hide the Saron's
  beads, and that was only looked at.

### Your place, gestures and keys

**Proved**
- Zooming never loses your place. It changes the depth and nothing else. In the whole page, only a drag, the two arrow
  keys, Visit and "Play from here" can turn the ring, and only the clock can play it on. It's only tested that a tap or a
  pinch is told from a drag, and that the page never puts back an old copy of your place.
- Unless you turn back, no beat is cued or plucked twice, or timed before an earlier one.

**Only tested**
- Scroll or pinch to zoom. The slider, the rings' names and the keys 1 to 8 zoom too, and you can stop between two rings.
- Tap the picture to play, or to catch a motif. A press by one finger or the mouse is a tap if it never strays more than
  16 pixels from where it landed, however long it lasts. It doesn't turn the ring, pluck a bead or make the music wait. A
  press that strays further is a drag, even if it comes back, and the ring follows it from where it landed.
- One tap too many on a tab, a dialog or a toast does nothing, though something else has taken its place. That lasts a
  second if it's the picture, and half a second if it's another control.
- A drag turns the ring, and plucks the beads that it passes either way, like a music box. Going forward, a beat that's already cued
  sounds at its own moment in place of a pluck, and a later bead waits for it. After any turn back, however
  slight, each beat sounds again as it comes to the needle.
- A finger might be the first of a pinch, so its drag is silent until it has gone 48 pixels and lasted a quarter of a
  second, or lifts. If a second finger lands before then, anywhere on the page, or the touch is interrupted, the ring
  springs back. One that lands later keeps the turn. A pinch needs both fingers on the picture to zoom.
- If the mouse's release is lost, as to a context menu, its press is over as soon as it moves with the button up. That
  move turns nothing, and the press isn't a tap. A turn is kept, and the music goes on.
- The arrow keys turn the ring in silence, by a 32nd of the cycle. Only a hand on the ring plucks it.
- Space plays or pauses, unless it's pressing a button. If the control that has the focus is disabled or removed, Space
  does nothing until you move the focus, and Tab goes on from about there. P still plays. That holds too when a toast or a
  dialog closes, and hands the focus back to a button or a slider.

### Keeping time

**Proved**
- Unless you turn the ring, beats are cued in order, with none skipped or repeated. Each is handed over once, for the
  moment when it will reach the needle at the present tempo. That's never in the past, and always after the beat before,
  so in a quick zoom out a beat may wait its turn.
- The sound is cued less than a fiftieth of the cycle ahead of the picture. When the ring runs on after Pause, it moves
  toward the last cued beat, and never past it.
- A beat is left out for a stall only once the sound has fallen over 60 ms behind. It's left out whole, with all its rings
  and the flute, and those that are heard keep their order. At a steady depth, a stall pushes no two closer than half of
  their usual gap.

**Only tested**
- A beat is due within 150 ms of its cue. Pause can't take a cue back, so the music and the ring run on for about that
  long, and Play goes on from there. It's the same when the piece waits for a motif's preview.
- With no stall, no beat is left out while the sound is on, with any sound buffer up to 200 ms. At a steady depth, from
  two seconds after Play, each gap is within 10 ms of its usual length.
- If the sound stalls, as it may while headphones connect, the ring keeps turning and the missed beats are left out. At a
  steady depth, at most three are heard late, and within a second the music is back with the needle. With a large buffer,
  that's five beats, and a second and a quarter. At depth 1.0 half a gap is itself over a second, so after a gong that was
  heard late, the next may wait up to a third of a second.
- While the browser has its audio suspended, beats are dropped, so that they don't all sound at once afterward. Only the
  first two after a click or a key press wait for it to start. That's tested against a stand-in for the browser's rules.

### Motifs and bookmarks

**Proved**
- In a motif's own ring, the flute has a note for each of its eight beats. Wherever it has a note for a hidden motif, you
  can catch that motif. Catching one never loses another, or counts twice.
- Bookmarks stay in order, with at most one at a depth. Adding, naming or removing one leaves the others as they were.
  Restoring one by Undo brings its name back, unless you've given that depth a newer name.

**Only tested**
- Fireflies mark where a motif hides. Press Catch, or tap the picture, while it plays or within about two seconds. If
  Catch misses, it gives a hint. All seven can be caught by the page's keys, even in a piece where they've all moved.
- In the original, no motif has a lookalike in its ring. One that you compose has no flute, and can't be caught.
- Only the latest removal of a bookmark can be undone, for ten seconds.
- All that you type in a bookmark's name goes into it, up to 40 characters, however the cursor got there. No key is a
  shortcut there, and Space always types a space, even straight after the one that pressed a toast's Undo.

### Composing and saving

**Proved**
- A gong's arrows raise or lower it a step, from low 6 to middle 6. Pressing an ornament flips it to the other side of the
  note that it lands on, and all the others keep their sides. So the finer notes since the previous beat of the outermost
  ring that plays the pressed note move by the same steps, and no others do.
- A motif's first seven notes are locked, caught or not. It moves whole with its last note, so whatever you compose, it
  has its shape, in its own ring and at its own place.
- Repeat gives this row's figure to the next. Each ornament among that row's second to sixteenth notes takes the side of
  the one in the same place in this row. Its first note, any gong and a motif's locked notes aren't changed, though a
  locked note is still carried with its motif. Every other side is kept, and nothing outside that row's stretch of the
  cycle moves.
- Undo, straight after a change, brings back the piece before, and Redo then the piece after.
- Changing the piece can't move your place or cue a beat, and the Repeat button makes no sound.
- "Play from here" puts the chosen beat at the needle. That beat is cued next, unless it's cued already.

**Only tested**
- The row in the Compose tab has the notes of the ring that the dial names, sixteen at a time. Opening the tab, or changing
  ring, shows those that hold the needle. The row then stays put, and marks the beat at the needle.
- Earlier and Later page round the cycle, and Repeat goes on to the row that Later shows. All three are disabled if one
  row holds the whole ring. They stay where they are on the screen from row to row, however the page is scrolled.
- "Play from here" plays the row's first beat, even if it was the last one heard, and just once if it's already cued.
  Nothing else in the tab moves your place.
- The row marks the gongs and sides that differ from the original, and not the notes that were only carried. In a
  high-contrast theme, light or dark, it still shows which notes are changed, which are locked and which is at the needle.
- A change is seen at once, and heard from the first beat that isn't yet cued. The flute and the preview follow it. While
  paused, a pressed note sounds once on the row's instrument, at full strength even between two rings.
- The reply under the row says why a note can't be flipped. It goes after four seconds, or as soon as you press a note
  that can change, or go to another row or ring.
- Undo and Redo step silently through every change since the page opened, which is tested up to 1,200 steps. They never
  page the row, and a new change ends Redo. "Restore the original" is one change, and so is a repeat that moves any note.
  So is each change that's made in another browser tab, since they all share one piece.
- A saved piece, hunt or list of bookmarks is checked against the rules each time that it's read. One that's damaged, or
  that they couldn't have made, starts afresh, so a piece opens as the original. Composing leaves your catches, bookmarks
  and settings alone, and "Hide them all again" leaves your piece.
- By keyboard, Tab goes from note to note, and Enter or Space presses one. The page's own keys work as they do elsewhere,
  so the arrow keys still turn the ring.

## Working on it

    stet test --scripts   # runs the page's tests and the scripts in test/, which need Chromium
    stet prove            # proves the claims
    stet release          # writes the site to site/dist

| In site/src | What it has |
|-|-|
| rules/ | The rings, the piece, composing, the playhead, the hunt and the bookmarks. Most of the claims are here, and the rest are in sound/, views/compose, player, composer, hands and app. |
| sound/ | The tunings, the synthesis and the mix. `timekeeper` decides each beat's fate, `hall` strikes it, and `web_audio` joins the two. |
| picture/, views/ | The camera and the painting of the canvas, and the markup, with a style sheet beside each view. |
| player, composer, hunter, favorites, settings, clock | The page's state, and its own time. |
| hands, keyboard, focus | Gestures, shortcuts, and what happens when a control goes. Read `focus` before you add a control. |
| the .tests files | Page tests press the controls, and listen to what's sounded. Gestures are in tap, drag, pinch and zoom, a stray Space is in focus, and what they all share is in helpers. |

The scripts in test/ run the built page in Chromium, on a stopped clock, and each begins by saying what it checks. They
hear what Web Audio plays, through stalls and large buffers too, and they send the taps and keys that a page test can't.
What they share is in test/support. They work out notes and times for themselves, so keep that apart from the page's code.

The page uses Stet's look, icons, gestures, tabs, dialog, toasts, tooltips, shortcuts and undo. It leaves extra/zoomable,
which enlarges a fixed picture and lets it be panned, whereas a zoom here redraws the rings and has to stay on the needle.
Replies to Catch aren't toasts, because an old hint would linger beside a new one, and nor is the reply to a locked note,
which belongs beside the row. The row leaves widgets/list_keys, since the arrow keys already turn the ring.
