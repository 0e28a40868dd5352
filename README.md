# Circles Within the Gong

Zoom into a ring of music, and hear it slow down and fill with finer patterns. The piece is invented,
and borrows an idea from Javanese gamelan: slowing down makes room for denser playing. It has eight
rings, from four deep gongs to a xylophone's 512 beats, and the page synthesizes every sound. You can
change its notes, and hear the finer rings bend to land on them.

    stet run --watch    # serves it at http://127.0.0.1:8080, and needs Node 22.15 or later
    stet test --scripts # the page's tests and the scripts in test/ need Chromium
    stet prove
    stet release        # writes the site to site/dist

It's written in Stet, whose pages are experimental. It has only been tried in Chromium.

## Using it

- **Play,** and then **scroll or pinch** to zoom. The slider, the rings' names and the keys 1 to 8
  zoom too, and you can stop between two rings.
- **Pause** can't take back a beat that has been cued, so the music and the ring run on for about
  150 ms. Play goes on from there. It's the same when the piece waits for a motif's preview.
- **Tap** the picture to play, or to catch a motif. A press by one finger or the mouse is a tap if it
  never strays more than 16 pixels from where it landed, however long it lasts. It doesn't turn the
  ring, pluck a bead or make the music wait. A press that strays further is a drag, even if it comes
  back, and the ring follows it from where it landed.
- **One tap too many** on a tab, a dialog or a toast does nothing, though something else has taken its
  place. That lasts a second if it's the picture, and half a second if it's another control.
- **Drag** to turn the ring by hand, which plays it like a music box. A finger might be the first of
  a pinch, so its drag is silent until it has gone 48 pixels and lasted a quarter of a second, or
  lifts. If a second finger lands before then, anywhere on the page, or the touch is interrupted, the
  ring springs back. A second finger that lands after the 48 pixels and the quarter of a second keeps
  the turn. A pinch needs both fingers on the picture to zoom.
- **If the mouse's release is lost,** as to a context menu, its press is over as soon as it moves with the
  button up. That move turns nothing, and the press isn't a tap. A turn is kept, and the music goes on.
- **A drag forward never sounds a beat twice.** A beat that's already cued sounds at its own moment,
  and its bead isn't plucked. A later bead waits for it. Turning back plucks the bead that it passes,
  and after any turn back, however slight, each beat sounds again as it comes to the needle.
- **The arrow keys** turn the ring in silence, by a 32nd of the cycle. Only a hand on the ring plucks it.
- **Space** plays or pauses, unless it's pressing a button. If the control that has the focus is disabled or
  removed, Space does nothing until you move the focus, and Tab goes on from about there. P still plays.
  That holds too when a toast or a dialog closes, and hands the focus back to a button or a slider.
- **In a bookmark's name,** all that you type goes into it, up to 40 characters, however the cursor got there.
  So Space always types a space there, even straight after the one that pressed a toast's Undo.
- **If the sound stalls,** as it may while headphones connect, the ring keeps turning and the missed
  beats are left out, each with all its rings and the flute. At a steady depth, at most three are heard
  late, none follows another by less than half of their usual gap, and within a second the music is
  back with the needle. At depth 1.0 that half gap is itself over a second, so after a gong that was
  heard late, the next may wait up to a third of a second.
- **With no stall, no beat is left out,** with any sound buffer up to 200 ms. At a steady depth, from two
  seconds after Play, each gap is within 10 ms of its usual length. A large buffer widens the figures for
  a stall: up to five beats may be heard late, and the music is back within a second and a quarter.
- **That has two rare limits,** even with no stall. With a large buffer, the very first Play may lose a beat.
  A sound card that takes about 60 ms to start may put one later gap 60 ms out.
- **Hunt** for the seven motifs. Fireflies mark where one hides, and a flute sings it at its own
  depth. Press Catch, or tap the picture, while it plays or within about two seconds. If Catch misses,
  it gives a hint.
- **Bookmark** a depth that you like, and name it. Undo brings a removed one back with its name, unless
  you've given that depth another since. Only the latest removal can be undone, for ten seconds.

Your piece, catches, bookmarks, tuning and volume are kept in the browser. The About tab explains the
picture and composing, and lists the keys.

## Composing

- **The row** in the Compose tab has the notes of the ring that the dial names, sixteen at a time.
  Opening the tab, or changing ring, shows those that hold the needle. The row then stays put, and marks
  the beat at the needle. Earlier and Later page round the cycle, and are disabled if one row holds it all.
  They and Repeat stay where they are on the screen from row to row, however the page is scrolled.
- **Play from here** turns to the row's first beat and plays it, even if it was the last one heard. If
  it's already cued, it sounds just once. Nothing else in the tab moves your place.
- **A gong** is raised or lowered by its arrows, a step at a time, from low 6 to middle 6.
- **An ornament** is any other note. Pressing it flips it to the other side of the note that it lands
  on, and all the others keep their sides. So a change carries with it every finer note since the
  previous beat of the outermost ring that plays it. The row marks the gongs and sides that differ from
  the original, and not the notes that were only carried.
- **In a high-contrast theme,** light or dark, the row still shows which notes are changed, which are locked
  and which is at the needle.
- **A motif's** first seven notes are locked, caught or not. It moves whole with its last note, and the
  flute and the preview follow. A lookalike elsewhere has no flute, and can't be caught.
- **Repeat** gives this row's figure to the next, which is the one that Later shows, and then shows it.
  Each ornament among that row's second to sixteenth notes takes the side of the one in the same place in
  this row. Its first note, any gong and a motif's locked notes aren't changed, though a locked note is
  still carried with its motif. Finer notes keep their sides, and nothing outside that row's stretch of
  the cycle moves. A repeat is one change, or none if no note would move. It's disabled if one row holds
  the whole ring.
- **A change is seen at once,** and heard from the first beat that isn't yet cued. While paused, a pressed
  note sounds once on the row's instrument, at full strength even between two rings. A repeat is silent.
- **The reply** under the row says why a note can't be flipped. It goes after four seconds, or as soon as
  you press a note that can change, or go to another row or ring.
- **Undo and Redo** step silently through every change since the page opened, and a new change ends
  Redo. "Restore the original" is one change. So is each change that's made in another browser tab,
  since they all share one piece. Undo and Redo never page the row.
- **A damaged record** of the piece, or one that these rules couldn't have made, opens as the original.
  Composing leaves your catches, bookmarks and settings alone, and "Hide them all again" leaves your piece.
- **By keyboard,** Tab goes from note to note, and Enter or Space presses one. The page's own keys work
  as they do elsewhere, so the arrow keys still turn the ring.

## Limits

- A tab that was frozen, or brought back by Back, takes all the changes that it missed as one Undo step.
  Redo brings them back.
- On a phone, a long bookmark name with no space or hyphen can push its removal's Undo off the screen. At
  320 pixels wide, 37 characters did.

## The rules that it keeps

### Proved

These are proved of the functions that work out the music. Except where a rule says more, it's only
tested that the page calls them with the right values, and that it shows, sounds and saves their answers.
A beat is *cued* when the page hands it over to be sounded, a moment before it's due.

**The music**

- **Each ring has exactly twice the beats of the one above it,** evenly spaced from the great gong.
- **Shared beats sound together.** A ring's beat is a beat of every ring inside it. On that beat, every
  ring that has come in is struck once, on the same note, and all are given the same moment to start.
- **Every ornament lands on its parent's next note.** It's one step of the scale from that note, which
  its own ring plays next. That holds across the end of the cycle, and whatever you compose.
- **Zooming in stretches the beat,** however little you zoom. Yet each ring, at its own depth, is quicker
  than those above were at theirs.
- **All the way out, only the gongs are struck,** and all the way in, every ring is.

**Composing**

- **A press moves just the notes that it should.** A gong goes up or down a step, between low 6 and
  middle 6. Any ornament but a motif's first seven can go to its other side. The finer notes that lead up
  to the pressed one move by the same steps, and no others do.
- **A repeat gives the next row this row's sides,** apart from that row's first note and any that's locked.
  Every other side and every gong is kept, and no note moves outside that row's stretch of the cycle.
  That it's one change, and then shows the next row, is only tested.
- **Whatever you compose, each motif has its shape,** in its own ring and at its own place.
- **Undo, straight after a change, brings back the piece before,** and Redo then the piece after. Longer
  runs of either are only tested, up to 1,200 steps.
- **Changing the piece can't move your place or cue a beat,** and the Repeat button makes no sound. That a
  beat which is already cued keeps its note is only tested.

**Your place, and keeping time**

- **Zooming never loses your place.** It changes the depth and nothing else. In the whole page, only a drag,
  the two arrow keys, Visit and "Play from here" can turn the ring, and only the clock can play it on. Two
  things are only tested: telling a tap or a pinch from a drag, and that the page never puts back an old
  copy of your place.
- **"Play from here" puts the chosen beat at the needle.** That beat is cued next, unless it's cued already.
- **Unless you turn the ring, beats are cued in order, with none skipped or repeated.** Each is handed over
  once, for the moment when it will reach the needle at the present tempo. That's never in the past, and
  always after the beat before, so in a quick zoom out a beat may wait its turn. That it's due within
  150 ms of its cue is only tested.
- **Unless you turn back, no beat is cued or plucked twice,** or timed before an earlier one. That a drag does
  pluck the beads that it passes is only tested.
- **The sound is never cued far ahead of the picture:** it's less than a fiftieth of the cycle. When the ring
  runs on after Pause, it moves toward the last cued beat, and never past it.
- **A beat is left out for a stall only once the sound has fallen over 60 ms behind.** It's left out whole,
  and those that are heard keep their order. At a steady depth, a stall pushes no two closer than half of
  their usual gap. It's only tested that nothing else drops a beat while the sound is on, that a large
  buffer isn't taken for a stall, how many are late, and how soon the music is back.

**Motifs and bookmarks**

- **The flute is fair.** In a motif's own ring, it has a note for each of the motif's eight beats. Wherever
  it has a note for a hidden motif, you can catch that motif. Catching one never loses another, or counts
  twice. The two seconds of grace, and the hints, are only tested.
- **Bookmarks stay in order,** with at most one at a depth. Adding, naming or removing one leaves the others
  as they were. Restoring one brings its name back, unless you've given that depth a newer name.

A saved piece, hunt or list of bookmarks is checked against these rules each time that it's read, and one
that breaks them starts afresh.

The claims are in site/src/rules, sound/, views/compose.stet, player.stet, composer.stet, hands.stet and
app.stet. Those about the page's own calls assume Stet's model of a page, which is experimental.

### Only tested

- The page keeps those rules. Page tests press its controls, and listen to what it sounds. They try every
  way of zooming, paused and playing, pinches whose first finger slips across a beat, pinches with a
  finger off the picture, and presses that wander to either side of 16 pixels.
- Web Audio plays what it's given. test/tone.mjs, stalls.mjs and gestures.mjs run the built page in Chromium,
  on a stopped clock. They check the moment and the pitch of each stroke in a whole cycle, a pinch on a trackpad,
  forward drags, and stalls of the audio clock at seven depths. They also render the sound, to check that
  all eight instruments start within a millisecond and on the right note, that a ring fades in, and that
  the great gong doesn't clip.
- A large buffer keeps time. test/buffers.mjs draws buffers of up to 200 ms at six depths, with and without
  stalls, and on a page that's busy for up to 50 ms at a time. No draw meets the two rare limits above.
- While the browser has its audio suspended, beats are dropped, so that they don't all sound at once
  afterward. Only the first two after a click or a key press wait for it to start. The script checks
  that against a stand-in for the browser's rules.
- The picture, the dial, the hints, the lists and the row show what they should, and fit a phone.
- A tap or a Space too many is harmless. test/second_tap.mjs taps twice in one spot on five screens, and
  test/stray_space.mjs takes away each kind of control while it has the focus.
- A bookmark's name takes every key, and none of them works as a shortcut. test/typing.mjs brings the cursor
  there by mouse, finger and keyboard, after each kind of control has gone, and types until it's full.
- A press whose release is lost ends as if it had come, which test/lost_release.mjs checks.
- Each of a note's marks can be seen, in the ordinary theme and in Chromium's imitation of both
  high-contrast ones. test/high_contrast.mjs takes pictures with and without it.
- From the Saron inward, the dial's text hides the arcs behind it, which test/title.mjs checks. On the
  smallest phones that starts at the Bonang, or it would hide the Saron's beads. That was only looked at.
- In the original, no motif has a lookalike in its ring. All seven can be caught by the page's keys,
  there and in a piece where they've all moved.
- A composed piece doesn't clip. Every sound goes through one limiter, and test/clipping.mjs renders the
  great gong of six extreme pieces at full volume, and a gong that's pressed sixty times in a row.
- The instruments are in tune, and their samples neither clip nor click.

### Not checked

No test uses a real sound card or a real finger, and nobody has judged the sound by ear. A browser
allows no sound until a finger has lifted, so a drag is silent if it's your first touch of the page.

## The code

| In site/src | |
|-|-|
| rules/ | The rings, the piece, composing, the playhead, the hunt and the bookmarks, with their claims |
| sound/ | The tunings, the synthesis, the mix, the audio clock and its steps, and the speaker that hands them to Web Audio |
| picture/ | The camera, and the painting of the canvas |
| views/ | The markup, with a style sheet beside each view |
| player, composer, hunter, favorites, settings | The page's state |
| clock | The page's own time |
| hands, keyboard, focus | Gestures, shortcuts, and which control had the focus |

It uses Stet's look, icons, gestures, tabs, dialog, toasts, tooltips, shortcuts and undo. It leaves
extra/zoomable, which enlarges a fixed picture and lets it be panned, whereas a zoom here redraws the
rings and has to stay on the needle. Replies to Catch aren't toasts, because an old hint would linger
beside a new one, and nor is the reply to a locked note, which belongs beside the row. The row leaves
widgets/list_keys, since the arrow keys already turn the ring.
