// The listener's piece, which is kept in her browser.
import storage
import ./player
import ./rules/composition { Composition, Move }
import ./rules/draft { Draft }
import ./rules/playhead { Playhead }
import ./rules/ring { Tick }
import ./rules/row { Row }
import ./sound/speaker { Speaker }

// Another tab's change is a step like her own, so Undo can't wipe it out along with one of these.
live saved = storage.slot("piece", Composition.original(), on.outside_change: follow_saved())

pub var draft = Draft(@saved.value)
pub live composition = @draft.composition
pub live piece = @composition.piece()

pub fn apply(move: Move, tick: Tick) {
  revise(it => it.change_to(it.composition.after(move, tick)))
}

pub fn repeat(row: Row) { revise(it => it.change_to(it.composition.after_repeat(row))) }

pub fn restore() { revise(it => it.change_to(Composition.original())) }

pub fn undo() { revise(it => it.undo()) }

pub fn redo() { revise(it => it.redo()) }

fn revise(step: fn(edit Draft)) {
  // A change makes no sound, and leaves the playhead and its cues alone.
  claim never uses Speaker
  claim never uses Playhead.turn_by
  claim never uses Playhead.set_slip
  claim never uses player.catch_up

  @saved.read_again()
  step(edit @draft)
  @saved.set(@draft.composition)
}

fn follow_saved() { @draft.change_to(@saved.value) }
