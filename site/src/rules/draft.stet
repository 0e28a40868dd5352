// A draft is the listener's piece, with every version of it since the page opened.
import extra/undo { History }
import ./composition { Composition }

pub type Draft { pub readonly composition: Composition, history: History<Composition> }
  claim @history.max_steps == Size.max_items()

pub fn Draft.new(composition: Composition) -> Draft {
  Draft { composition, history: History<Composition>.new(max_steps: Size.max_items()) }
}

// Going to the piece that she already has isn't a change.
pub fn Draft.change_to(edit self, changed: Composition) {
  @history.change(edit @composition, it => it = changed)
}

pub fn Draft.undo(edit self) { @history.undo(edit @composition) }

pub fn Draft.redo(edit self) { @history.redo(edit @composition) }

pub fn Draft.can_undo(self) -> Bool { @history.can_undo() }

pub fn Draft.can_redo(self) -> Bool { @history.can_redo() }

// Undo brings back exactly the piece before a change, and Redo the piece after it.
pub proof fn steps_retrace(draft: Draft, changed: Composition) {
  require changed != draft.composition

  claim there_and_back(draft, changed) == (draft.composition, changed)
}

fn there_and_back(take draft: Draft, changed: Composition) -> (Composition, Composition) {
  draft.change_to(changed)
  draft.undo()
  undone = copy draft.composition
  draft.redo()
  (undone, draft.composition)
}

test "Undo and Redo step through every change, however many" {
  var draft = Draft(Composition.original()), versions: List<Composition> = [Composition.original()]
  for i in 0..1_200 {
    next = draft.composition.after(:flip, 1 + i % 31)
    draft.change_to(next)
    versions.push(next)
  }

  for version in reverse versions[..1_200] {
    draft.undo()
    expect draft.composition == version
  }

  expect not draft.can_undo()
  for version in versions[1..] {
    draft.redo()
    expect draft.composition == version
  }

  expect not draft.can_redo()
}
