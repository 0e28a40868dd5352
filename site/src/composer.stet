// The listener's piece, which is kept in her browser.
import storage
import ./rules/composition { Composition, Move }
import ./rules/ring { Tick }

live saved = storage.slot("piece", Composition.original())
pub live composition = @saved.value
pub live piece = @composition.piece()

pub fn apply(move: Move, tick: Tick) { @saved.change(it => it.apply(move, tick)) }
