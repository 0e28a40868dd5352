// The listener's piece, which is kept in her browser.
import storage
import ./rules/composition { Composition }

live saved = storage.slot("piece", Composition.original())
pub live piece = @saved.value.piece()
