// The listener's bookmarks, which are kept in her browser.
import storage
import widgets/toasts
import ./rules/bookmarks { Bookmark, Bookmarks }
import ./rules/depth { Depth }

live saved = storage.slot("bookmarks", Bookmarks())
pub live bookmarks = @saved.value

pub fn toggle(depth: Depth) {
  if @bookmarks.near(depth) is some(mark) {
    remove(mark)
  } else {
    @saved.change(it => it.add(depth))
  }
}

pub fn rename(depth: Depth, name: Str) { @saved.change(it => it.rename(depth, name)) }

// Only the latest removal can be undone, so that offers don't pile up over the page.
pub action remove(mark: Bookmark) {
  restart if running

  @saved.change(it => it.remove(mark.depth))
  if await toasts.show_with_button("Removed “{mark.title()}”", "Undo") {
    @saved.change(it => it.restore(mark))
  }
}
