import test_tabs { BrowserTab, css, wait }
import ./helpers { Ear, degrees, open_page, pause, settle, text_of }
import ./sound/speaker { Speaker }

with test_tabs, Speaker = Ear {}

fn bookmark(tab: BrowserTab, depth: Str) {
  tab.type("Depth", depth)
  tab.click("Bookmark")
}

test "bookmarks are listed from the outside in, and keep their names after a reload" {
  tab = open_page()
  tab.click("Bookmarks 0")
  expect tab.has_text(css(".lede"), "No bookmarks yet.")
  bookmark(tab, "5600")
  bookmark(tab, "1400")
  tab.type("Name for depth 6.6", "Rain on the roof")
  tab.reload()
  tab.click("Bookmarks 2")
  expect text_of(tab, ".go") == "2.4 | 6.6"
  expect tab.value("Name for depth 6.6") == "Rain on the roof"
  expect tab.attribute("Name for depth 2.4", "placeholder") == "Kempul into Slenthem"
  expect (tab.attribute(css(".flags span:last-child"), "style") else "").contains("left: 80%")
}

test "going to a bookmark changes the depth, and not the place" {
  tab = open_page()
  bookmark(tab, "5600")
  tab.click("Gong, 4 beats")
  tab.click("Play")
  wait(2s)
  pause(tab)
  place = degrees(tab)
  expect tab.attribute("Bookmark", "aria-pressed") == "false"
  tab.click("Bookmarks 1")
  tab.click("Go to depth 6.6")
  settle()
  expect text_of(tab, ".depth, .cycle") == "Depth 6.6 | 44 seconds a cycle"
  expect degrees(tab) == place and tab.attribute("Bookmark", "aria-pressed") == "true"
}

test "a bookmark that's removed, by either button, comes back with its name on Undo" {
  tab = open_page()
  tab.click("Bookmark")
  tab.click("Bookmarks 1")
  tab.type("Name for depth 3.0", "Home")
  tab.click(each("Bookmark", "Remove depth 3.0"))
  expect tab.is_visible("Bookmarks 0") and tab.is_visible("Removed “Home”")
  tab.click("Undo")
  expect tab.value("Name for depth 3.0") == "Home"
}

test "Undo brings a name back, though its depth has been bookmarked again meanwhile" {
  tab = open_page()
  tab.click("Bookmark")
  tab.click("Bookmarks 1")
  tab.type("Name for depth 3.0", "Home")
  tab.double_click("Bookmark")
  expect tab.value("Name for depth 3.0") == "" and tab.is_visible("Removed “Home”")
  tab.click("Undo")
  expect tab.value("Name for depth 3.0") == "Home" and tab.is_visible("Bookmarks 1")
}

test "only the latest removal has a notice, and can be undone" {
  set_time_limit(2m)
  tab = open_page()
  for key in ["b", "8", "b"] { tab.press(key) }
  for name in ["Bookmarks 2", "Remove depth 3.0"] { tab.click(name) }
  wait(1s)
  tab.click("Remove depth 8.0")
  wait(1s)
  expect tab.is_visible("Removed “Gambang”") and not tab.is_visible("Removed “Slenthem”")
  tab.click("Undo")
  expect text_of(tab, ".go") == "8.0"
}

test "a removal's notice lasts for ten seconds" {
  tab = open_page()
  for _ in 0..2 { tab.press("b") }
  wait(9s)
  expect tab.is_visible("Removed “Slenthem”")
  wait(2s)
  expect not tab.is_visible("Removed “Slenthem”") and tab.is_visible("Bookmarks 0")
}

test "two tabs add to the same bookmarks, and Undo in one keeps the other's" {
  (first, second) = (open_page(), open_page())
  bookmark(first, "1000")
  first.click("Bookmark")
  bookmark(second, "4000")
  bookmark(second, "1000")
  first.click("Undo")
  for tab in [first, second] {
    tab.click("Bookmarks 2")
    expect text_of(tab, ".go") == "2.0 | 5.0"
  }
}
