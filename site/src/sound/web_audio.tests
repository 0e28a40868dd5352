import test_tabs { role, wait }
import ../helpers { go_to, open_page, text_of }

// A test can't hear this speaker, but it fails if the browser refuses any of its calls.
test "the browser takes a stroke from every instrument" with test_tabs {
  set_time_limit(2m)
  tab = open_page()
  go_to(tab, :gambang)
  tab.click("Play")
  wait(500ms)
  expect text_of(tab, ".beat") == "Beat 4 of 512" and not tab.is_visible(role(:alert))
}
