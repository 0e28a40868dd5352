// A control loses the focus when it's disabled or removed. This remembers that it had it, so that
// one Space too many doesn't land on something else.
import browser

// The control that she last gave the focus to, until she moves it elsewhere.
var chosen: Element? = none

// Whether that control has lost the focus, and not because she moved it.
pub fn is_lost() -> Bool {
  control = @chosen else return false
  control.matches(":disabled") or not is_chosen(document.active_element)
}

fn is_chosen(element: Element?) -> Bool { @chosen?.is_same_node(element) else false }

pub fn watch() {
  document.on_focusin(event => if control_of(event) is some(control) { @chosen = control })
  document.on_keydown(event => if event.key == "Tab" { @chosen = none })
  document.on_mousedown(event => if not is_chosen(control_of(event)) { @chosen = none })
  document.on_focusout(event => if control_of(event) is some(control) { keep_if_removed(control) })
}

// A toast or a dialog hands the focus on as it goes, to a control that she didn't choose.
action keep_if_removed(control: Element) {
  overlap if running

  await next_draw()
  if not control.is_connected { @chosen = control }
}

fn control_of(event: Event) -> Element? { event.target_element?.closest("button, input") }
