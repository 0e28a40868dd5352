// What happens when the control that has the focus is disabled or removed. If you add a control:
//
// - One Space too many is already harmless, so long as it's a <button> or an <input>.
// - If pressing it can take it away, see where Tab goes next. If that's nowhere near, add a
//   `Refuge`, give an element its `id_of` and `tabindex="-1"`, and call `retreat_to` once the
//   control has gone.
// - If it's in a list whose rows can be removed, give the list `tabindex="-1"`. Stet gives the
//   focus to the nearest such element round a removed one, whatever removed it.
// - Add it to the scenes in test/stray_space.mjs.
import browser
import ./rules/depth { Depth }

// A place that holds the focus for a control that has gone, so that Tab goes on from about there.
// None is a control itself, or a second Space would press it.
pub type Refuge =
  | history          // The group of Undo, Redo and Restore, for one that has disabled itself.
  | bookmark(Depth)  // A bookmark's row, for its neighbor's Remove.
  | motifs_lede      // The words above the motifs, for "Hide them all again".

pub fn id_of(refuge: Refuge) -> HtmlName {
  match refuge {
    :history => "history"
    :bookmark(depth) => "bookmark-{depth}"
    :motifs_lede => "motifs-lede"
  }
}

pub fn retreat_to(refuge: Refuge) { Window.focus(id_of(refuge)) }

// The control that she last gave the focus to, until she moves it elsewhere.
var chosen: Element? = none

// Whether this is a Space that was meant for a control that has gone. In a bookmark's name it's
// always just a space, even if a toast handed that the focus.
pub fn is_stray_space(event: KeyEvent) -> Bool {
  event.key == " " and not event.in_text_field and is_lost()
}

// Whether the chosen control has lost the focus, and not because she moved it.
fn is_lost() -> Bool {
  control = @chosen else return false
  control.matches(":disabled") or not is_chosen(document.active_element)
}

fn is_chosen(element: Element?) -> Bool { @chosen?.is_same_node(element) else false }

pub fn watch() {
  document.on_focusin(event => if control_of(event) is some(control) { @chosen = control })
  document.on_keydown(event => if event.key == "Tab" { @chosen = none })
  document.on_mousedown(event => if not is_chosen(control_of(event)) { @chosen = none })
  document.on_focusout(event => if control_of(event) is some(control) { keep_if_removed(control) })
}

// A toast or a dialog hands the focus on as it goes, to a control that she didn't choose.
action keep_if_removed(control: Element) {
  overlap if running

  await next_draw()
  if not control.is_connected { @chosen = control }
}

fn control_of(event: Event) -> Element? { event.target_element?.closest("button, input") }
