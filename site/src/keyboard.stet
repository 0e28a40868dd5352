// The keyboard's shortcuts.
import widgets/shortcuts { Command, Listener }
import ./favorites
import ./focus
import ./hunter
import ./player
import ./rules/depth { depth_of }
import ./rules/playhead { cycle_length }
import ./rules/ring { Ring }

pub type Shortcut = play | zoom_in | zoom_out | go_to(Ring) | back | forward | try_catch | bookmark

// This is short enough that stepping round the cycle can't pass over a chance to catch a motif.
const turn_step = cycle_length / 32

// These are the ones that the page lists.
pub live commands: List<Command<Shortcut>> = [
  Command { id: :play, label: "Play or pause", keys: "p" },
  Command { id: :zoom_in, label: "Zoom in", keys: "plus" },
  Command { id: :zoom_out, label: "Zoom out", keys: "-" },
  Command { id: :back, label: "Turn back", keys: "left" },
  Command { id: :forward, label: "Turn forward", keys: "right" },
  Command { id: :try_catch, label: "Catch", keys: "c" },
  Command { id: :bookmark, label: "Bookmark", keys: "b" },
]

// On many keyboards, + is typed as Shift and =.
live second_keys: List<Command<Shortcut>> = [
  Command { id: :play, label: "Play or pause", keys: "space" },
  Command { id: :zoom_in, label: "Zoom in", keys: "=" },
  Command { id: :zoom_in, label: "Zoom in", keys: "shift+plus" },
]

live ring_keys: List<Command<Shortcut>> =
  Ring.all.map(ring => Command { id: :go_to(ring), label: ring.title, keys: "{Int(ring) + 1}" })

var listener = Listener()

pub fn press(event: KeyEvent) {
  if focus.is_stray_space(event) { return event.prevent_default() }
  shortcut = shortcut_for(event) else return

  // A held key would switch these on and off.
  if event.repeat and shortcut is :play | :bookmark | :try_catch { return }
  run(shortcut)
}

fn shortcut_for(event: KeyEvent) -> Shortcut? {
  if belongs_to_control(event) { return none }
  @listener.press(event, @commands + @second_keys + @ring_keys)
}

// A bookmark's name keeps every key. Space presses the button that has the focus, and the arrows
// work a slider or a row of tabs.
fn belongs_to_control(event: KeyEvent) -> Bool {
  if event.in_text_field { return true }
  match event.key {
    " " => not Window.find("button:focus", "").is_empty()
    "ArrowLeft" | "ArrowRight" => not Window.find("input:focus, [role=tab]:focus", "").is_empty()
    else => false
  }
}

fn run(shortcut: Shortcut) {
  match shortcut {
    :play => player.toggle()
    :zoom_in => player.zoom_in()
    :zoom_out => player.zoom_out()
    :go_to(ring) => player.zoom_to(depth_of(ring))
    :back => turn(-turn_step)
    :forward => turn(turn_step)
    :try_catch => hunter.try_catch(player.playhead)
    :bookmark => favorites.toggle(player.playhead.goal)
  }
}

// app.stet's claims name this as the keyboard's only way to turn the ring, and say that just the
// arrow keys lead here. If they had to name `run` instead, a zoom key could turn the ring too.
fn turn(distance: Int) { player.turn_by(distance) }
