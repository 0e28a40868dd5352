import widgets/dialog
import widgets/floating
import widgets/toasts
import widgets/tooltips
import ./focus
import ./hands
import ./keyboard
import ./player
import ./rules/depth { depth_of }
import ./rules/playhead { Playhead }
import ./sound/speaker { Speaker }
import ./sound/web_audio { WebAudio }
import ./views/compose
import ./views/dial { Dial }
import ./views/guide { Guide }
import ./views/motifs
import ./views/panel { Panel }
import ./views/stage { Stage }
import ./views/transport { Transport }

with Speaker = WebAudio {}

// Zooming never loses the listener's place. Only a drag, the arrow keys, Visit and "Play from here"
// turn the ring, only the clock plays it on, and nothing starts it afresh.
claim never uses Playhead.turn_by except [
  hands.drag,
  hands.keep_slip,
  keyboard.turn,
  motifs.VisitButton,
  compose.PlayFromButton,
]

claim before keyboard.turn(_) { keyboard.shortcut_for returned some(:back | :forward) }
claim never uses player.slip_by except [hands.slip]
claim never uses Playhead.set_slip except [player.slip_by, player.keep_slip, player.let_go]
claim never uses Playhead.advance except [player.catch_up]
claim never uses Playhead.coast except [player.catch_up]
claim never uses Playhead.take_cues except [player.catch_up]
claim never uses Playhead.new

view Page() {
  <main
    class="page dark"
    on.mount={
      hands.watch_for_lost_release()
      focus.watch()
    }
    on.keydown={keyboard.press(event)}
    on.pointerdown={
      hands.notice_second_finger(event)
      hands.note_press_elsewhere(event)
    }
  >
    <div class="scene">
      <Stage/>
      <header class.past-saron={player.playhead.depth > depth_of(:saron)}>
        <h1>"Circles " <i>"within the"</i> " Gong"</h1>
        <p>"Zoom in, and the music slows down and fills with finer patterns."</p>
      </header>
      <Dial/>
      <Guide/>
    </div>
    <Transport/>
    <Panel/>
    <tooltips.Tooltips placement={floating.Placement { side: :top, align: :center }}/>
    <toasts.ToastList/>
    <dialog.ConfirmDialog/>
  </main>
}
