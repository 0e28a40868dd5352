import widgets/dialog
import widgets/floating
import widgets/toasts
import widgets/tooltips
import ./keyboard
import ./sound/speaker { Speaker }
import ./sound/web_audio { WebAudio }
import ./views/dial { Dial }
import ./views/guide { Guide }
import ./views/panel { Panel }
import ./views/stage { Stage }
import ./views/transport { Transport }

with Speaker = WebAudio {}

view Page() {
  <main class="page dark" on.keydown={keyboard.press(event)}>
    <div class="scene">
      <Stage/>
      <header>
        <h1>"Circles " <i>"within the"</i> " Gong"</h1>
        <p>"Zoom in, and the music slows down and fills with finer patterns."</p>
      </header>
      <Dial/>
      <Guide/>
    </div>
    <Transport/>
    <Panel/>
    <tooltips.Tooltips placement={floating.Placement { side: :top, align: :center }}/>
    <toasts.ToastList/>
    <dialog.ConfirmDialog/>
  </main>
}
