// The picture of the rings.
import browser
import ../composer
import ../hands
import ../hunter
import ../picture/camera { Camera }
import ../picture/painter { paint }
import ../picture/scene { Scene }
import ../player

pub view Stage() {
  <canvas
    role="img"
    aria-label="The rings"
    on.mount={await keep_painted(element)}
    on.pointerdown={hands.press(event)}
    on.pointermove={hands.move(event)}
    on.pointerup={hands.lift(event)}
    on.pointercancel={hands.cancel(event)}
    on.wheel={hands.wheel(event)}
  ></canvas>
}

// Paints each frame that differs from the last, so a paused page costs next to nothing.
fn keep_painted(canvas: HTMLCanvasElement) {
  var painted: Scene? = none
  loop {
    _ = await Window.next_frame()
    player.catch_up()
    scene = scene_for(F64(canvas.client_width), F64(canvas.client_height))
    if painted != scene { paint(canvas, scene) }
    painted = scene
  }
}

fn scene_for(width: F64, height: F64) -> Scene {
  depth = player.playhead.depth
  camera = Camera(width, height, depth, player.playhead.place())
  Scene { camera, depth, is_sounding: player.is_sounding, hunt: hunter.hunt, piece: composer.piece }
}
