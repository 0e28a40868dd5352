// Paints a scene, from the back to the front.
import browser
import ../rules/ring { Ring }
import ./beads { draw_beads }
import ./circles { draw_gaps, draw_gong }
import ./fireflies { draw_fireflies, draw_thread }
import ./ink { Pen }
import ./scene { Scene }

pub fn paint(canvas: HTMLCanvasElement, scene: Scene) {
  pen = canvas.get_context("2d") else return
  prepare(canvas, pen, scene)
  draw_gong(pen, scene)
  for ring in Ring.all { draw_gaps(pen, scene, ring) }
  for motif in scene.hunt.found { draw_thread(pen, scene, motif) }
  draw_needle(pen, scene)
  for ring in reverse Ring.all { draw_beads(pen, scene, ring) }
  for motif in scene.hunt.hidden() { draw_fireflies(pen, scene, motif) }
}

// Wipes the canvas, and gives it enough pixels to look sharp.
fn prepare(canvas: HTMLCanvasElement, pen: Pen, scene: Scene) {
  sharpness = min(window.device_pixel_ratio, 2.0)
  width = (scene.camera.width * sharpness).round().to_int_clamped()
  height = (scene.camera.height * sharpness).round().to_int_clamped()
  if canvas.width != width { canvas.width = width }
  if canvas.height != height { canvas.height = height }
  pen.set_transform(sharpness, 0, 0, sharpness, 0, 0)
  pen.clear_rect(0, 0, scene.camera.width, scene.camera.height)
  pen.font = "600 15px system-ui, sans-serif"
  pen.text_align = :center
}

// The needle is a blade of light across the track. A bead is struck as it passes through.
fn draw_needle(pen: Pen, scene: Scene) {
  here = scene.camera.point_at(0.0)
  length = min(scene.camera.width, scene.camera.height) * 0.11
  pen.begin_path()
  pen.move_to(here.x, here.y - length)
  pen.line_to(here.x + 2.5, here.y)
  pen.line_to(here.x, here.y + length)
  pen.line_to(here.x - 2.5, here.y)
  pen.fill_style = "#fff4dc"
  pen.fill()
}
