// Marks the motifs. Fireflies hover over one that's hidden, and one that's caught is strung on a
// thread.
import browser
import math { pi, tau }
import ../rules/motif { Motif }
import ../rules/ring { ticks_per_cycle }
import ./camera { Circle }
import ./ink { Pen, fill_circle, fill_glow }
import ./scene { Scene }

fn light(opacity: F64) -> Text { "rgb(234 255 168 / {opacity.to_fixed(3)})" }

// They show from two rings further out, and scatter once the listener has gone too deep.
pub fn draw_fireflies(pen: Pen, scene: Scene, motif: Motif) {
  past = scene.rings_past(motif.ring)
  brightness = min((past + 2.8) / 2.0, (0.8 - past) / 0.5).clamp(0.0, 1.0)
  if brightness == 0.0 { return }
  for i, tick in motif.ticks() {
    // Each drifts a whole number of times in a cycle, so that none jumps at the great gong.
    laps = F64(Int(motif.ring) * 2 - 3 + i % 3)
    phase = tau * laps * scene.ticks_since(0) / F64(ticks_per_cycle) + 2.4 * F64(i)
    side = if i % 2 == 0 { 1.0 } else { -1.0 }
    sway = 14.0 * (2.0 * phase).cos() / scene.camera.track.radius
    center = scene.camera.point_at(
      scene.camera.angle_of(F64(tick)) + sway,
      outside: side * (42.0 + 16.0 * phase.sin()),
    )

    flare = if past.abs() <= 0.5 { scene.afterglow(tick, 1.2) } else { 0.0 }
    glow = Circle { center, radius: 17.0 + 34.0 * flare }
    if not scene.camera.can_see(glow) { continue }
    twinkle = brightness * max(0.75 + 0.25 * (3.0 * phase).sin(), flare)
    fill_glow(pen, glow, light(0.55 * twinkle), light(0.0))
    fill_circle(pen, Circle { center, radius: 2.6 + 2.5 * flare }, light(twinkle))
  }
}

pub fn draw_thread(pen: Pen, scene: Scene, motif: Motif) {
  track = scene.camera.track
  first = scene.camera.angle_of(F64(motif.start + motif.ring.spacing))
  last = scene.camera.angle_of(F64(motif.end()))
  pen.begin_path()
  pen.arc(track.center.x, track.center.y, track.radius, first - pi / 2.0, last - pi / 2.0)
  pen.line_cap = :round
  for (width, opacity) in [(16.0, 0.07), (8.0, 0.14), (2.5, 0.95)] {
    pen.line_width = width
    pen.stroke_style = light(opacity)
    pen.stroke()
  }

  label = scene.camera.point_at((first + last) / 2.0, outside: 56.0)
  pen.save()
  pen.font = "italic 19px Palatino, Georgia, serif"
  pen.fill_style = light(scene.presence(motif.ring))
  pen.translate(label.x, label.y)
  pen.rotate((first + last) / 2.0)
  pen.fill_text(motif.title, 0, 0)
  pen.restore()
}
