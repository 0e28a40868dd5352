// Draws the gong, and the circles that nest within it.
import browser
import math { pi, tau }
import ../rules/ring { Ring }
import ./camera { Circle }
import ./ink { Pen, fill_circle, fill_dome, fill_glow, stroke_circle, tint }
import ./scene { Scene }

// The rim and the boss both touch the four outermost circles, which fixes their sizes.
const rim_share = 2.0.sqrt() + 1.0
const boss_share = 2.0.sqrt() - 1.0

pub fn draw_gong(pen: Pen, scene: Scene) {
  track = scene.camera.track
  rim = Circle { ..track, radius: track.radius * rim_share }
  hum = scene.afterglow(0, 5.0)
  warmth = 0.7.pow(scene.rings_past(:gong))
  fill_glow(pen, rim, tint(:kempul, 30, 0.2 * warmth + 0.25 * hum), tint(:bonang, 14, 0.3 * warmth))
  stroke_circle(pen, rim, tint(:gong, 55, 0.75), 2.5)
  stroke_circle(pen, Circle { ..rim, radius: rim.radius + 7.0 }, tint(:gong, 50, 0.3), 1.0)
  draw_boss(pen, Circle { ..track, radius: track.radius * boss_share })
  fill_glow(pen, track, tint(:gong, 75, 0.45 * hum * hum), tint(:gong, 60, 0.0))
}

// The boss is the knob that's struck. It stands on a collar with the lathe's marks in it.
fn draw_boss(pen: Pen, collar: Circle) {
  fill_dome(pen, collar, "#6b3d1c", "#1c0e10")
  for share in [1.0, 0.93, 0.8, 0.76, 0.62] {
    stroke_circle(
      pen,
      Circle { ..collar, radius: collar.radius * share },
      tint(:gong, 62, 0.28),
      1.0,
    )
  }

  fill_dome(pen, Circle { ..collar, radius: collar.radius * 0.54 }, "#f9d98e", "#4d200c")
}

// A ring that's still to come shows as a hairline, to hint that there's more inside.
pub fn draw_gaps(pen: Pen, scene: Scene, ring: Ring) {
  hint = (0.3 + 0.08 * scene.rings_past(ring)).clamp(0.0, 0.3)
  if hint == 0.0 { return }
  presence = scene.presence(ring)

  // The outer circles lose their color as they grow, or all the layers would add up to mud.
  wash = presence * 0.55.pow(max(scene.rings_past(ring), 0.0))
  for beat in 0..ring.beats {
    circle = scene.camera.gap_after(ring, beat)
    if not scene.camera.can_see(circle) { continue }
    if presence > 0.0 {
      fill_circle(pen, circle, tint(ring, 52, wash * (0.1 + 0.3 * swell_of(scene, ring, beat))))
    }

    stroke_circle(pen, circle, tint(ring, 66, hint + 0.15 * presence), 1.0)
    if presence > 0.0 and ring != :gong and beat % 2 == 1 { draw_lead(pen, scene, ring, beat) }
  }
}

// A gap fills with light as the needle crosses it, and empties once its last note has been struck.
fn swell_of(scene: Scene, ring: Ring, beat: Int) -> F64 {
  crossed = scene.ticks_since(beat * ring.spacing) / F64(ring.spacing)
  if crossed < 1.0 { crossed.sqrt() } else { max(2.0 - crossed, 0.0).powi(3) }
}

// An arc brightens from each ornament to the note that it lands on. It goes over the top if the
// ornament is the higher of the two, and underneath if it's the lower.
fn draw_lead(pen: Pen, scene: Scene, ring: Ring, beat: Int) {
  melody = scene.piece.melody(ring)
  is_from_above = melody[beat] > melody[(beat + 1) % ring.beats]
  circle = scene.camera.gap_after(ring, beat)
  from = scene.camera.point_of(beat * ring.spacing)
  to = scene.camera.point_of((beat + 1) * ring.spacing)
  light = pen.create_linear_gradient(from.x, from.y, to.x, to.y)
  light.add_color_stop(0, tint(ring, 62, 0.1 * scene.presence(ring)))
  light.add_color_stop(1, tint(ring, 74, scene.presence(ring)))

  turn = scene.camera.angle_of(F64(beat * ring.spacing))
  (x, y) = (circle.center.x, circle.center.y)
  pen.begin_path()
  pen.arc(x, y, circle.radius, turn + pi, turn + tau / F64(ring.beats), not is_from_above)
  pen.stroke_style = light
  pen.line_width = 3.0
  pen.stroke()
}
