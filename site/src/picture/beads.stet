// Draws each beat as a bead with its note's number. A shared beat has the outermost ring's color.
import browser
import ../rules/piece { Note }
import ../rules/ring { Ring }
import ../rules/scale { number_of, octave_of }
import ./camera { Circle, Point, mix }
import ./ink { Pen, fill_circle, fill_dome, fill_glow, stroke_circle, tint }
import ./scene { Scene }

const number_color = "#190d0a"

// A ripple spreads to this many times its bead's size.
const widest_ripple = 6.0

data Bead { tick: Int, note: Note, circle: Circle }

pub fn draw_beads(pen: Pen, scene: Scene, ring: Ring) {
  for bead in beads_in_view(scene, ring) {
    draw_ripple(pen, bead.circle, ring, scene.afterglow(bead.tick, 2.6 - 0.27 * F64(Int(ring))))
    fill_dome(pen, bead.circle, tint(ring, 86), tint(ring, 56))
    if bead.circle.radius > 6.0 { draw_number(pen, bead.circle, bead.note) }
  }
}

// An even beat is left to the ring's parent. A bead counts as in view if its ripple could be.
fn beads_in_view(scene: Scene, ring: Ring) -> List<Bead> {
  if scene.presence(ring) == 0.0 { return [] }
  var beads = List<Bead>()
  for beat, note in scene.piece.melody(ring) {
    if ring != :gong and beat % 2 == 0 { continue }
    tick = beat * ring.spacing
    circle = Circle { center: scene.camera.point_of(tick), radius: bead_radius(scene, ring, tick) }
    ripple = Circle { ..circle, radius: circle.radius * widest_ripple }
    if scene.camera.can_see(ripple) { beads.push(Bead { tick, note, circle }) }
  }

  beads
}

// A bead grows from nothing as its ring comes in, and a little more with each ring that follows.
fn bead_radius(scene: Scene, ring: Ring, tick: Int) -> F64 {
  room = (min(scene.camera.width, scene.camera.height) / 700.0).clamp(0.8, 1.2)
  size = 11.0 + 1.8 * max(scene.rings_past(ring), 0.0) + if ring == :gong { 4.0 } else { 0.0 }
  size * room * scene.presence(ring) * if tick == 0 { 1.3 } else { 1.0 }
}

fn draw_ripple(pen: Pen, bead: Circle, ring: Ring, afterglow: F64) {
  if afterglow == 0.0 { return }
  fading = afterglow * afterglow
  halo = Circle { ..bead, radius: bead.radius * 4.0 }
  fill_glow(pen, halo, tint(ring, 78, fading), tint(ring, 60, 0.0))
  ripple = Circle { ..bead, radius: bead.radius * mix(widest_ripple, 1.0, fading) }
  stroke_circle(pen, ripple, tint(ring, 80, 0.8 * fading), 1.5)
}

fn draw_number(pen: Pen, bead: Circle, note: Note) {
  // The font stays the same and the pen is scaled, so that a growing number doesn't flicker.
  pen.save()
  pen.translate(bead.center.x, bead.center.y)
  pen.scale(bead.radius / 14.0, bead.radius / 14.0)
  pen.fill_style = number_color
  pen.fill_text("{number_of(note)}", 0, 5.4)
  octave = octave_of(note)
  for i in 0..octave.abs() {
    dot = Point { x: 2.4 * F64(2 * i + 1 - octave.abs()), y: -9.2 * F64(octave.sign()) }
    fill_circle(pen, Circle { center: dot, radius: 1.5 }, number_color)
  }

  pen.restore()
}
