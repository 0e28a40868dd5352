// Where things fall on the screen. The beats lie on one circle, the track, which turns under a
// needle at its top. Zooming in enlarges the track about the needle, so the listener's place stays
// in view.
import math { tau }
import ../rules/depth { Depth, one_ring, rings_around }
import ../rules/playhead { Place, cycle_length, tick_length }
import ../rules/ring { Ring }

// Beats are never drawn closer than this at their own depth, so their numbers can be read on a
// phone.
const least_beat_pixels = 40.0

pub data Point { x: F64, y: F64 }
pub data Circle { center: Point, radius: F64 }

pub data Camera { width: F64, height: F64, track: Circle, place: Place }

// The track's radius, and how far the needle is above the middle, in shares of the picture's
// shorter side. While the two are equal, the whole cycle is in view.
table framing(ring: Ring) -> (F64, F64) {
  :gong     => (0.19, 0.19)
  :kempul   => (0.25, 0.25)
  :slenthem => (0.32, 0.32)
  :saron    => (0.58, 0.24)
  :bonang   => (1.0, 0.15)
  :gender   => (1.7, 0.1)
  :peking   => (2.9, 0.07)
  :gambang  => (4.8, 0.05)
}

pub fn Camera.new(width: F64, height: F64, depth: Depth, place: Place) -> Camera {
  side = min(width, height)
  (outer, inner, between) = rings_around(depth)
  share = F64(between) / F64(one_ring)
  radius = mix(track_radius(outer, side), track_radius(inner, side), share)
  needle_y = height / 2.0 - side * mix(framing(outer).1, framing(inner).1, share)
  center = Point { x: width / 2.0, y: needle_y + radius }
  Camera { width, height, track: Circle { center, radius }, place }
}

fn track_radius(ring: Ring, side: F64) -> F64 {
  max(side * framing(ring).0, least_beat_pixels * F64(ring.beats) / tau)
}

pub fn mix(from: F64, to: F64, share: F64) -> F64 { from + (to - from) * share }

// How far clockwise from the needle a tick is, in radians.
pub fn Camera.angle_of(self, tick: F64) -> F64 {
  tau * (tick * F64(tick_length) - F64(@place)) / F64(cycle_length)
}

// The point at this angle from the needle, and this far outside the track.
pub fn Camera.point_at(self, angle: F64, outside: F64 = 0.0) -> Point {
  distance = @track.radius + outside
  Point { x: @track.center.x + distance * angle.sin(), y: @track.center.y - distance * angle.cos() }
}

pub fn Camera.point_of(self, tick: Int) -> Point { @point_at(@angle_of(F64(tick))) }

// The circle that spans the gap from one of a ring's beats to its next. It crosses the track at
// right angles, and so the two circles of the ring inside fit exactly within it.
pub fn Camera.gap_after(self, ring: Ring, beat: Int) -> Circle {
  half = tau / F64(2 * ring.beats)
  middle = @angle_of(F64(beat * ring.spacing)) + half
  center = @point_at(middle, outside: @track.radius / half.cos() - @track.radius)
  Circle { center, radius: @track.radius * half.tan() }
}

pub fn Camera.can_see(self, circle: Circle) -> Bool {
  across = max((circle.center.x - @width / 2.0).abs() - @width / 2.0, 0.0)
  down = max((circle.center.y - @height / 2.0).abs() - @height / 2.0, 0.0)
  across.hypot(down) <= circle.radius
}

// How far the listener's place moves when the picture is turned from one point to another.
pub fn Camera.turn_between(self, from: Point, to: Point) -> Int {
  turns = (@angle_to(from) - @angle_to(to)) / tau
  ((turns - turns.round()) * F64(cycle_length)).round().to_int_clamped()
}

fn Camera.angle_to(self, point: Point) -> F64 {
  (point.x - @track.center.x).atan2(@track.center.y - point.y)
}
