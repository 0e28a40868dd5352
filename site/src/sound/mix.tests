import ../rules/depth { cycle_ms }
import ../rules/ring { Tick }
import ../rules/score { score }
import ../rules/stroke { strokes_at }

test "whatever is struck can be heard, and rings until its next beat" (tick: Tick, depth: Depth) {
  for stroke in strokes_at(score, tick, depth) {
    tone = tone_for(stroke, depth, :slendro)
    expect tone.loudness > if stroke.presence == one_ring { 0.05 } else { 0.0 }
    expect tone.seconds * F64(stroke.ring.beats) * 1000.0 > F64(cycle_ms(depth))
  }
}

test "a ring swells as the listener nears it, and steps back as she goes past" {
  (depth, presence, loudness) = each((1_500, 500, 0.15), (2_000, 1000, 0.3), (3_000, 1000, 0.225))
  tone = tone_for(Stroke { ring: :slenthem, note: 5, presence }, depth, :pelog)
  expect tone.loudness.is_near(loudness, 1e-9) and tone.ratio == 2.0
}
