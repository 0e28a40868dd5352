// A row is the stretch of one ring's beats that the listener sees as she composes.
import ./ring { Ring, Tick, ticks_per_cycle }

const longest_row = 16

// `start` is the tick of its first beat.
pub type Row { pub readonly ring: Ring, pub readonly start: Tick }
  claim @start % span_of(@ring) == 0

fn span_of(ring: Ring) -> Int { min(longest_row * ring.spacing, ticks_per_cycle) }

pub fn Row.holding(ring: Ring, tick: Tick) -> Row {
  claim result.ring == ring
  claim result.first_beat() <= ring.beat_at(tick) < result.first_beat() + result.size()

  Row { ring, start: tick.round_down(span_of(ring)) }
}

pub fn Row.size(self) -> Int { min(longest_row, @ring.beats) }

pub fn Row.is_whole_cycle(self) -> Bool { @size() == @ring.beats }

fn Row.first_beat(self) -> Int { @ring.beat_at(@start) }

pub fn Row.later(self) -> Row {
  claim result.ring == @ring and result.first_beat() == (@first_beat() + @size()) % @ring.beats

  Row { ..self, start: (@start + span_of(@ring)) % ticks_per_cycle }
}

pub fn Row.earlier(self) -> Row {
  claim result.later() == self

  Row { ..self, start: (@start - span_of(@ring)).floor_mod(ticks_per_cycle) }
}

pub fn Row.ticks(self) -> List<Tick> { List.filled_by(@size(), i => @start + i * @ring.spacing) }

pub fn Row.title(self) -> Text {
  "{@ring.title}, beats {@first_beat() + 1} to {@first_beat() + @size()}"
}

expect Row.holding(:saron, 255).title() == "Saron, beats 1 to 16"
expect Row.holding(:saron, 256).title() == "Saron, beats 17 to 32"
expect Row.holding(:gambang, 15).earlier().title() == "Gambang, beats 497 to 512"
expect Row.holding(:gong, 511).ticks() == [0, 128, 256, 384]
