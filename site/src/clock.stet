// The page's clock, by which the player cues its beats and the speaker times them.

var opened_at = Clock.monotonic()

// Counting from one moment means that the fractions of a millisecond aren't lost at each step.
pub fn clock_ms() -> Int { (Clock.monotonic() - @opened_at).ms() }
