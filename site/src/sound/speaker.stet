// The page's way out to the ear. It's a port, so that a test can listen in.
import ./mix { Tone }

pub port Speaker {
  // A browser only allows this in a click or a key press. Returns false if it can't make sound.
  wake() -> Bool

  // Starts all the tones together at `due_us`. Both moments are on the player's clock. If the sound
  // has stalled, it may leave them all out, so as not to crowd beats that are usually `gap_us`
  // apart.
  play(tones: [Tone], now_us: Int, due_us: Int, gap_us: Int)

  // The volume runs from 0 to 1.
  set_volume(volume: F64)
}
