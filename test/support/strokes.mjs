// Makes sense of the strokes that listener.js writes down.
import assert from "node:assert/strict";

export const slendroCents = [0, 245, 476, 717, 960];

// Which step of the scale a stroke is on. It has to be within a cent of one.
export function noteOf({ ratio }) {
  const cents = 1200 * Math.log2(ratio), octave = Math.floor((cents + 1) / 1200);
  const step = slendroCents.findIndex((it) => Math.abs(1200 * octave + it - cents) < 1);
  assert(step >= 0, `${cents} cents is out of tune`);
  return 5 * octave + step;
}

// Instruments are numbered as they're first heard. The great gong has them all, from the outside in.
export const strokesOf = (strokes, ring) => strokes.filter((it) => it.instrument === ring);

// The strokes that start at one moment are a beat. These are in the order that they sound.
export function beatsOf(strokes) {
  return [...Map.groupBy(strokes, (it) => it.at).values()]
    .map((beat) => ({ ...beat[0], chord: beat.map((it) => `${it.instrument}:${noteOf(it)}`).join() }))
    .sort((a, b) => a.at - b.at);
}

export function assertNear(actual, expected, within, what) {
  assert(Math.abs(actual - expected) <= within, `${what} is ${actual}, and should be ${expected}`);
}
