// Makes sense of the strokes that listener.js writes down.
import assert from "node:assert/strict";

export const slendroCents = [0, 245, 476, 717, 960];

// Which step of the scale a stroke is on. It has to be within a cent of one.
export function noteOf({ ratio }) {
  const cents = 1200 * Math.log2(ratio), octave = Math.floor((cents + 1) / 1200);
  const step = slendroCents.findIndex((it) => Math.abs(1200 * octave + it - cents) < 1);
  assert(step >= 0, `${cents} cents is out of tune`);
  return 5 * octave + step;
}

// Instruments are numbered as they're first heard. The great gong has them all, from the outside in.
export const strokesOf = (strokes, ring) => strokes.filter((it) => it.instrument === ring);

// The strokes that start at one moment are a beat. These are in the order that they sound.
export function beatsOf(strokes) {
  return [...Map.groupBy(strokes, (it) => it.at).values()]
    .map((beat) => ({ ...beat[0], chord: beat.map((it) => `${it.instrument}:${noteOf(it)}`).join() }))
    .sort((a, b) => a.at - b.at);
}

export function assertNear(actual, expected, within, what) {
  assert(Math.abs(actual - expected) <= within, `${what} is ${actual}, and should be ${expected}`);
}

// Plays at a depth, and returns the beats that were heard. Each step is a time to play for, and then
// a time to stall for. A beat's `dueMs` is when it's heard on a page that has no stalls, and `number`
// is its place in that page's `tune`. `device` has settings for the listener.
export async function playThroughStalls(site, depth, steps, device = {}) {
  const [plain, stalled] = await Promise.all([false, true].map((doesStall) => site.inPage(
    async (depth, steps, doesStall, device) => {
      Object.assign(listener, device);
      await listener.slide("Depth", depth);
      await listener.wait(3_000);
      await listener.click("Play");
      const stalls = [];
      for (const [playMs, stallMs] of steps) {
        await listener.wait(playMs);
        stalls.push({ fromMs: performance.now(), toMs: performance.now() + stallMs });
        if (doesStall) listener.stallAudio(stallMs);
        await listener.wait(stallMs);
      }

      await listener.wait(5_000);
      await listener.click("Pause");
      await listener.wait(1_000);
      const hand = document.querySelector(".hand").getAttribute("transform");
      return { strokes: listener.strokes, stalls, hand };
    },
    depth,
    steps,
    doesStall,
    device,
  )));

  assert.equal(stalled.hand, plain.hand, "the ring didn't keep turning");
  const tune = beatsOf(plain.strokes);
  let number = -1;
  const beats = beatsOf(stalled.strokes).map(({ at, askedMs, heardMs, chord }) => {
    const find = (waitMs) => tune.findIndex((it, i) =>
      i > number && it.chord === chord && it.askedMs <= askedMs && askedMs <= it.askedMs + waitMs);

    // A beat may be kept back until a large buffer can be told from a stall.
    number = find(0) < 0 && device.bufferMs ? find(400) : find(0);
    assert(number >= 0, `the beat at ${heardMs} ms is out of turn, or isn't whole`);
    return { number, at, heardMs, dueMs: tune[number].heardMs };
  });

  return { beats, tune, stalls: stalled.stalls };
}
