// Stalls the audio clock, and checks what's heard against a page that has no stalls.
import assert from "node:assert/strict";
import { site } from "./site.mjs";
import { assertNear, beatsOf } from "./strokes.mjs";

// What a stall may do, with an ordinary sound buffer and with a large one. They differ on purpose.
export const limits = {
  ordinary: {
    mostLate: 3,
    backWithinMs: 1_000,
    lateAfterMs: 66,  // The two clocks may be 60 ms apart, and the audio clock moves 6 ms at a time.
    gapMs: (before, beat) => beat.heardMs - before.heardMs,
  },
  large: {
    mostLate: 5,
    backWithinMs: 1_250,
    lateAfterMs: 120,  // On either page, the two clocks may be 60 ms apart.
    gapMs: (before, beat) => Math.round(1000 * (beat.at - before.at)),  // This is on the audio clock.
  },
};

// Plays at a depth, and returns the beats that were heard. Each step is a time to play for, and then
// a time to stall for. A beat's `dueMs` is when it's heard on a page that has no stalls, and `number`
// is its place in that page's `tune`. `device` has settings for the listener.
export async function playThroughStalls(depth, steps, device = {}) {
  const [plain, stalled] = await Promise.all([false, true].map((doesStall) => site.inPage(
    async (depth, steps, doesStall, device) => {
      Object.assign(listener, device);
      await listener.slide("Depth", depth);
      await listener.wait(3_000);
      await listener.click("Play");
      const stalls = [];
      for (const [playMs, stallMs] of steps) {
        await listener.wait(playMs);
        stalls.push({ fromMs: performance.now(), toMs: performance.now() + stallMs });
        if (doesStall) listener.stallAudio(stallMs);
        await listener.wait(stallMs);
      }

      await listener.wait(5_000);
      await listener.click("Pause");
      await listener.wait(1_000);
      const hand = document.querySelector(".hand").getAttribute("transform");
      return { strokes: listener.strokes, stalls, hand };
    },
    depth,
    steps,
    doesStall,
    device,
  )));

  assert.equal(stalled.hand, plain.hand, "the ring didn't keep turning");
  const tune = beatsOf(plain.strokes);
  let number = -1;
  const beats = beatsOf(stalled.strokes).map(({ at, askedMs, heardMs, chord }) => {
    const find = (waitMs) => tune.findIndex((it, i) =>
      i > number && it.chord === chord && it.askedMs <= askedMs && askedMs <= it.askedMs + waitMs);

    // A beat may be kept back until a large buffer can be told from a stall.
    number = find(0) < 0 && device.bufferMs ? find(400) : find(0);
    assert(number >= 0, `the beat at ${heardMs} ms is out of turn, or isn't whole`);
    return { number, at, heardMs, dueMs: tune[number].heardMs };
  });

  return { depth, device, beats, tune, stalls: stalled.stalls };
}

// `run` is from `playThroughStalls`, at a depth whose beats are `usualMs` apart. No two beats are
// crowded, few are late, and the music is soon back with none left out.
export function assertHoleNotHeap(run, usualMs, { mostLate, backWithinMs, lateAfterMs, gapMs }) {
  const { depth, device, beats, tune, stalls } = run;
  const where = `at depth ${depth}, on ${JSON.stringify(device)}`;
  for (let i = 1; i < beats.length; i++) {
    const gap = gapMs(beats[i - 1], beats[i]);
    assert(gap >= Math.floor(usualMs / 2), `two beats are ${gap} ms apart ${where}`);
  }

  const isLate = (beat) => beat.heardMs - beat.dueMs > lateAfterMs;
  for (const [i, { fromMs, toMs }] of stalls.entries()) {
    const when = `${where}, after a stall from ${fromMs} to ${toMs}`;
    const nextMs = stalls[i + 1]?.fromMs ?? Infinity;
    const late = beats.filter((it) => fromMs < it.heardMs && it.heardMs <= nextMs && isLate(it));
    assert(late.length <= mostLate, `${late.length} beats are late ${when}`);
    for (const [number, { heardMs: dueMs }] of tune.entries()) {
      if (dueMs < toMs + backWithinMs || dueMs + 400 > nextMs) continue;
      const at = beats.findIndex((it) => it.number === number);
      assert(at >= 0, `the beat at ${dueMs} is left out ${when}`);

      // All the way out, half a gap after a late gong is itself more than a second.
      const hadToWait = depth === 0 && beats[at].heardMs - beats[at - 1]?.heardMs <= usualMs / 2 + 1;
      assert(!isLate(beats[at]) || hadToWait, `the beat at ${dueMs} is late ${when}`);
    }
  }
}

// `run` has one stall, in the deepest ring. No two beats are crowded, and from a second after the
// stall each is heard within `withinMs` of its time. Returns the beats from then on.
export function assertBackInASecond({ beats, tune, stalls: [{ fromMs, toMs }] }, { withinMs }) {
  for (let i = 1; i < beats.length; i++) {
    const gap = beats[i].heardMs - beats[i - 1].heardMs;
    assert(gap >= 70, `two beats are ${gap} ms apart, after a stall of ${toMs - fromMs}`);
  }

  const backMs = toMs + 1_000, back = beats.filter((it) => it.dueMs >= backMs);
  assert.equal(back.length, tune.filter((it) => it.heardMs >= backMs).length);
  for (const beat of back) assertNear(beat.heardMs, beat.dueMs, withinMs, "a beat after the stall");
  return back;
}
