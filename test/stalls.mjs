#!/usr/bin/env node
// Listens to the built page while its sound stalls, is slow to start or is suspended. The sound card
// has an ordinary buffer here, and a large one in buffers.mjs.
import assert from "node:assert/strict";
import { test } from "node:test";
import { drawsFrom } from "./support/draws.mjs";
import { site } from "./support/site.mjs";
import { assertBackInASecond, assertHoleNotHeap, limits, playThroughStalls } from "./support/stalls.mjs";
import { assertNear, strokesOf } from "./support/strokes.mjs";

test("when the audio clock stalls, no beat overtakes another, and they come back to time", async () => {
  // A stall is noticed as a beat is cued, so this puts them all through the beat and its notice.
  const steps = Array.from({ length: 40 }, (_, i) => [i === 0 ? 1_007 : 607, 400]);
  const { beats, tune, stalls } = await playThroughStalls(7_000, steps);
  for (let i = 1; i < beats.length; i++) {
    assert(beats[i].heardMs > beats[i - 1].heardMs, `beat ${beats[i].number} overtakes another`);
  }

  // A beat may only be left out if it's due in a stall, or before the late ones have cleared.
  for (const [number, { heardMs }] of tune.entries()) {
    const isMissed = stalls.some(({ fromMs, toMs }) => fromMs < heardMs && heardMs < toMs + 220);
    assert(isMissed || beats.some((it) => it.number === number), `beat ${number} is left out`);
  }

  assertNear(beats.at(-1).heardMs - beats.at(-2).heardMs, 72_000 / 512, 1, "the last beat");
});

test("after a stall in the deepest ring, the missed beats are left out", async () => {
  for (const stallMs of [400, 3_000, 20_000]) {
    const run = await playThroughStalls(7_000, [[2_000, stallMs]]);
    const back = assertBackInASecond(run, { withinMs: 10 });
    assert(run.beats.filter((it) => it.heardMs - it.dueMs > 500).length <= 3);
    for (let i = 1; i < back.length; i++) {
      assertNear(back[i].heardMs - back[i - 1].heardMs, 141, 1, "a gap after the stall");
    }
  }
});

// Each row is a depth and its usual gap. Just past a ring, the next one's beats are at their quickest.
test("at any depth, a stall of any length leaves a hole and not a heap", async () => {
  const rows = [
    [0, 2_250], [100, 1_150], [1_000, 1_375], [2_000, 875], [4_500, 242], [6_100, 101], [7_000, 140],
  ];

  const below = drawsFrom(1);
  for (const [depth, usualMs] of rows) {
    // The first stall starts with the music.
    const steps = Array.from({ length: 24 }, (_, i) => [
      i === 0 ? 0 : 1_500 + below(2 * usualMs),
      1 + below([3_000, 100, 300, 1_500][i % 4]),
    ]);

    assertHoleNotHeap(await playThroughStalls(depth, steps), usualMs, limits.ordinary);
  }
});

// The gongs are due every 2,250 ms, and cued about 130 ms before.
test("all the way out, the gongs are back within a second, or half a gap after a late one", async () => {
  for (const [step, heard] of [
    [[1_000, 2_450], [20, 4_500]],  // The second gong is cued in the stall, and left out.
    [[2_200, 1_250], [20, 3_500, 4_625]],  // It was cued before, and the third has to wait for it.
  ]) {
    const { beats } = await playThroughStalls(0, [step]);
    for (const [i, ms] of [...heard, 6_750].entries()) {
      assertNear(beats[i].heardMs - 3_000, ms, 10, `gong ${i}`);
    }
  }
});

test("a sound card that takes a moment to start loses no beat of a whole cycle", async () => {
  for (const startupMs of [50, 80, 120]) {
    const strokes = await site.inPage(async (startupMs) => {
      listener.startupMs = startupMs;
      await listener.click("Gambang, 512 beats");
      await listener.wait(3_000);
      await listener.click("Play");
      await listener.wait(71_800);
      return listener.strokes;
    }, startupMs);

    assert.equal(strokesOf(strokes, 7).length, 512, `with ${startupMs} ms to start`);
  }
});

// Each session is a string of steps, and ends by pressing Play at the place where it has got to.
test("however the sound was held up, no beat is heard long after its time, and Play's first is heard", async () => {
  const sessions = ["", "drag", "drag drag", "nudge", "play call", "play hang", "drag play hang call"];
  for (const startupMs of [0, 50, 300]) {
    for (const session of sessions) {
      const { strokes, playedMs } = await site.inPage(async (session, startupMs) => {
        listener.startupMs = startupMs;
        const steps = {
          drag: () => listener.dragFinger(100),
          nudge: () => listener.dragFinger(25),
          play: () => listener.click("Play"),
          call: () => listener.suspendAudio(1_500),
          hang: () => listener.suspendAudio(Infinity),
        };

        for (const step of session.split(" ").filter(Boolean)) {
          await steps[step]();
          await listener.wait(2_000);
        }

        if (session.includes("play")) await listener.click("Pause");
        await listener.click("Gambang, 512 beats");
        await listener.wait(3_000);
        await listener.click("Play");
        const playedMs = performance.now();
        await listener.wait(1_000);
        await listener.click("Pause");
        await listener.wait(1_000);
        return { strokes: listener.strokes, playedMs };
      }, session, startupMs);

      // A beat is cued up to 150 ms ahead, and the two clocks may be 60 ms apart.
      const where = `after "${session}", with ${startupMs} ms to start`;
      for (const { askedMs, heardMs } of strokes) {
        assert(heardMs - askedMs <= startupMs + 210, `a beat waited ${heardMs - askedMs} ms ${where}`);
      }

      // The gambang's next beat is within 141 ms, and so it's cued at once.
      assert(strokes.some((it) => it.askedMs === playedMs), `the first beat was dropped ${where}`);
    }
  }
});
