#!/usr/bin/env node
// Listens to the built page beyond the speaker's port, which is where the page tests stop.
// The notes and pitches here are written out by hand, and not taken from the program.
import assert from "node:assert/strict";
import { test } from "node:test";
import { drawsFrom } from "./support/draws.mjs";
import { site } from "./support/site.mjs";
import { assertBackInASecond, assertHoleNotHeap, limits, playThroughStalls } from "./support/stalls.mjs";
import { assertNear, beatsOf, noteOf, slendroCents, strokesOf } from "./support/strokes.mjs";

const rate = 48_000;
const ringHertz = [66, 132, 264, 528, 264, 528, 1056, 528];

function peak(wave) { return wave.reduce((most, it) => Math.max(most, Math.abs(it)), 0); }

// How much of one frequency there is in a wave.
function strength(wave, hertz) {
  let across = 0, down = 0;
  wave.forEach((sample, i) => {
    across += sample * Math.cos(2 * Math.PI * hertz * i / rate);
    down += sample * Math.sin(2 * Math.PI * hertz * i / rate);
  });

  return Math.hypot(across, down);
}

test("in a whole cycle, each ring shares its parent's beats and steps onto its next note", async () => {
  const strokes = await site.inPage(async () => {
    await listener.click("Gambang, 512 beats");
    await listener.wait(3_000);
    await listener.click("Play");
    await listener.wait(72_000);
    return listener.strokes;
  });

  assert.deepEqual(strokesOf(strokes, 0).map(noteOf), [0, 3, 5, 2, 0]);
  assert.deepEqual(strokesOf(strokes, 1).map(noteOf), [0, 2, 3, 4, 5, 3, 2, 1, 0]);
  for (let ring = 1; ring < 8; ring++) {
    const above = strokesOf(strokes, ring - 1), below = strokesOf(strokes, ring);
    for (let beat = 0; beat < 2 ** (ring + 1); beat++) {
      const where = `ring ${ring}, at its parent's beat ${beat}`;
      assert.equal(below[2 * beat].at, above[beat].at, where);
      assert.equal(below[2 * beat].ratio, above[beat].ratio, where);
      assert.equal(Math.abs(noteOf(below[2 * beat + 1]) - noteOf(above[beat + 1])), 1, where);
    }
  }

  // The first beat is due as Play is pressed, and so it's a moment late.
  const beats = strokesOf(strokes, 7).map((it) => it.at);
  assertNear(beats[0], 0.02, 0.001, "the first beat");
  assertNear(beats[512], 72, 0.02, "the second great gong");
  for (let i = 2; i <= 512; i++) assertNear(beats[i] - beats[i - 1], 72 / 512, 0.001, `beat ${i}`);

  // The moth is the one motif that's sung here, and its notes fall on the gambang's.
  const shape = (list) => list.map(({ at, ratio }) => [at, ratio]);
  assert.deepEqual(shape(strokesOf(strokes, 8)), shape(strokesOf(strokes, 7).slice(497, 505)));
});

test("on a shared beat, every instrument comes out at the same moment and on the note", async () => {
  const onsets = [];
  for (const [ring, hertz] of ringHertz.entries()) {
    // This turns to the second gong, whose note is 3, and hears one of its eight strokes alone.
    const [left, right] = await site.inPage(async (ring) => {
      listener.isHeard = (number) => number === ring;
      await listener.click("Gambang, 512 beats");
      await listener.wait(3_000);
      for (let i = 0; i < 8; i++) {
        await listener.send(new KeyboardEvent("keydown", { key: "ArrowRight", bubbles: true }));
      }

      await listener.click("Play");
      await listener.wait(100);
      return listener.record();
    }, ring);

    const wave = left.map((sample, i) => sample + right[i]);
    assert(peak(wave) > 0.02, `ring ${ring} can't be heard`);
    onsets.push(wave.findIndex((sample) => Math.abs(sample) > peak(wave) / 1000) / rate);

    // No other step of the scale, within an octave either way, is nearly as strong.
    const strengthOf = (note) => {
      const cents = 1200 * Math.floor(note / 5) + slendroCents.at(note % 5);
      return strength(wave.slice(0, rate / 5), hertz * 2 ** (cents / 1200));
    };

    for (const other of [-2, -1, 0, 1, 2, 4, 5, 6, 7, 8]) {
      assert(strengthOf(3) > 1.2 * strengthOf(other), `ring ${ring} sounds like note ${other}`);
    }
  }

  assertNear(Math.max(...onsets), Math.min(...onsets), 0.001, "the last instrument's start");
});

test("a ring swells as the listener zooms toward it, and rings on until its next beat", async () => {
  const peaks = [];
  for (const depth of [2_200, 2_400]) {
    // This is the saron's first stroke alone. Its second is about half a second later.
    const [left] = await site.inPage(async (depth) => {
      listener.isHeard = (number) => number === 3;
      await listener.slide("Depth", depth);
      await listener.wait(3_000);
      await listener.click("Play");
      await listener.wait(100);
      return listener.record();
    }, depth);

    const ending = peak(left.slice(0.45 * rate, 0.5 * rate)) / peak(left);
    assert(ending > 0.25, `it has fallen to ${ending} of its peak`);
    peaks.push(peak(left));
  }

  assertNear(peaks[1] / peaks[0], 2, 0.01, "the swell");
});

test("the great gong with every ring doesn't clip, and the volume turns it down", async () => {
  const peaks = [];
  for (const volume of [100, 50, 0]) {
    const sides = await site.inPage(async (volume) => {
      listener.seconds = 3;
      await listener.slide("Volume", volume);
      await listener.click("Gambang, 512 beats");
      await listener.wait(3_000);
      await listener.click("Play");
      await listener.wait(3_000);
      return listener.record();
    }, volume);

    peaks.push(peak(sides.flat()));
  }

  assert(0.3 < peaks[0] && peaks[0] < 1, `the peak is ${peaks[0]}`);
  assertNear(peaks[1], peaks[0] / 4, 0.001, "the peak at half volume");
  assert.equal(peaks[2], 0);
});

// A page test's wheel can't hold Ctrl, so this is the one way of zooming that zoom.tests leaves out.
test("through a pinch on a trackpad, the slenthem's tune goes on in time", async () => {
  const { strokes, depths } = await site.inPage(async () => {
    const depths = [];
    await listener.click("Play");
    for (const deltaY of [-26.5, 26.5]) {
      await listener.wait(2_000);

      // Each of these is half a ring.
      const pinch = () => new WheelEvent("wheel", { deltaY, ctrlKey: true, bubbles: true });
      for (const event of [pinch(), pinch()]) await listener.send(event);
      depths.push(document.querySelector(".depth").textContent);
    }

    await listener.wait(2_000);
    return { strokes: listener.strokes, depths };
  });

  assert.deepEqual(depths, ["Depth 4.0", "Depth 3.0"]);
  const tune = strokesOf(strokes, 2);
  assert.deepEqual(tune.map(noteOf), [0, 1, 2, 4, 3, 3, 4]);

  // Its beat is 875 ms at the first depth, and 1,188 at the second.
  for (let i = 2; i < tune.length; i++) assertNear(tune[i].at - tune[i - 1].at, 1.03, 0.16, "a beat");
});

test("when the audio clock stalls, no beat overtakes another, and they come back to time", async () => {
  // A stall is noticed as a beat is cued, so this puts them all through the beat and its notice.
  const steps = Array.from({ length: 40 }, (_, i) => [i === 0 ? 1_007 : 607, 400]);
  const { beats, tune, stalls } = await playThroughStalls(7_000, steps);
  for (let i = 1; i < beats.length; i++) {
    assert(beats[i].heardMs > beats[i - 1].heardMs, `beat ${beats[i].number} overtakes another`);
  }

  // A beat may only be left out if it's due in a stall, or before the late ones have cleared.
  for (const [number, { heardMs }] of tune.entries()) {
    const isMissed = stalls.some(({ fromMs, toMs }) => fromMs < heardMs && heardMs < toMs + 220);
    assert(isMissed || beats.some((it) => it.number === number), `beat ${number} is left out`);
  }

  assertNear(beats.at(-1).heardMs - beats.at(-2).heardMs, 72_000 / 512, 1, "the last beat");
});

test("a sound card that takes a moment to start loses no beat of a whole cycle", async () => {
  for (const startupMs of [50, 80, 120]) {
    const strokes = await site.inPage(async (startupMs) => {
      listener.startupMs = startupMs;
      await listener.click("Gambang, 512 beats");
      await listener.wait(3_000);
      await listener.click("Play");
      await listener.wait(71_800);
      return listener.strokes;
    }, startupMs);

    assert.equal(strokesOf(strokes, 7).length, 512, `with ${startupMs} ms to start`);
  }
});

test("after a stall in the deepest ring, the missed beats are left out", async () => {
  for (const stallMs of [400, 3_000, 20_000]) {
    const run = await playThroughStalls(7_000, [[2_000, stallMs]]);
    const back = assertBackInASecond(run, { withinMs: 10 });
    assert(run.beats.filter((it) => it.heardMs - it.dueMs > 500).length <= 3);
    for (let i = 1; i < back.length; i++) {
      assertNear(back[i].heardMs - back[i - 1].heardMs, 141, 1, "a gap after the stall");
    }
  }
});

// Each row is a depth and its usual gap. Just past a ring, the next one's beats are at their quickest.
test("at any depth, a stall of any length leaves a hole and not a heap", async () => {
  const rows = [
    [0, 2_250], [100, 1_150], [1_000, 1_375], [2_000, 875], [4_500, 242], [6_100, 101], [7_000, 140],
  ];

  const below = drawsFrom(1);
  for (const [depth, usualMs] of rows) {
    // The first stall starts with the music.
    const steps = Array.from({ length: 24 }, (_, i) => [
      i === 0 ? 0 : 1_500 + below(2 * usualMs),
      1 + below([3_000, 100, 300, 1_500][i % 4]),
    ]);

    assertHoleNotHeap(await playThroughStalls(depth, steps), usualMs, limits.ordinary);
  }
});

// The gongs are due every 2,250 ms, and cued about 130 ms before.
test("all the way out, the gongs are back within a second, or half a gap after a late one", async () => {
  for (const [step, heard] of [
    [[1_000, 2_450], [20, 4_500]],  // The second gong is cued in the stall, and left out.
    [[2_200, 1_250], [20, 3_500, 4_625]],  // It was cued before, and the third has to wait for it.
  ]) {
    const { beats } = await playThroughStalls(0, [step]);
    for (const [i, ms] of [...heard, 6_750].entries()) {
      assertNear(beats[i].heardMs - 3_000, ms, 10, `gong ${i}`);
    }
  }
});

test("beads that a finger plucks before sound is allowed don't sound when Play is pressed", async () => {
  const strokes = await site.inPage(async () => {
    listener.startupMs = 50;
    await listener.dragFinger(88);
    await listener.wait(5_000);
    await listener.click("Play");
    await listener.wait(500);
    return listener.strokes;
  });

  // The finger stopped just short of the second gong, which three rings strike on note 3.
  assert.deepEqual(strokes.filter((it) => it.heardMs > 6_000).map(noteOf), [3, 3, 3]);
});

test("a first drag that's too short to sound until it lifts is heard then", async () => {
  const strokes = await site.inPage(async () => {
    listener.startupMs = 50;
    await listener.dragFinger(25);
    await listener.wait(200);
    return listener.strokes;
  });

  assert.deepEqual(strokes.filter((it) => it.heardMs).map(noteOf), [1]);
});

// A page test can only lift a pointer where it last moved to.
test("a press that's first seen to stray as it lifts is no tap", async () => {
  const hand = await site.inPage(async () => {
    await listener.wait(1_000);
    await listener.point("pointerdown", "touch", 0, -100);
    await listener.point("pointerup", "touch", -100, -100);
    await listener.wait(1_000);
    return document.querySelector(".hand").getAttribute("transform");
  });

  assert.equal(hand, "rotate(45.0)");
});

// No step passes two beads or comes quickly enough to skip one, so nothing at all should be missing.
test("however the ring is dragged forward, the tune is the same as if it had just played", async () => {
  for (const name of ["Kempul, 8 beats", "Slenthem, 16 beats", "Bonang, 64 beats", "Gambang, 512 beats"]) {
    const [plain, dragged] = await Promise.all([false, true].map((isDragged) => site.inPage(
      async (name, isDragged) => {
        const below = drawsFrom(1);
        await listener.click(name);
        await listener.wait(3_000);
        await listener.click("Play");
        if (!isDragged) await listener.wait(60_000);
        for (let i = 0; isDragged && i < 50; i++) {
          await listener.wait(below(400));
          const hand = below(2) ? "mouse" : "touch", isPaused = below(4) === 0;
          if (isPaused) await listener.click("Pause");
          let across = 0;
          await listener.point("pointerdown", hand, across, -150);
          for (let steps = hand === "mouse" ? 1 + below(3) : 1; steps > 0; steps--) {
            await listener.wait(70 + below(30));
            await listener.point("pointermove", hand, across -= 17 + below(19), -150);
          }

          await listener.wait(below(100));
          await listener.point("pointerup", hand, across, -150);
          if (isPaused) await listener.click("Play");
        }

        return listener.strokes;
      },
      name,
      isDragged,
    )));

    const [tune, heard] = [plain, dragged].map((strokes) => beatsOf(strokes).map((it) => it.chord));
    assert(heard.length > 16, `only ${heard.length} beats were heard in ${name}`);
    assert.deepEqual(heard, tune.slice(0, heard.length), name);
  }
});

// Each session is a string of steps, and ends by pressing Play at the place where it has got to.
test("however the sound was held up, no beat is heard long after its time, and Play's first is heard", async () => {
  const sessions = ["", "drag", "drag drag", "nudge", "play call", "play hang", "drag play hang call"];
  for (const startupMs of [0, 50, 300]) {
    for (const session of sessions) {
      const { strokes, playedMs } = await site.inPage(async (session, startupMs) => {
        listener.startupMs = startupMs;
        const steps = {
          drag: () => listener.dragFinger(100),
          nudge: () => listener.dragFinger(25),
          play: () => listener.click("Play"),
          call: () => listener.suspendAudio(1_500),
          hang: () => listener.suspendAudio(Infinity),
        };

        for (const step of session.split(" ").filter(Boolean)) {
          await steps[step]();
          await listener.wait(2_000);
        }

        if (session.includes("play")) await listener.click("Pause");
        await listener.click("Gambang, 512 beats");
        await listener.wait(3_000);
        await listener.click("Play");
        const playedMs = performance.now();
        await listener.wait(1_000);
        await listener.click("Pause");
        await listener.wait(1_000);
        return { strokes: listener.strokes, playedMs };
      }, session, startupMs);

      // A beat is cued up to 150 ms ahead, and the two clocks may be 60 ms apart.
      const where = `after "${session}", with ${startupMs} ms to start`;
      for (const { askedMs, heardMs } of strokes) {
        assert(heardMs - askedMs <= startupMs + 210, `a beat waited ${heardMs - askedMs} ms ${where}`);
      }

      // The gambang's next beat is within 141 ms, and so it's cued at once.
      assert(strokes.some((it) => it.askedMs === playedMs), `the first beat was dropped ${where}`);
    }
  }
});
