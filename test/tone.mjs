#!/usr/bin/env node
// Listens to the notes, the timing and the loudness of the built page. That's beyond the speaker's
// port, which is where the page tests stop. The notes and pitches here are written out by hand, and
// not taken from the program.
import assert from "node:assert/strict";
import { test } from "node:test";
import { site } from "./support/site.mjs";
import { assertNear, noteOf, slendroCents, strokesOf } from "./support/strokes.mjs";

const rate = 48_000;
const ringHertz = [66, 132, 264, 528, 264, 528, 1056, 528];

function peak(wave) { return wave.reduce((most, it) => Math.max(most, Math.abs(it)), 0); }

// How much of one frequency there is in a wave.
function strength(wave, hertz) {
  let across = 0, down = 0;
  wave.forEach((sample, i) => {
    across += sample * Math.cos(2 * Math.PI * hertz * i / rate);
    down += sample * Math.sin(2 * Math.PI * hertz * i / rate);
  });

  return Math.hypot(across, down);
}

test("in a whole cycle, each ring shares its parent's beats and steps onto its next note", async () => {
  const strokes = await site.inPage(async () => {
    await listener.click("Gambang, 512 beats");
    await listener.wait(3_000);
    await listener.click("Play");
    await listener.wait(72_000);
    return listener.strokes;
  });

  assert.deepEqual(strokesOf(strokes, 0).map(noteOf), [0, 3, 5, 2, 0]);
  assert.deepEqual(strokesOf(strokes, 1).map(noteOf), [0, 2, 3, 4, 5, 3, 2, 1, 0]);
  for (let ring = 1; ring < 8; ring++) {
    const above = strokesOf(strokes, ring - 1), below = strokesOf(strokes, ring);
    for (let beat = 0; beat < 2 ** (ring + 1); beat++) {
      const where = `ring ${ring}, at its parent's beat ${beat}`;
      assert.equal(below[2 * beat].at, above[beat].at, where);
      assert.equal(below[2 * beat].ratio, above[beat].ratio, where);
      assert.equal(Math.abs(noteOf(below[2 * beat + 1]) - noteOf(above[beat + 1])), 1, where);
    }
  }

  // The first beat is due as Play is pressed, and so it's a moment late.
  const beats = strokesOf(strokes, 7).map((it) => it.at);
  assertNear(beats[0], 0.02, 0.001, "the first beat");
  assertNear(beats[512], 72, 0.02, "the second great gong");
  for (let i = 2; i <= 512; i++) assertNear(beats[i] - beats[i - 1], 72 / 512, 0.001, `beat ${i}`);

  // The moth is the one motif that's sung here, and its notes fall on the gambang's.
  const shape = (list) => list.map(({ at, ratio }) => [at, ratio]);
  assert.deepEqual(shape(strokesOf(strokes, 8)), shape(strokesOf(strokes, 7).slice(497, 505)));
});

test("on a shared beat, every instrument comes out at the same moment and on the note", async () => {
  const onsets = [];
  for (const [ring, hertz] of ringHertz.entries()) {
    // This turns to the second gong, whose note is 3, and hears one of its eight strokes alone.
    const [left, right] = await site.inPage(async (ring) => {
      listener.isHeard = (number) => number === ring;
      await listener.click("Gambang, 512 beats");
      await listener.wait(3_000);
      for (let i = 0; i < 8; i++) {
        await listener.send(new KeyboardEvent("keydown", { key: "ArrowRight", bubbles: true }));
      }

      await listener.click("Play");
      await listener.wait(100);
      return listener.record();
    }, ring);

    const wave = left.map((sample, i) => sample + right[i]);
    assert(peak(wave) > 0.02, `ring ${ring} can't be heard`);
    onsets.push(wave.findIndex((sample) => Math.abs(sample) > peak(wave) / 1000) / rate);

    // No other step of the scale, within an octave either way, is nearly as strong.
    const strengthOf = (note) => {
      const cents = 1200 * Math.floor(note / 5) + slendroCents.at(note % 5);
      return strength(wave.slice(0, rate / 5), hertz * 2 ** (cents / 1200));
    };

    for (const other of [-2, -1, 0, 1, 2, 4, 5, 6, 7, 8]) {
      assert(strengthOf(3) > 1.2 * strengthOf(other), `ring ${ring} sounds like note ${other}`);
    }
  }

  assertNear(Math.max(...onsets), Math.min(...onsets), 0.001, "the last instrument's start");
});

test("a ring swells as the listener zooms toward it, and rings on until its next beat", async () => {
  const peaks = [];
  for (const depth of [2_200, 2_400]) {
    // This is the saron's first stroke alone. Its second is about half a second later.
    const [left] = await site.inPage(async (depth) => {
      listener.isHeard = (number) => number === 3;
      await listener.slide("Depth", depth);
      await listener.wait(3_000);
      await listener.click("Play");
      await listener.wait(100);
      return listener.record();
    }, depth);

    const ending = peak(left.slice(0.45 * rate, 0.5 * rate)) / peak(left);
    assert(ending > 0.25, `it has fallen to ${ending} of its peak`);
    peaks.push(peak(left));
  }

  assertNear(peaks[1] / peaks[0], 2, 0.01, "the swell");
});

test("the great gong with every ring doesn't clip, and the volume turns it down", async () => {
  const peaks = [];
  for (const volume of [100, 50, 0]) {
    const sides = await site.inPage(async (volume) => {
      listener.seconds = 3;
      await listener.slide("Volume", volume);
      await listener.click("Gambang, 512 beats");
      await listener.wait(3_000);
      await listener.click("Play");
      await listener.wait(3_000);
      return listener.record();
    }, volume);

    peaks.push(peak(sides.flat()));
  }

  assert(0.3 < peaks[0] && peaks[0] < 1, `the peak is ${peaks[0]}`);
  assertNear(peaks[1], peaks[0] / 4, 0.001, "the peak at half volume");
  assert.equal(peaks[2], 0);
});
