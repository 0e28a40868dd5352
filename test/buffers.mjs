#!/usr/bin/env node
// Listens to the built page on a sound card with a large buffer, whose clock moves in large steps.
import assert from "node:assert/strict";
import { test } from "node:test";
import { drawsFrom } from "./support/draws.mjs";
import { site } from "./support/site.mjs";
import { assertBackInASecond, assertHoleNotHeap, limits, playThroughStalls } from "./support/stalls.mjs";
import { assertNear, beatsOf, noteOf, strokesOf } from "./support/strokes.mjs";

// The strokes of a fresh page that plays for a while. `device` has settings for the listener.
function play(depth, ms, device = {}) {
  return site.inPage(async (depth, ms, device) => {
    Object.assign(listener, device);
    await listener.slide("Depth", depth);
    await listener.wait(3_000);
    await listener.click("Play");
    await listener.wait(ms);
    return listener.strokes;
  }, depth, ms, device);
}

// A ring's first beats are those of an ordinary buffer, and even from the one that's counted `from`.
async function assertEven({ depth, ms, bufferMs, ring, count, from, gapMs }) {
  const [tune, heard] = (await Promise.all([play(depth, ms), play(depth, ms, { bufferMs })]))
    .map((strokes) => strokesOf(strokes, ring).sort((a, b) => a.at - b.at).slice(0, count));

  assert.equal(heard.length, count, `with a buffer of ${bufferMs} ms`);
  assert.deepEqual(heard.map(noteOf), tune.map(noteOf), `with a buffer of ${bufferMs} ms`);
  for (let beat = from; beat <= count; beat++) {
    const gap = heard[beat - 1].heardMs - heard[beat - 2].heardMs;
    assertNear(gap, gapMs, 10, `with a buffer of ${bufferMs} ms, the gap before beat ${beat}`);
  }
}

test("with a large buffer, the gambang's beats sound once each, in order and in time", async () => {
  for (const bufferMs of [10, 96, 122, 141, 171, 200]) {
    await assertEven({ depth: 7_000, ms: 15_000, bufferMs, ring: 7, count: 100, from: 17, gapMs: 140.6 });
  }
});

test("with a large buffer, so do the slenthem's", async () => {
  await assertEven({ depth: 2_000, ms: 30_000, bufferMs: 171, ring: 2, count: 32, from: 5, gapMs: 875 });
});

test("a sound card with a large buffer that takes a moment to start loses no beat", async () => {
  const chords = async (device) => beatsOf(await play(7_000, 2_000, device)).map((it) => it.chord);
  const tune = await chords({});
  for (const [bufferMs, startupMs] of [[82, 75], [171, 50], [200, 120]]) {
    assert.deepEqual(await chords({ bufferMs, startupMs }), tune, `with a buffer of ${bufferMs} ms`);
  }
});

test("with a large buffer, a stall leaves out the missed beats, and the music comes back", async () => {
  const run = await playThroughStalls(7_000, [[3_000, 3_000]], { bufferMs: 171 });
  assertBackInASecond(run, { withinMs: 60 });
  const leftOut = run.tune.length - run.beats.length;
  assert(leftOut >= 20, `only ${leftOut} beats were left out`);
});

// Each row is a depth and its usual gap. Just past a ring, the next one's beats are at their quickest.
const rows = [[0, 2_250], [1_000, 1_375], [2_000, 875], [4_500, 242.2], [6_100, 101.9], [7_000, 140.6]];

// Chromium's own clock has a head start, and takes a few milliseconds over each step.
function drawDevice(below) {
  return {
    bufferMs: 200 - below(4) * below(6_600) / 100,
    fillMs: below(2) * below(15),
    headStartMs: below(2) * (200 + below(200)),
    busyMs: below(2) * below(50),
  };
}

test("with any buffer up to 200 ms, at any depth, every beat sounds once, in order and in time", async () => {
  const below = drawsFrom(1);
  for (const [depth, usualMs] of rows) {
    const tune = beatsOf(await play(depth, 10_000)).filter((it) => it.at < 9.5).map((it) => it.chord);
    for (let i = 0; i < 8; i++) {
      const device = drawDevice(below), where = `at depth ${depth}, on ${JSON.stringify(device)}`;
      const beats = beatsOf(await play(depth, 10_000, device)).slice(0, tune.length);
      assert.deepEqual(beats.map((it) => it.chord), tune, `a beat is lost or out of turn ${where}`);
      for (const [number, { at }] of beats.entries()) {
        if ((number - 1) * usualMs < 2_000) continue;
        assertNear(1000 * (at - beats[number - 1].at), usualMs, 10, `${where}, gap ${number}`);
      }
    }
  }
});

test("with any buffer up to 200 ms, a stall of any length leaves a hole and not a heap", async () => {
  const below = drawsFrom(2);
  for (const [depth, usualMs] of [...rows, ...rows]) {
    // A head start would hold more beats between the clock and the ear.
    const device = { ...drawDevice(below), headStartMs: 0 };

    // The first stall may start with the music.
    const steps = Array.from({ length: 12 }, (_, i) => [
      i === 0 && below(2) ? 0 : 2_000 + below(Math.floor(2 * usualMs)),
      1 + below([3_000, 100, 300, 1_500][i % 4]),
    ]);

    assertHoleNotHeap(await playThroughStalls(depth, steps, device), usualMs, limits.large);
  }
});
