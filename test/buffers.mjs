#!/usr/bin/env node
// Listens to the built page on a sound card with a large buffer, whose clock moves in large steps.
import assert from "node:assert/strict";
import { readFileSync } from "node:fs";
import { after, test } from "node:test";
import { openSite } from "./support/chromium.mjs";
import { assertNear, noteOf, playThroughStalls, strokesOf } from "./support/strokes.mjs";

const prelude = readFileSync(new URL("support/listener.js", import.meta.url), "utf8");
const site = await openSite(process.env.SITE, prelude);
after(() => site.close());

// The strokes of a fresh page that plays for a while. `device` has settings for the listener.
function play(depth, ms, device = {}) {
  return site.inPage(async (depth, ms, device) => {
    Object.assign(listener, device);
    await listener.slide("Depth", depth);
    await listener.wait(3_000);
    await listener.click("Play");
    await listener.wait(ms);
    return listener.strokes;
  }, depth, ms, device);
}

// A ring's first beats are those of an ordinary buffer, and even from the one that's counted `from`.
async function assertEven({ depth, ms, bufferMs, ring, count, from, gapMs }) {
  const [tune, heard] = (await Promise.all([play(depth, ms), play(depth, ms, { bufferMs })]))
    .map((strokes) => strokesOf(strokes, ring).sort((a, b) => a.at - b.at).slice(0, count));

  assert.equal(heard.length, count, `with a buffer of ${bufferMs} ms`);
  assert.deepEqual(heard.map(noteOf), tune.map(noteOf), `with a buffer of ${bufferMs} ms`);
  for (let beat = from; beat <= count; beat++) {
    const gap = heard[beat - 1].heardMs - heard[beat - 2].heardMs;
    assertNear(gap, gapMs, 10, `with a buffer of ${bufferMs} ms, the gap before beat ${beat}`);
  }
}

test("with a large buffer, the gambang's beats sound once each, in order and in time", async () => {
  for (const bufferMs of [10, 96, 122, 141, 171, 200]) {
    await assertEven({ depth: 7_000, ms: 15_000, bufferMs, ring: 7, count: 100, from: 17, gapMs: 140.6 });
  }
});

test("with a large buffer, so do the slenthem's", async () => {
  await assertEven({ depth: 2_000, ms: 30_000, bufferMs: 171, ring: 2, count: 32, from: 5, gapMs: 875 });
});

test("with a large buffer, a stall leaves out the missed beats, and the music comes back", async () => {
  const { beats, tune, stalls: [{ toMs }] } =
    await playThroughStalls(site, 7_000, [[3_000, 3_000]], { bufferMs: 171 });

  for (let i = 1; i < beats.length; i++) {
    const gap = beats[i].heardMs - beats[i - 1].heardMs;
    assert(gap >= 70, `two beats are ${gap} ms apart`);
  }

  assert(tune.length - beats.length >= 20, `only ${tune.length - beats.length} beats were left out`);
  const back = beats.filter((it) => it.dueMs >= toMs + 1_000);
  assert.equal(back.length, tune.filter((it) => it.heardMs >= toMs + 1_000).length);
  for (const beat of back) assertNear(beat.heardMs, beat.dueMs, 60, "a beat after the stall");
});
