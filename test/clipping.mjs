#!/usr/bin/env node
// Renders the most extreme pieces that can be composed, at full volume.
import assert from "node:assert/strict";
import { test } from "node:test";
import { site } from "./support/site.mjs";

// Each motif is given by the tick that it leads away from, and the ticks between its notes.
const motifs = [[128, 16], [320, 8], [64, 8], [416, 4], [32, 4], [256, 2], [496, 1]];
const locked = motifs.flatMap(([start, gap]) => [1, 2, 3, 4, 5, 6, 7].map((i) => start + i * gap));
const ornaments = [...Array(512).keys()].filter((tick) => tick % 128 && !locked.includes(tick));

// The first two have the lowest note and the highest. Each row ends with its great gong's pitch.
test("no gong clips, with every ornament flipped or with the notes at their furthest", async () => {
  for (const [gong, flipped, depth, tuning, ratio] of [
    [0, [16, 4, 1], 7_000, "Sléndro", "1.00"],
    [5, [64, 32, 8, 2], 7_000, "Pélog", "2.00"],
    [1, ornaments, 4_000, "Pélog", "1.27"],
    [2, ornaments, 7_000, "Sléndro", "1.32"],
    [3, ornaments, 5_500, "Pélog", "1.49"],
    [4, [], 4_000, "Sléndro", "1.74"],
  ]) {
    const [first, peak] = await site.inPage(async (piece, depth, tuning) => {
      listener.seconds = 4;
      await listener.store("piece", piece);
      await listener.click(tuning);
      await listener.slide("Volume", 100);
      await listener.slide("Depth", depth);
      await listener.wait(3_000);

      // The moth and the last notes of the cycle are still ringing at the great gong.
      await listener.send(new KeyboardEvent("keydown", { key: "ArrowLeft", bubbles: true }));
      await listener.click("Play");
      await listener.wait(4_000);
      const beats = [...Map.groupBy(listener.strokes, (it) => it.at).values()];
      return [beats.sort((a, b) => b.length - a.length)[0][0], await listener.recordPeak()];
    }, { gongs: Array(4).fill(gong), flipped }, depth, tuning);

    assert.equal(first.ratio.toFixed(2), ratio);
    assert(0.3 < peak && peak < 0.9, `the peak is ${peak}, with the gongs on note ${gong}`);
  }
});

test("a gong that's raised and lowered again and again sounds each time, and doesn't clip", async () => {
  const [strokes, peak] = await site.inPage(async () => {
    listener.seconds = 4;
    listener.startupMs = 50;
    await listener.slide("Volume", 100);
    await listener.click("Gong, 4 beats");
    await listener.wait(3_000);
    await listener.click("Compose");
    for (let i = 0; i < 60; i++) {
      await listener.click(`${i % 2 ? "Lower" : "Raise"} the gong on beat 1`);
      await listener.wait(60);
    }

    return [listener.strokes, await listener.recordPeak()];
  });

  assert.equal(strokes.filter((it) => it.heardMs - it.askedMs <= 70).length, 60);
  assert(0.3 < peak && peak < 0.9, `the peak is ${peak}`);
});
