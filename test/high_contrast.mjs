#!/usr/bin/env node
// Takes pictures of the row in high-contrast themes, which drop a page's own colors and shadows.
import assert from "node:assert/strict";
import { test } from "node:test";
import { screen } from "./support/input.mjs";
import { site } from "./support/site.mjs";

// Calls `steps` with a page that has Compose open, and beat 2 changed.
function withRow(theme, steps) {
  const features = [{ name: "forced-colors", value: "active" }, { name: "prefers-color-scheme", value: theme }];
  return site.withPage({
    ...screen(1_280, 800, { deviceScaleFactor: 2 }),
    "Emulation.setEmulatedMedia": { features: theme === "ordinary" ? [] : features },
  }, async (page) => {
    await page.run(async () => {
      await listener.click("Compose");
      await listener.click("Beat 2, middle 1");
    });

    await steps(page);
  });
}

// Two presses of the right arrow are one of the slenthem's beats.
const turn = (page, beats) => page.run(async (beats) => {
  for (let i = 0; i < 2 * beats; i++) {
    await listener.send(new KeyboardEvent("keydown", { key: "ArrowRight", bubbles: true }));
  }
}, beats);

// How each of a note's marks is taken off it.
const erasers = {
  changed: (note) => note.classList.remove("changed"),
  needle: (note) => note.setAttribute("aria-current", "false"),
  pitch: (note) => note.querySelector(".bead").firstChild.remove(),
  dots: (note) => note.querySelector(".dots").remove(),
  lock: (note) => note.querySelector("svg").style.opacity = 0,
  number: (note) => {
    note.querySelector("small").style.visibility = "hidden";
    note.querySelector("svg")?.style.setProperty("visibility", "visible");
  },
};

// This runs in the page. It counts the pixels whose contrast, between two pictures, is 3 to 1 or more.
async function countContrasts(pictures) {
  const linear = (byte) => byte <= 10 ? byte / 3_295 : ((byte / 255 + 0.055) / 1.055) ** 2.4;
  const [first, second] = await Promise.all(pictures.map(async (base64) => {
    const bitmap = await createImageBitmap(new Blob([Uint8Array.from(atob(base64), (it) => it.charCodeAt(0))]));
    const pen = new OffscreenCanvas(bitmap.width, bitmap.height).getContext("2d");
    pen.drawImage(bitmap, 0, 0);
    const { data } = pen.getImageData(0, 0, bitmap.width, bitmap.height);
    return Array.from({ length: data.length / 4 }, (_, i) =>
      0.05 + 0.2126 * linear(data[4 * i]) + 0.7152 * linear(data[4 * i + 1]) + 0.0722 * linear(data[4 * i + 2]));
  }));

  return first.filter((it, i) => Math.max(it / second[i], second[i] / it) >= 3).length;
}

// A mark can be seen if a copy of its note looks clearly different once that mark is taken off.
async function canSee(page, beat, mark) {
  const clip = await page.run((beat) => {
    window.real = document.querySelectorAll(".note")[beat - 1];
    real.replaceWith(window.copy = real.cloneNode(true));
    const { x, y, width, height } = copy.getBoundingClientRect();
    return { x, y, width, height, scale: 1 };
  }, beat);

  const picture = async () => {
    await page.run(() => document.getAnimations().forEach((it) => it.finish()));
    return (await page.send("Page.captureScreenshot", { clip })).data;
  };

  const marked = await picture();
  await page.run(`() => { (${erasers[mark]})(copy); }`);
  const plain = await picture();
  await page.run(() => copy.replaceWith(real));
  return await page.run(countContrasts, [marked, plain]) >= 20;
}

test("in a high-contrast theme, a changed note is marked until Undo, and a lock shows at the needle", async () => {
  for (const theme of ["light", "dark"]) {
    await withRow(theme, async (page) => {
      assert(await canSee(page, 2, "changed"), `beat 2 has no mark in the ${theme} theme`);
      assert(!await canSee(page, 3, "changed"), `beat 3 has a mark in the ${theme} theme`);
      await turn(page, 1);
      assert(await canSee(page, 2, "changed"), `the needle hides the mark in the ${theme} theme`);
      await turn(page, 2);
      assert(await canSee(page, 4, "lock"), `the needle hides the lock in the ${theme} theme`);
      assert(await canSee(page, 4, "number"), `the needle hides the number in the ${theme} theme`);
      await page.run(() => listener.click("Undo"));
      assert(!await canSee(page, 2, "changed"), `the mark outlasts Undo in the ${theme} theme`);
    });
  }
});

// These are a changed gong, a changed ornament, a plain one, a locked one and a low one.
const notes = new Map([[1, ["changed"]], [2, ["changed"]], [3, []], [4, ["lock"]], [16, ["dots"]]]);

test("in every theme, each of a note's marks can be seen, whichever others it has", async () => {
  const unseen = [];
  for (const theme of ["ordinary", "light", "dark"]) {
    await withRow(theme, async (page) => {
      await page.run(() => listener.click("Raise the gong on beat 1"));
      let needle = 1;
      for (const [beat, marks] of notes) {
        // The needle stands on the note, and then on the next.
        for (const [place, more] of [[beat, ["needle"]], [beat + 1, []]]) {
          await turn(page, place - needle);
          needle = place;
          for (const mark of ["pitch", "number", ...marks, ...more]) {
            if (!await canSee(page, beat, mark)) unseen.push(`${theme}: beat ${beat}'s ${mark}, needle at ${place}`);
          }
        }
      }
    });
  }

  assert.deepEqual(unseen, []);
});
