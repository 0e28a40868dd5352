#!/usr/bin/env node
// Takes away whichever control has the focus, in every way that the page can, and presses Space.
import assert from "node:assert/strict";
import { test } from "node:test";
import { desktop, press, wait } from "./support/input.mjs";
import { site } from "./support/site.mjs";

async function pressAndWait(page, key) {
  await press(page, [key]);
  await wait(page, 50);
}

// Each scene has the keys and buttons that lead to it, its controls, and the ways in which they may
// go. A way is a key, or "elsewhere" for a change that's made in another tab.
const scenes = [
  [["7"], "[aria-label='Zoom in']", [" ", "Enter", "8"]],
  [["2"], "[aria-label='Zoom out']", [" ", "1"]],
  [[], ".sheet .ghost", ["elsewhere"]],
  [["Hide them all again"], "dialog button", [" "]],
  [["b", "8", "b", "Bookmarks 2"], ".sheet .ghost", [" ", "Enter"]],
  [["b", "Bookmarks 1"], ".sheet button", ["b"]],
  [["b", "b"], ".toasts button", [" ", "Enter"]],
  [["8", "Compose"], "h2 + .buttons .ghost", ["1"]],
  [["Compose", "Raise the gong on beat 1"], "#history button", [" "]],
  [["Compose", "Raise the gong on beat 1"], "#history > :last-child", ["elsewhere"]],
  [["Compose", "Raise the gong on beat 1"], "[aria-label='Lower the gong on beat 1']", [" ", "elsewhere"]],
  [["Compose"], "li:nth-child(13) button", ["1"]],
];

async function upset(page, way) {
  if (way !== "elsewhere") return pressAndWait(page, way);
  await page.run(async () => {
    await listener.store("piece", { gongs: [0, 3, 5, 2], flipped: [] });
    await listener.store("hunt", { found: [] });
  });
}

// This runs in the page. Play has the focus first, in case it's handed back there.
function focusOn(selector, number) {
  const controls = [...document.querySelectorAll(selector)].filter((it) => !it.disabled);
  document.querySelector(".play").focus();
  (window.chosen = controls[number]).focus();
  addEventListener("keydown", (event) => window.mayScroll = !event.defaultPrevented);
  return { name: chosen.ariaLabel ?? chosen.textContent, count: controls.length };
}

const look = (page) => page.run(async () => {
  await listener.wait(1_500);
  return `${listener.strokes.length} strokes, and ${document.body.innerHTML}`;
});

// Tries one of a scene's controls, and returns how many it has.
function tryControl(steps, selector, number, way) {
  return site.withPage(desktop, async (page) => {
    await page.run(() => listener.store("hunt", { found: ["frog"] }));
    for (const step of steps) {
      await (step.length === 1 ? pressAndWait(page, step) : page.run((it) => listener.click(it), step));
      await wait(page, 1_500);
    }

    const { name, count } = await page.run(focusOn, selector, number);
    const where = `after "${way}" on ${name}`;
    await upset(page, way);
    await wait(page, 4_000);
    assert(await page.run(() => !chosen.isConnected || chosen.disabled), `it's still there ${where}`);
    const before = await look(page);
    await pressAndWait(page, " ");
    assert(await look(page) === before, `Space did something ${where}`);
    assert(!await page.run(() => mayScroll), `Space may scroll the page ${where}`);
    await pressAndWait(page, "p");
    assert.equal(await page.run(() => document.querySelector(".play").textContent), "Pause", where);
    return count;
  });
}

test("when the control that has the focus is disabled or removed, Space does nothing, and P plays", async () => {
  for (const [steps, selector, ways] of scenes) {
    for (const way of ways) {
      for (let number = 0, count = 1; number < count; number++) {
        count = await tryControl(steps, selector, number, way);
      }
    }
  }
});
