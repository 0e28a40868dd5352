#!/usr/bin/env node
// Brings the cursor to a bookmark's name in every way that the page allows, and types there.
import assert from "node:assert/strict";
import { test } from "node:test";
import { drawsFrom } from "./support/draws.mjs";
import { click, press, tap, touchScreen, wait } from "./support/input.mjs";
import { site } from "./support/site.mjs";

// This is wide enough to have the zoom buttons, and so tall that a notice covers no control.
const tallScreen = touchScreen(1_280, 1_200, { mobile: false });

// This runs in the page. The wait keeps a press from being taken for the second of a pair.
async function aim(name) {
  await listener.wait(600);
  for (const motion of document.getAnimations()) motion.cancel();
  const control = await listener.control(name), spot = await listener.middleOf(name);
  if (!control.contains(document.elementFromPoint(spot.x, spot.y))) throw new Error(`${name} is covered.`);
  return spot;
}

const clickOn = async (page, name) => click(page, await page.run(aim, name));
const tapOn = async (page, name) => tap(page, await page.run(aim, name));

// These become the only bookmarks, by a change in another tab.
const keepOnly = (page, depths) => page.run(
  (all) => listener.store("bookmarks", { all }),
  depths.map((depth) => ({ depth, name: "Rain" })),
);

const field = "Name for depth 5.0";

// Each way starts and ends with the cursor in that name, and at first there's a notice.
const ways = [
  [],
  [[wait, 11_000]],
  ...[clickOn, tapOn].flatMap((hand) => [
    [[hand, "Undo"]],
    [[hand, "Dismiss"]],
    [[hand, "Remove depth 7.0"], [hand, field]],
    [[hand, "Remove depth 7.0"], [hand, "Undo"], [hand, field]],
    [[hand, "Zoom out"], [hand, "Zoom out"], [hand, field]],
    [[hand, "Motifs 1/7"], [hand, "Hide them all again"], [hand, "Cancel"], [hand, "Bookmarks 3"], [hand, field]],
  ]),
  ...["Enter", " ", "Escape", "Tab"].map((key) => [[press, ["F8", key]]]),
  [[press, ["F8", "7", "b"]]],
  [[press, ["F8", "Enter"]], [keepOnly, [4_000]]],
  [[clickOn, "Name for depth 7.0"], [keepOnly, [4_000]], [clickOn, field]],
  [[keepOnly, [0, 4_000]], [clickOn, "Remove depth 1.0"], [press, ["Tab", "Tab", "ArrowRight"]]],
];

const describe = (way) => JSON.stringify(way.map(([step, what]) => [step.name, what]));

// Calls `check` on a fresh page, once she has removed a bookmark and come to the name by this way.
function arrive(way, removed, check) {
  return site.withPage(tallScreen, async (page) => {
    await page.run(() => listener.store("hunt", { found: ["frog"] }));
    await keepOnly(page, [0, 4_000, 6_000, 7_000]);
    for (const name of ["Bookmarks 4", `Remove depth ${removed}`, field]) await clickOn(page, name);
    for (const [step, what] of way) await step(page, what);
    assert.equal(await page.run(() => document.activeElement.ariaLabel), field, describe(way));
    await check(page);
  });
}

// All that the page's own keys can change.
const look = (page) => page.run(() => [
  ...[...document.querySelectorAll(".play, [role=tab], .advice")].map((it) => it.textContent),
  document.querySelector("[aria-label=Depth]").value,
  document.querySelector(".hand").getAttribute("transform"),
]);

const shownAndSaved = (page) => page.run(() => [
  document.activeElement.value,
  JSON.parse(localStorage.bookmarks).all.find((it) => it.depth === 4_000).name,
]);

test("however the cursor came to a name, all that she types goes there and nowhere else", async () => {
  const below = drawsFrom(1), letters = "    pbc+=-12345678Rè";
  for (const way of ways) {
    await arrive(way, ["1.0", "8.0"][below(2)], async (page) => {
      const before = await look(page);
      let name = "Rain", cursor = name.length;

      // This is more than a name can hold.
      for (let i = 0; i < 50; i++) {
        const key = below(10) === 0 ? "ArrowLeft" : letters[below(letters.length)];
        if (key === "ArrowLeft") cursor = Math.max(cursor - 1, 0);
        else if (name.length < 40) name = name.slice(0, cursor) + key + name.slice(cursor++);

        await press(page, [key]);
        await wait(page, below(2) * below(600));
        const where = `after ${describe(way)}, and "${key}" as key ${i + 1}`;
        assert.deepEqual(await shownAndSaved(page), [name, name], `the name isn't "${name}" ${where}`);
        assert.deepEqual(await look(page), before, `something else has changed ${where}`);
      }

      assert.equal(name.length, 40, "the name was never full");
    });
  }
});

test("however the cursor came to a name, Space does nothing once another tab has removed it", async () => {
  for (const way of ways) {
    await arrive(way, "1.0", async (page) => {
      await press(page, " on");
      await keepOnly(page, [7_000]);
      const before = await look(page);
      await press(page, " ");
      await wait(page, 1_000);
      assert.deepEqual(await look(page), before, `Space did something after ${describe(way)}`);
    });
  }
});
