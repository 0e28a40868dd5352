#!/usr/bin/env node
// Taps twice in one spot, on a page that's scrolled. A page test's finger follows its control.
import assert from "node:assert/strict";
import { test } from "node:test";
import { drawsFrom } from "./support/draws.mjs";
import { tap, touchScreen, wait } from "./support/input.mjs";
import { site } from "./support/site.mjs";

// The next tap comes 200 ms later, as the second of a quick pair would.
async function tapAndWait(page, spot) {
  await tap(page, spot);
  await wait(page, 200);
}

const textOf = (page, selector) => page.run(
  (selector) => [...document.querySelectorAll(selector)].map((it) => it.textContent).join(" | "),
  selector,
);

test("on a phone, two taps in one spot go on by two rows, however near the page's end", async () => {
  for (const [width, height] of [[390, 844], [320, 568]]) {
    for (const short of [0, 30, 60]) {
      for (const [name, beats] of [["Repeat", "33 to 48"], ["Later", "33 to 48"], ["Earlier", "481 to 496"]]) {
        await site.withPage(touchScreen(width, height), async (page) => {
          const spot = await page.run(async (name, short) => {
            await listener.click("Gambang, 512 beats");
            await listener.wait(3_000);
            await listener.click("Compose");
            scrollTo(0, document.documentElement.scrollHeight - innerHeight - short);
            return listener.middleOf(name);
          }, name, short);

          await tapAndWait(page, spot);
          await tapAndWait(page, spot);
          assert.deepEqual(
            [name, width, short, await textOf(page, ".beat, .play, #row-title")],
            [name, width, short, `Beat 1 of 512 | Play | Gambang, beats ${beats}`],
          );
        });
      }
    }
  }
});

// In the last of these it's the panel that scrolls, and not the page.
const screens = [[320, 568], [390, 844], [667, 375], [800, 1_000], [1_280, 560]];

test("from any row to the next, on any screen and in large text, the row's buttons stay put", async () => {
  for (const [width, height] of screens) {
    for (const fontSize of ["100%", "150%"]) {
      const moves = await site.withPage(touchScreen(width, height), (page) => page.run(async (fontSize) => {
        const names = ["Earlier", "Later", "Repeat"], moves = [];
        const places = async () => JSON.stringify(await Promise.all(names.map(listener.middleOf)));
        document.documentElement.style.fontSize = fontSize;
        await listener.click("Compose");
        for (let ring = 3; ring < 8; ring++) {
          await listener.slide("Depth", 1_000 * ring);
          await listener.wait(2_000);
          for (const name of names.flatMap((it) => Array(2 ** (ring - 2)).fill(it))) {
            // A gong or a locked note replies, and the reply goes with its row.
            document.querySelector(".arrow + .note, .locked")?.click();
            await places();
            for (const box of document.querySelectorAll("html, .sheet")) box.scrollTop = box.scrollHeight;
            const title = document.querySelector("#row-title").textContent, before = await places();
            await listener.click(name);
            if (await places() !== before) moves.push(`${name} from ${title}`);
          }
        }

        return moves;
      }, fontSize));

      assert.deepEqual(moves, [], `on ${width} by ${height}, with text at ${fontSize}`);
    }
  }
});

// This runs in the page. It scrolls one of the controls to some height, and says where it is.
async function aim(groupDraw, controlDraw, heightDraw) {
  if (!document.querySelector(".caught")) await listener.store("hunt", { found: ["frog", "moth"] });
  const nameOf = (it) => it.ariaLabel ?? it.textContent.trim();
  const isQuiet = (it) => it.checkVisibility() && !/^(Play|Visit|Hear)/.test(nameOf(it));
  const selectors = document.querySelector("dialog[open]")
    ? ["dialog button"]
    : ["[role=tab]", ".sheet button", ".transport button", ".bookmark", ".toasts button"];

  const groups = selectors
    .map((it) => [...document.querySelectorAll(it)].filter(isQuiet))
    .filter((it) => it.length > 0);

  const group = groups[groupDraw % groups.length], control = group[controlDraw % group.length];
  control.scrollIntoView({ block: "nearest" });
  scrollBy(0, control.getBoundingClientRect().y - heightDraw % (innerHeight - 50));
  for (const motion of document.getAnimations()) motion.cancel();
  const box = control.getBoundingClientRect();
  const spot = { x: box.x + box.width / 2, y: box.y + box.height / 2 };
  return control.contains(document.elementFromPoint(spot.x, spot.y)) && { name: nameOf(control), spot };
}

test("a second tap on any quiet control, whatever takes its place, leaves the page paused at its place", async () => {
  const below = drawsFrom(1), tapped = new Set();
  for (const [width, height] of screens) {
    await site.withPage(touchScreen(width, height), async (page) => {
      for (let i = 0; i < 50; i++) {
        const { name, spot } = await page.run(aim, below(1_000), below(1_000), below(10_000));
        if (!spot) continue;
        tapped.add(name);
        await tapAndWait(page, spot);
        await tapAndWait(page, { x: spot.x + below(9) - 4, y: spot.y + below(9) - 4 });
        const state = await page.run(async () => {
          await listener.wait(600);
          const hand = document.querySelector(".hand").getAttribute("transform");
          return [document.querySelector(".play").textContent, hand];
        });

        assert.deepEqual(state, ["Play", "rotate(0.0)"], `two taps on ${name}, on ${width} by ${height}`);
      }
    });
  }

  for (const name of ["Compose", "Undo", "Cancel", "Hide them"]) assert(tapped.has(name), `${name} wasn't tried`);
});

test("a tap where the dialog's button was does start the music, a second later", async () => {
  await site.withPage(touchScreen(390, 844), async (page) => {
    const spot = await page.run(async () => {
      await listener.store("hunt", { found: ["frog", "moth"] });
      await listener.click("Hide them all again");
      await listener.wait(1_000);
      return listener.middleOf("Cancel");
    });

    for (const [waitMs, button] of [[0, "Play"], [0, "Play"], [600, "Pause"]]) {
      await wait(page, waitMs);
      await tapAndWait(page, spot);
      assert.equal(await textOf(page, ".play"), button);
    }
  });
});
