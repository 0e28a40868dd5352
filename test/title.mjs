#!/usr/bin/env node
// A page test can read the canvas, but not what lies over it.
import assert from "node:assert/strict";
import { readFileSync } from "node:fs";
import { after, test } from "node:test";
import { openSite } from "./support/chromium.mjs";

const prelude = readFileSync(new URL("support/listener.js", import.meta.url), "utf8");
const site = await openSite(process.env.SITE, prelude);
after(() => site.close());

test("deep in, the title hides the arcs behind it, and a press still reaches the picture", async () => {
  const seen = await site.inPage(async () => {
    const seen = [];
    for (const name of ["Slenthem, 16 beats", "Gambang, 512 beats"]) {
      await listener.click(name);
      await listener.wait(3_000);
      const title = document.querySelector("header"), box = title.getBoundingClientRect();
      for (const fade of title.getAnimations()) fade.finish();
      const pressed = document.elementFromPoint(box.x + 10, box.y + 10);
      seen.push([getComputedStyle(title).backgroundColor, pressed.localName]);
    }

    return seen;
  });

  assert.deepEqual(seen, [["rgba(0, 0, 0, 0)", "canvas"], ["rgb(15, 11, 20)", "canvas"]]);
});

test("from the saron inward, the dial's text hides the arcs too, and lets a press through", async () => {
  const seen = await site.inPage(async () => {
    const seen = [];
    for (const name of ["Slenthem, 16 beats", "Saron, 32 beats", "Gambang, 512 beats"]) {
      await listener.click(name);
      await listener.wait(3_000);
      const text = document.querySelector(".dial p"), box = text.getBoundingClientRect();
      for (const fade of text.getAnimations()) fade.finish();
      const pressed = document.elementFromPoint(box.x + 10, box.y + 10);
      seen.push([getComputedStyle(text).backgroundColor, pressed.localName]);
    }

    return seen;
  });

  const [clear, night] = [["rgba(0, 0, 0, 0)", "canvas"], ["rgb(15, 11, 20)", "canvas"]];
  assert.deepEqual(seen, [clear, night, night]);
});
