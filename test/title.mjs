#!/usr/bin/env node
// A page test can read the canvas, but not what lies over it.
import assert from "node:assert/strict";
import { test } from "node:test";
import { site } from "./support/site.mjs";

// Goes to each ring in turn. Returns the element's background there, and what a press on it reaches.
function lookAt(selector, rings) {
  return site.inPage(async (selector, rings) => {
    const seen = [];
    for (const ring of rings) {
      await listener.click(ring);
      await listener.wait(3_000);
      const element = document.querySelector(selector), box = element.getBoundingClientRect();
      for (const fade of element.getAnimations()) fade.finish();
      const pressed = document.elementFromPoint(box.x + 10, box.y + 10);
      seen.push([getComputedStyle(element).backgroundColor, pressed.localName]);
    }

    return seen;
  }, selector, rings);
}

const [clear, night] = [["rgba(0, 0, 0, 0)", "canvas"], ["rgb(15, 11, 20)", "canvas"]];

test("deep in, the title hides the arcs behind it, and a press still reaches the picture", async () => {
  assert.deepEqual(await lookAt("header", ["Slenthem, 16 beats", "Gambang, 512 beats"]), [clear, night]);
});

test("from the saron inward, the dial's text hides the arcs too, and lets a press through", async () => {
  const rings = ["Slenthem, 16 beats", "Saron, 32 beats", "Gambang, 512 beats"];
  assert.deepEqual(await lookAt(".dial p", rings), [clear, night, night]);
});
