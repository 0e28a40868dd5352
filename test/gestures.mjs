#!/usr/bin/env node
// The gestures that a page test can't make, or can't hear the whole of.
import assert from "node:assert/strict";
import { test } from "node:test";
import { desktop, wait } from "./support/input.mjs";
import { site } from "./support/site.mjs";
import { assertNear, beatsOf, noteOf, strokesOf } from "./support/strokes.mjs";

// A page test's wheel can't hold Ctrl, so this is the one way of zooming that zoom.tests leaves out.
test("through a pinch on a trackpad, the slenthem's tune goes on in time", async () => {
  const { strokes, depths } = await site.inPage(async () => {
    const depths = [];
    await listener.click("Play");
    for (const deltaY of [-26.5, 26.5]) {
      await listener.wait(2_000);

      // Each of these is half a ring.
      const pinch = () => new WheelEvent("wheel", { deltaY, ctrlKey: true, bubbles: true });
      for (const event of [pinch(), pinch()]) await listener.send(event);
      depths.push(document.querySelector(".depth").textContent);
    }

    await listener.wait(2_000);
    return { strokes: listener.strokes, depths };
  });

  assert.deepEqual(depths, ["Depth 4.0", "Depth 3.0"]);
  const tune = strokesOf(strokes, 2);
  assert.deepEqual(tune.map(noteOf), [0, 1, 2, 4, 3, 3, 4]);

  // Its beat is 875 ms at the first depth, and 1,188 at the second.
  for (let i = 2; i < tune.length; i++) assertNear(tune[i].at - tune[i - 1].at, 1.03, 0.16, "a beat");
});

// A page test can only lift a pointer where it last moved to.
test("a press that's first seen to stray as it lifts is no tap", async () => {
  const hand = await site.inPage(async () => {
    await listener.wait(1_000);
    await listener.point("pointerdown", "touch", 0, -100);
    await listener.point("pointerup", "touch", -100, -100);
    await listener.wait(1_000);
    return document.querySelector(".hand").getAttribute("transform");
  });

  assert.equal(hand, "rotate(45.0)");
});

test("the mouse's right and middle buttons neither tap nor drag", async () => {
  for (const [button, buttons] of [["right", 2], ["middle", 4]]) {
    const seen = await site.withPage(desktop, async (page) => {
      await wait(page, 1_000);
      const { x, y } = await page.run(() => {
        const box = document.querySelector("canvas").getBoundingClientRect();
        return { x: box.width / 2, y: box.height / 2 };
      });

      // This is a click, and then a quarter turn.
      for (const [type, across, down] of [
        ["mousePressed", 0, -150], ["mouseReleased", 0, -150],
        ["mousePressed", 0, -150], ["mouseMoved", -150, 0], ["mouseReleased", -150, 0],
      ]) {
        const held = type === "mouseReleased" ? 0 : buttons;
        await page.send("Input.dispatchMouseEvent", { type, x: x + across, y: y + down, button, buttons: held });
        await wait(page, 500);
      }

      return page.run(() => [
        listener.strokes.length,
        document.querySelector(".play").textContent,
        document.querySelector(".hand").getAttribute("transform"),
      ]);
    });

    assert.deepEqual(seen, [0, "Play", "rotate(0.0)"], `with the ${button} button`);
  }
});

// No step passes two beads or comes quickly enough to skip one, so nothing at all should be missing.
test("however the ring is dragged forward, the tune is the same as if it had just played", async () => {
  for (const name of ["Kempul, 8 beats", "Slenthem, 16 beats", "Bonang, 64 beats", "Gambang, 512 beats"]) {
    const [plain, dragged] = await Promise.all([false, true].map((isDragged) => site.inPage(
      async (name, isDragged) => {
        const below = drawsFrom(1);
        await listener.click(name);
        await listener.wait(3_000);
        await listener.click("Play");
        if (!isDragged) await listener.wait(60_000);
        for (let i = 0; isDragged && i < 50; i++) {
          await listener.wait(below(400));
          const hand = below(2) ? "mouse" : "touch", isPaused = below(4) === 0;
          if (isPaused) await listener.click("Pause");
          let across = 0;
          await listener.point("pointerdown", hand, across, -150);
          for (let steps = hand === "mouse" ? 1 + below(3) : 1; steps > 0; steps--) {
            await listener.wait(70 + below(30));
            await listener.point("pointermove", hand, across -= 17 + below(19), -150);
          }

          await listener.wait(below(100));
          await listener.point("pointerup", hand, across, -150);
          if (isPaused) await listener.click("Play");
        }

        return listener.strokes;
      },
      name,
      isDragged,
    )));

    const [tune, heard] = [plain, dragged].map((strokes) => beatsOf(strokes).map((it) => it.chord));
    assert(heard.length > 16, `only ${heard.length} beats were heard in ${name}`);
    assert.deepEqual(heard, tune.slice(0, heard.length), name);
  }
});

test("beads that a finger plucks before sound is allowed don't sound when Play is pressed", async () => {
  const strokes = await site.inPage(async () => {
    listener.startupMs = 50;
    await listener.dragFinger(88);
    await listener.wait(5_000);
    await listener.click("Play");
    await listener.wait(500);
    return listener.strokes;
  });

  // The finger stopped just short of the second gong, which three rings strike on note 3.
  assert.deepEqual(strokes.filter((it) => it.heardMs > 6_000).map(noteOf), [3, 3, 3]);
});

test("a first drag that's too short to sound until it lifts is heard then", async () => {
  const strokes = await site.inPage(async () => {
    listener.startupMs = 50;
    await listener.dragFinger(25);
    await listener.wait(200);
    return listener.strokes;
  });

  assert.deepEqual(strokes.filter((it) => it.heardMs).map(noteOf), [1]);
});
