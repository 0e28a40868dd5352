#!/usr/bin/env node
// Leaves out the mouse's release, as a context menu or another window may. A page test's mouse
// always reports it.
import assert from "node:assert/strict";
import { test } from "node:test";
import { drawsFrom } from "./support/draws.mjs";
import { desktop, wait } from "./support/input.mjs";
import { site } from "./support/site.mjs";
import { assertNear, noteOf, strokesOf } from "./support/strokes.mjs";

// Calls `steps` with a mouse, whose places are offsets from the middle of the picture. Returns what
// was heard, and the page's button and hand at the end.
function withMouse(isPlaying, steps) {
  return site.withPage(desktop, async (page) => {
    const box = await page.run(async (isPlaying) => {
      await listener.wait(1_000);
      if (isPlaying) await listener.click("Play");
      return document.querySelector("canvas").getBoundingClientRect().toJSON();
    }, isPlaying);

    const send = (type, across, down, button, buttons) => page.send("Input.dispatchMouseEvent", {
      type, x: box.width / 2 + across, y: box.height / 2 + down, button, buttons,
    });

    const read = () => page.run(() => ({
      strokes: listener.strokes.map(({ instrument, ratio, heardMs }) => ({ instrument, ratio, heardMs })),
      button: document.querySelector(".play").textContent,
      hand: document.querySelector(".hand").getAttribute("transform"),
    }));

    await steps({
      press: (across, down) => send("mousePressed", across, down, "left", 1),
      drag: (across, down) => send("mouseMoved", across, down, "left", 1),
      release: (across, down) => send("mouseReleased", across, down, "left", 0),
      hover: (across, down) => send("mouseMoved", across, down, "none", 0),
      dragRight: (across, down) => send("mouseMoved", across, down, "right", 2),
      finger: (type, across) => page.run((type, across) => listener.point(type, "touch", across, -150), type, across),
      blur: () => page.run(() => { dispatchEvent(new FocusEvent("blur")); }),
      wait: (ms) => wait(page, ms),
      read,
    });

    return read();
  });
}

const degreesOf = (hand) => parseFloat(hand.slice("rotate(".length));

test("after a press with no release, the mouse plucks nothing and the music keeps its time", async () => {
  const { strokes } = await withMouse(true, async (mouse) => {
    await mouse.wait(1_000);
    await mouse.press(0, -150);
    await mouse.hover(-200, -150);
    await mouse.wait(4_000);
  });

  const tune = strokesOf(strokes, 2);
  assert.deepEqual(tune.map(noteOf), [0, 1, 2, 4, 3, 3]);
  for (let i = 2; i < tune.length; i++) assertNear(tune[i].heardMs - tune[i - 1].heardMs, 875, 1, "a gap");
});

test("on a paused page that press is no tap, and the next click is", async () => {
  const { button } = await withMouse(false, async (mouse) => {
    await mouse.press(0, -150);
    await mouse.hover(-200, -150);
    await mouse.wait(1_000);
    assert.deepEqual(await mouse.read(), { strokes: [], button: "Play", hand: "rotate(0.0)" });
    await mouse.press(-200, -150);
    await mouse.release(-200, -150);
  });

  assert.equal(button, "Pause");
});

test("a drag with no release keeps its turn, and the music goes on from there", async () => {
  const { hand } = await withMouse(true, async (mouse) => {
    await mouse.press(0, -150);
    await mouse.drag(-150, 0);
    await mouse.wait(500);
    await mouse.hover(0, 150);
    await mouse.hover(150, 0);
    await mouse.wait(3_520);
  });

  // That's a quarter of the cycle by hand, and a quarter by playing.
  assertNear(degreesOf(hand), 180, 1, "the hand");
});

test("when the window loses the focus, a drag keeps its turn and is over", async () => {
  for (const [isPlaying, label, degrees] of [[true, "Pause", 180], [false, "Play", 90]]) {
    const { button, hand } = await withMouse(isPlaying, async (mouse) => {
      await mouse.press(0, -150);
      await mouse.drag(-150, 0);
      await mouse.wait(500);
      assert.equal((await mouse.read()).hand, "rotate(90.0)", "the music didn't wait");
      await mouse.blur();
      await mouse.drag(0, 150);
      await mouse.wait(3_520);
      await mouse.release(0, 150);
    });

    assert.equal(button, label);
    assertNear(degreesOf(hand), degrees, isPlaying ? 1 : 0, "the hand");
  }
});

// The model is a page that does get the release. A press that never became a drag is left out of
// it, since that isn't a tap.
test("however a press goes, once its button is up the page is as if it had been told", async () => {
  for (let seed = 1; seed <= 12; seed++) {
    const [told, untold] = await Promise.all([true, false].map((isTold) => withMouse(seed % 3 > 0, async (mouse) => {
      const below = drawsFrom(seed * 7_919);
      for (let press = 0; press < 4; press++) {
        let across = below(400) - 200;
        const drags = below(3);
        await mouse.wait(below(1_000));
        if (drags > 0 || !isTold) await mouse.press(across, -150);
        for (let i = 0; i < drags; i++) {
          await mouse.drag(across += (20 + below(80)) * (below(3) ? -1 : 1), -150);
          await mouse.wait(below(200));
        }

        if (drags > 0 && isTold) await mouse.release(across, -150);

        // It's next seen close by, across the picture or over the panel, perhaps with another button down.
        const move = below(4) ? mouse.hover : mouse.dragRight;
        await move([across + 1, -across, 600][below(3)], -149);
        await mouse.wait(below(500));
        await move(across, 150);
      }

      await mouse.wait(1_000);
    })));

    assert.deepEqual(untold, told, `with seed ${seed}`);
  }
});

test("a mouse that moves by doesn't end a finger's drag", async () => {
  const { hand } = await withMouse(false, async (mouse) => {
    await mouse.finger("pointerdown", 0);
    await mouse.finger("pointermove", -40);
    await mouse.hover(100, 100);
    await mouse.finger("pointermove", -150);
    await mouse.finger("pointerup", -150);
  });

  assert.equal(hand, "rotate(45.0)");
});
