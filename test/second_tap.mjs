#!/usr/bin/env node
// Taps twice in one spot, on a page that's scrolled. A page test's finger follows its control.
import assert from "node:assert/strict";
import { readFileSync } from "node:fs";
import { after, test } from "node:test";
import { openSite } from "./support/chromium.mjs";

const prelude = readFileSync(new URL("support/listener.js", import.meta.url), "utf8");
const site = await openSite(process.env.SITE, prelude);
after(() => site.close());

const touchScreen = (width, height) => ({
  "Emulation.setDeviceMetricsOverride": { width, height, deviceScaleFactor: 1, mobile: true },
  "Emulation.setTouchEmulationEnabled": { enabled: true },
});

async function tap(page, spot) {
  await page.send("Input.dispatchTouchEvent", { type: "touchStart", touchPoints: [spot] });
  await page.send("Input.dispatchTouchEvent", { type: "touchEnd", touchPoints: [] });
  await page.run(() => listener.wait(200));
}

const textOf = (page, selector) => page.run(
  (selector) => [...document.querySelectorAll(selector)].map((it) => it.textContent).join(" | "),
  selector,
);

test("on a phone, two taps in one spot go on by two rows, however near the page's end", async () => {
  for (const [width, height] of [[390, 844], [320, 568]]) {
    for (const short of [0, 30, 60]) {
      for (const [name, beats] of [["Repeat", "33 to 48"], ["Later", "33 to 48"], ["Earlier", "481 to 496"]]) {
        await site.withPage(touchScreen(width, height), async (page) => {
          const spot = await page.run(async (name, short) => {
            await listener.click("Gambang, 512 beats");
            await listener.wait(3_000);
            await listener.click("Compose");
            scrollTo(0, document.documentElement.scrollHeight - innerHeight - short);
            return listener.middleOf(name);
          }, name, short);

          await tap(page, spot);
          await tap(page, spot);
          assert.deepEqual(
            [name, width, short, await textOf(page, ".beat, .play, #row-title")],
            [name, width, short, `Beat 1 of 512 | Play | Gambang, beats ${beats}`],
          );
        });
      }
    }
  }
});
