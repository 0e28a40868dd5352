// Screens to open a page on, and keys, clicks and taps that go through Chromium's own input. Unlike
// the listener's, these move the focus, and land on whatever is at their spot.

export const screen = (width, height, more = {}) => ({
  "Emulation.setDeviceMetricsOverride": { width, height, deviceScaleFactor: 1, mobile: false, ...more },
});

export const touchScreen = (width, height, more = {}) => ({
  ...screen(width, height, { mobile: true, ...more }),
  "Emulation.setTouchEmulationEnabled": { enabled: true },
});

// This is wide enough to have the zoom buttons.
export const desktop = screen(1_280, 720);

export const wait = (page, ms) => page.run((ms) => listener.wait(ms), ms);

// Chromium only acts on these keys if it's given their codes. For the others, the text is enough.
const keyCodes = { Tab: 9, Enter: 13, Escape: 27, " ": 32, ArrowLeft: 37, ArrowRight: 39, F8: 119 };

// `keys` is a list of their names, or a string of letters.
export async function press(page, keys) {
  for (const key of keys) {
    const text = key === "Enter" ? "\r" : key.length === 1 ? key : "", windowsVirtualKeyCode = keyCodes[key];
    await page.send("Input.dispatchKeyEvent", { type: "keyDown", key, text, windowsVirtualKeyCode });
    await page.send("Input.dispatchKeyEvent", { type: "keyUp", key, windowsVirtualKeyCode });
  }
}

// A click or a tap is timed by the page's stopped clock, so that two are as quick on a slow machine.
const timeOn = (page) => page.run(() => (performance.timeOrigin + performance.now()) / 1_000);

export async function click(page, spot) {
  const timestamp = await timeOn(page);
  for (const type of ["mousePressed", "mouseReleased"]) {
    await page.send("Input.dispatchMouseEvent", { type, ...spot, timestamp, button: "left", clickCount: 1 });
  }
}

export async function tap(page, spot) {
  const timestamp = await timeOn(page);
  await page.send("Input.dispatchTouchEvent", { type: "touchStart", touchPoints: [spot], timestamp });
  await page.send("Input.dispatchTouchEvent", { type: "touchEnd", touchPoints: [], timestamp });
}
