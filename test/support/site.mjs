// Importing this opens the built site in Chromium, with listener.js in each page, until the script ends.
import { readFileSync } from "node:fs";
import { after } from "node:test";
import { openSite } from "./chromium.mjs";
import { drawsFrom } from "./draws.mjs";

// Code that runs in the page can't import anything, so `drawsFrom` is sent along with the listener.
const listener = readFileSync(new URL("listener.js", import.meta.url), "utf8");
export const site = await openSite(process.env.SITE, `window.drawsFrom = ${drawsFrom};\n${listener}`);
after(() => site.close());
