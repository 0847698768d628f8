#!/usr/bin/env node
// The countdown is pink for its last fifteen seconds, while it's running.
import assert from "node:assert/strict";
import { withPage } from "./support/chromium.mjs";

const white = "rgb(244, 240, 226)", pink = "rgb(255, 171, 158)";

await withPage({ flags: ["--disable-gpu"] }, async page => {
  const countdown = () => page.run(() => {
    const clock = document.querySelectorAll(".score dd")[1];
    return [clock.innerText, getComputedStyle(clock).color];
  });

  await page.click("Launch");
  await page.frames(1 + 64 * 4);
  assert.deepEqual(await countdown(), ["0:16", white]);
  await page.frames(4);
  assert.deepEqual(await countdown(), ["0:15", pink]);
  await page.click("Pause");
  assert.deepEqual(await countdown(), ["0:15", white]);
  await page.click("Carry on");
  assert.deepEqual(await countdown(), ["0:15", pink]);
  await page.frames(15 * 4);
  assert.match(await page.notice(), /Too late/);
  assert.deepEqual(await countdown(), ["0:00", white]);
});
