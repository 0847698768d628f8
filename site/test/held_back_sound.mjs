#!/usr/bin/env node
// A browser holds sound back until the first finger lifts. The notes from before then are dropped.
import assert from "node:assert/strict";
import { setTimeout as sleep } from "node:timers/promises";
import { withPage } from "./support/chromium.mjs";

// This runs in the page, and lists the notes that it plays.
function prepare() {
  window.notes = [];
  const { start } = OscillatorNode.prototype;
  OscillatorNode.prototype.start = function (time) {
    window.audio = this.context;
    notes.push({ pitch: this.frequency.value, canSound: this.context.state == "running" });
    start.call(this, time);
  };
}

const flags = ["--disable-gpu", "--autoplay-policy=document-user-activation-required"];
const takeNotes = page => page.run(() => notes.splice(0));

// Launches by a finger on the planet, where it pushes no bead, and lifts it after `heldFrames`.
// Returns the notes of the first four seconds, and those of the next four.
function notesAfterTouch(heldFrames) {
  return withPage({ flags, prepare }, async page => {
    await page.send("Emulation.setTouchEmulationEnabled", { enabled: true });
    await page.send("Input.dispatchTouchEvent", { type: "touchStart", touchPoints: [await page.pixelOf(0, 0)] });
    await page.frames(1 + heldFrames);
    await page.send("Input.dispatchTouchEvent", { type: "touchEnd", touchPoints: [] });

    // The frames are quicker than real ones, and the speaker takes a moment to start.
    await sleep(3000);
    await page.frames(16 - heldFrames);
    const early = await takeNotes(page);
    await page.frames(16);
    return { early, late: await takeNotes(page) };
  });
}

const tapped = await notesAfterTouch(0), held = await notesAfterTouch(16);
assert(tapped.early.length > 20 && tapped.late.length > 5);
assert.equal(held.early.length, 0, `${held.early.length} notes were kept for the lift`);
assert.deepEqual(held.late, tapped.late);

// Whatever launches a flight, and whenever the browser silences it, as a phone call does, no note is
// started that can't sound then. None that could is dropped, and a gesture brings the sound back.
const pressKey = async (page, key) => {
  for (const type of ["keyDown", "keyUp"]) await page.send("Input.dispatchKeyEvent", { type, key });
};

for (const launch of [
  page => page.click("Launch"),
  page => pressKey(page, "r"),
  async page => page.mouse("mousePressed", await page.pixelOf(0, 0)),
]) {
  await withPage({ flags, prepare }, async page => {
    await launch(page);
    await sleep(3000);
    await page.frames(17);
    assert.deepEqual(await takeNotes(page), tapped.early);

    await page.run(() => audio.suspend());
    await page.frames(8);
    assert.deepEqual(await takeNotes(page), []);

    await pressKey(page, "x");
    await page.until("the sound is back", () => page.run(() => audio.state == "running"));
    await page.frames(40);
    const later = await takeNotes(page);
    assert(later.length > 0 && later.every(note => note.canSound));
  });
}

// A page that opens muted is heard as soon as Sound is pressed, with no other gesture.
await withPage({ flags, prepare: `() => { localStorage.is_muted = "true"; (${prepare})(); }` }, async page => {
  await page.click("Launch");
  await page.frames(17);
  assert.deepEqual(await takeNotes(page), []);
  await page.click("Sound");
  await sleep(3000);
  await page.frames(16);
  assert.deepEqual(await takeNotes(page), tapped.late);
});
