#!/usr/bin/env node
// Whenever the browser's graphics restart, and whatever is pressed before they're back, the paper
// and the planet return, no blank picture is saved, and the latest win's is always the same one.
import assert from "node:assert/strict";
import { flyToTheEnd, keep, nearlyWin, planetOf, restartGraphics, withPaintings } from "./support/paintings.mjs";

const offer = "Keep your winning painting";

await withPaintings(async page => {
  let won = null;

  async function expectWholePaintings(planet) {
    const notice = await page.notice();
    if (notice.includes("Keep the painting")) {
      const file = await keep(page, "Keep the painting");
      assert.equal(await planetOf(page, file), planet, notice);
      if (notice.includes("Splashdown! It's home")) assert((won ??= file).equals(file), notice);
    }
    if (notice.includes(offer)) assert(won.equals(await keep(page, offer)), notice);
  }

  // Each step is taken while the graphics are down.
  for (const [step, planet] of [
    [async () => {}, "Earth"],
    [() => page.click("Mission 2"), "Moon"],
    [() => page.click("Launch"), "Moon"],
    [() => page.click("Mission 1"), "Earth"],
    [nearlyWin, null],
    [flyToTheEnd, "Earth"],
    [async () => {}, "Earth"],
    [() => page.click("Next mission"), "Moon"],
    [() => page.click("Show me"), "Moon"],
    [() => page.click("Pause"), "Moon"],
    [() => page.click("Carry on"), "Moon"],
    [flyToTheEnd, "Moon"],
    [async () => {}, "Moon"],
  ]) {
    // This one only brings the flight to its last frame, so that it's won on a lost sheet.
    if (!planet) { await step(page); continue; }
    await restartGraphics(page, async () => {
      await step(page);
      await page.frames(1);
      await expectWholePaintings(planet);
    });
    assert.equal(await planetOf(page), planet, await page.notice());
    await expectWholePaintings(planet);
  }
  assert(won);

  // If the graphics stay down, every canvas is blank. Then nothing is saved, and nothing is lost.
  await page.run(() => {
    const { getContext } = HTMLCanvasElement.prototype;
    HTMLCanvasElement.prototype.getContext = function (...options) {
      const pen = getContext.apply(this, options);
      pen.fill = pen.stroke = pen.fillRect = pen.drawImage = pen.putImageData = () => {};
      return pen;
    };
    window.mendGraphics = () => { HTMLCanvasElement.prototype.getContext = getContext; };
  });
  await restartGraphics(page);
  assert.equal(await keep(page, "Keep the painting"), null);
  await page.click("Mission 1");
  assert.doesNotMatch(await page.notice(), /couldn't be saved/);
  assert.equal(await keep(page, offer), null);
  await page.run(() => mendGraphics());
  await expectWholePaintings("Earth");
});
