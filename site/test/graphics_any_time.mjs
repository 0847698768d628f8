#!/usr/bin/env node
// Whenever the browser's graphics restart, and whatever is pressed before they're back, the paper
// and the planet return, no blank picture is saved, and the latest win's is always the same one.
import assert from "node:assert/strict";
import { flyToTheEnd, keep, nearlyWin, planetOf, restartGraphics, withPaintings } from "./support/paintings.mjs";

const offer = "Keep your winning painting";

await withPaintings(async page => {
  let won = null;

  async function expectWholePaintings(planet) {
    const notice = await page.notice();
    if (notice.includes("Keep the painting")) {
      const file = await keep(page, "Keep the painting");
      assert.equal(await planetOf(page, file), planet, notice);
      if (notice.includes("Splashdown! It's home")) assert((won ??= file).equals(file), notice);
    }
    if (notice.includes(offer)) assert(won.equals(await keep(page, offer)), notice);
  }

  // Restarts the graphics, and takes a step while they're down.
  async function restartDuring(step, planet) {
    await restartGraphics(page, async () => {
      await step(page);
      await page.frames(1);
      await expectWholePaintings(planet);
    });
    assert.equal(await planetOf(page), planet, await page.notice());
    await expectWholePaintings(planet);
  }

  const nothing = async () => {};
  const click = label => () => page.click(label);

  await restartDuring(nothing, "Earth");
  await restartDuring(click("Mission 2"), "Moon");
  await restartDuring(click("Launch"), "Moon");
  await restartDuring(click("Mission 1"), "Earth");

  // Only the last frame is left for the restart, so the flight is won on a lost sheet.
  await nearlyWin(page);
  await restartDuring(flyToTheEnd, "Earth");
  await restartDuring(nothing, "Earth");
  await restartDuring(click("Next mission"), "Moon");
  await restartDuring(click("Show me"), "Moon");
  await restartDuring(click("Pause"), "Moon");
  await restartDuring(click("Carry on"), "Moon");
  await restartDuring(flyToTheEnd, "Moon");
  await restartDuring(nothing, "Moon");
  assert(won);

  // If the graphics stay down, every canvas is blank. Then nothing is saved, and nothing is lost.
  await page.run(() => {
    const { getContext } = HTMLCanvasElement.prototype;
    HTMLCanvasElement.prototype.getContext = function (...options) {
      const pen = getContext.apply(this, options);
      pen.fill = pen.stroke = pen.fillRect = pen.drawImage = pen.putImageData = () => {};
      return pen;
    };
    window.mendGraphics = () => { HTMLCanvasElement.prototype.getContext = getContext; };
  });
  await restartGraphics(page);
  assert.equal(await keep(page, "Keep the painting"), null);
  await page.click("Mission 1");
  assert.doesNotMatch(await page.notice(), /couldn't be saved/);
  assert.equal(await keep(page, offer), null);
  await page.run(() => mendGraphics());
  await expectWholePaintings("Earth");
});
