#!/usr/bin/env node
// A painting outlasts a restart of the browser's graphics.
import assert from "node:assert/strict";
import {
  arc, colorsAt, flyToTheEnd, keep, nearlyWin, planetOf, restartGraphics, withPaintings,
} from "./support/paintings.mjs";

await withPaintings(async page => {
  await nearlyWin(page);
  await flyToTheEnd(page);
  assert.match(await page.notice(), /Splashdown! It's home/);
  const won = await keep(page, "Keep the painting");
  assert.equal(await planetOf(page, won), "Earth");

  await restartGraphics(page);
  assert(won.equals(await keep(page, "Keep the painting")), "Keep the painting saved another picture");
  await page.click("Next mission");
  await page.frames(2);
  await restartGraphics(page);
  assert(won.equals(await keep(page, "Keep your winning painting")), "the winning painting changed");
  assert.equal(await planetOf(page), "Moon");
});

await withPaintings(async page => {
  await page.click("Show me");
  await flyToTheEnd(page);
  const undisturbed = await keep(page, "Keep the painting");

  await page.click("Mission 1");
  await page.click("Show me");
  await page.frames(41);
  await page.click("Pause");
  await restartGraphics(page);
  assert.equal(await planetOf(page), "Earth");
  await page.click("Carry on");
  await flyToTheEnd(page);
  assert.match(await page.notice(), /58 answers agreed, with 0:51 to spare/);
  const mended = await keep(page, "Keep the painting");
  assert.equal(await planetOf(page, mended), "Earth");

  const darkerThan = async (limit, places, file) =>
    (await colorsAt(page, places, file)).map(color => Math.min(...color.slice(0, 3)) < limit);

  // There's paint on every side, and only where the flight with no restart has some too.
  for (let side = 0; side < 12; side++) {
    const places = [200, 230, 260, 290].flatMap(radius => arc(radius, 10, side * Math.PI / 6, (side + 1) * Math.PI / 6));
    const [washes, allWashes] = [await darkerThan(200, places, mended), await darkerThan(225, places, undisturbed)];
    assert(washes.includes(true) && washes.every((isPainted, index) => !isPainted || allWashes[index]));
  }

  const caption = arc(381, 800, 1, 2.14);
  const ink = await darkerThan(80, caption, undisturbed);
  assert(ink.filter(it => it).length > 50);
  assert.deepEqual(await darkerThan(80, caption, mended), ink);
});
