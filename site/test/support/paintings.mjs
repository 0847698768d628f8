// What the scripts about paintings share.
import { mkdtemp, readFile, readdir, rm } from "node:fs/promises";
import { tmpdir } from "node:os";
import { join } from "node:path";
import { setTimeout as sleep } from "node:timers/promises";
import { withPage } from "./chromium.mjs";

// Each is a frame, and where to hold the brush through it. Together they win mission 1.
const strokes = [
  [24, 263, 61], [25, 254, 89], [26, 243, 115], [27, 217, -152], [40, -228, 141], [41, -243, 115],
  [42, 112, 228], [43, 83, 239], [56, -228, 64], [57, -234, 33], [58, -269, -58], [59, -262, -86],
  [72, 72, -234], [73, 101, -222], [74, 21, -254], [75, 153, -187], [88, 168, 101], [89, 109, 197],
  [114, 141, -210], [115, 167, -194], [116, 191, -175], [117, 52, -236],
];
const winningFrame = 144;

// This runs in the page.
function prepare() {
  window.graphics = { lost: 0, restored: 0 };
  addEventListener("contextlost", event => graphics.lost += event.target.id == "painting", true);
  addEventListener("contextrestored", event => graphics.restored += event.target.id == "painting", true);
}

export async function withPaintings(play) {
  const downloads = await mkdtemp(join(tmpdir(), "paintings-"));
  try {
    await withPage({ flags: ["--disable-gpu", "--disable-gpu-process-crash-limit"], prepare }, async page => {
      await page.sendToBrowser("Browser.setDownloadBehavior", { behavior: "allow", downloadPath: downloads });
      await play(Object.assign(page, { downloads }));
    });
  } finally {
    await rm(downloads, { recursive: true });
  }
}

// Restarts the graphics, and calls `meanwhile` before the sheet's canvas is working again.
export async function restartGraphics(page, meanwhile = async () => {}) {
  const before = await page.run(() => graphics);
  await page.sendToBrowser("Browser.crashGpuProcess");
  await page.until("the sheet is lost", () => page.run(count => graphics.lost > count, before.lost));
  await meanwhile();
  await page.until("its canvas works", () => page.run(count => graphics.restored > count, before.restored));
  await page.frames(1);
}

// Launches mission 1 and herds it by hand, until the next frame would win it.
export async function nearlyWin(page) {
  await page.click("Launch");
  await page.frames(1);
  let now = 0;
  for (const [frame, x, y] of strokes) {
    await page.frames(frame - now);
    const pixel = await page.pixelOf(x, y);
    await page.mouse("mousePressed", pixel);
    await page.frames(1);
    await page.mouse("mouseReleased", pixel);
    now = frame + 1;
  }
  await page.frames(winningFrame - now);
}

export async function flyToTheEnd(page) {
  while ((await page.notice()).includes("Start over")) await page.frames(4);
}

// Presses a button, and returns the file that it saves, or null if the chalkboard says that it can't.
export async function keep(page, button) {
  const saved = async () => (await readdir(page.downloads)).filter(name => name.endsWith(".png"));
  const isRefused = async () => (await page.notice()).includes("couldn't be saved");
  await page.click(button);
  await page.until("it's saved or refused", async () => (await saved()).length > 0 || await isRefused());
  if (await isRefused()) await sleep(1000);
  const [name] = await saved();
  if (!name) return null;
  const file = await readFile(join(page.downloads, name));
  await rm(join(page.downloads, name));
  return file;
}

// The colors at some places of the room, in a saved file or else on the sheet that's on show.
export function colorsAt(page, places, file) {
  return page.run(async (places, base64) => {
    const picture = base64
      ? await createImageBitmap(new Blob([Uint8Array.from(atob(base64), it => it.charCodeAt(0))]))
      : document.querySelector("#painting");
    const pen = new OffscreenCanvas(1700, 1700).getContext("2d", { willReadFrequently: true });
    pen.drawImage(picture, 0, 0);
    return places.map(([x, y]) => [...pen.getImageData(850 + 2 * x, 850 + 2 * y, 1, 1).data]);
  }, places, file?.toString("base64"));
}

export function arc(radius, count, from = 0, to = 2 * Math.PI) {
  const angles = Array.from({ length: count }, (_, index) => from + (to - from) * index / count);
  return angles.map(angle => [radius * Math.cos(angle), radius * Math.sin(angle)]);
}

// The planet in the middle of a whole round sheet, or else what's wrong with the sheet.
export async function planetOf(page, file) {
  const paper = await colorsAt(page, [100, 200, 300, 410].flatMap(radius => arc(radius, 24)), file);
  if (!paper.every(color => color[3] == 255)) return "no paper";
  const middle = await colorsAt(page, arc(40, 24), file);
  const mean = part => middle.reduce((sum, color) => sum + color[part], 0) / middle.length;
  return mean(0) > 235 ? "no planet" : mean(1) > mean(0) + 25 ? "Earth" : "Moon";
}
