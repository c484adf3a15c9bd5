#!/usr/bin/env node
// Checks the page in a high-contrast theme, which a page test can't turn on.
import assert from "node:assert/strict";
import { inPage, load, send, visit, withTab } from "./chromium.mjs";

function setTheme(forcedColors, scheme) {
  const features = [{ name: "forced-colors", value: forcedColors }, { name: "prefers-color-scheme", value: scheme }];
  return send("Emulation.setEmulatedMedia", { features });
}

const shirts = { dad: "74,148,224", mom: "234,106,98", josie: "173,123,224", pip: "79,181,106" };

// Finds how far each person's color runs in the strip beside the door, to the nearest 10 units.
async function bandsOnScreen() {
  const { data } = await send("Page.captureScreenshot");
  return inPage(async (base64, shirts) => {
    const bitmap = await createImageBitmap(new Blob([Uint8Array.from(atob(base64), letter => letter.charCodeAt(0))]));
    const pen = new OffscreenCanvas(bitmap.width, bitmap.height).getContext("2d");
    pen.drawImage(bitmap, 0, 0);
    const [door, face, chart] = [".door", ".heights button", ".heights"]
      .map(selector => document.querySelector(selector).getBoundingClientRect());
    const width = Math.floor(chart.right - face.right);
    const pixels = pen.getImageData(face.right, 0, width, bitmap.height).data;
    const bands = {};
    for (let at = 0; at < pixels.length; at += 4) {
      const who = Object.keys(shirts).find(who => shirts[who] === pixels.slice(at, at + 3).join());
      const y = (Math.floor(at / 4 / width) + 0.5 - door.y) * 780 / door.height;
      const end = Math.floor(y / 10 + 0.5) * 10;
      if (who) bands[who] = [bands[who]?.[0] ?? end, end];
    }
    return bands;
  }, data, shirts);
}

async function checkTheBands() {
  const [dad, mom, josie, pip] = [[0, 260], [170, 440], [350, 620], [530, 780]];
  await load([[]]);
  assert.deepEqual(await bandsOnScreen(), { dad, mom, josie, pip });
  await load([[]], "step_stool");
  assert.deepEqual(await bandsOnScreen(), { dad, mom, josie, pip: [90, 340] });
  await load([[], []], "mom_away");
  assert.deepEqual(await bandsOnScreen(), { dad, josie, pip });
}

// Such a theme replaces backgrounds, so anything with no words or border would vanish.
function patchesOfColor() {
  return inPage(async () => {
    await new Promise(requestAnimationFrame);
    return [...document.querySelectorAll("body *")]
      .filter(element => element instanceof HTMLElement && !element.childElementCount && !element.textContent)
      .map(element => [element, getComputedStyle(element)])
      .filter(([, style]) => style.borderWidth === "0px")
      .map(([element, style]) => `${element.className}: ${style.backgroundColor} ${style.backgroundImage}`)
      .filter(patch => !patch.endsWith(", 0) none"));
  });
}

function click(label) {
  return inPage(label => {
    [...document.querySelectorAll("button")].find(button => button.textContent.includes(label)).click();
    return new Promise(requestAnimationFrame);
  }, label);
}

async function checkEveryScreen() {
  await load(Array(7).fill([]));
  const steps = ["Mom", "Let morning come", "Skip ahead", "Dinner time", "This week's comics", "Scrapbook", "House rules", "Other weeks"];
  for (const step of steps) {
    await setTheme("none", "light");
    await click(step);
    const usual = await patchesOfColor();
    await setTheme("active", "dark");
    assert.deepEqual(await patchesOfColor(), usual, `after "${step}", forced colors change ${usual}`);
  }
}

async function checkAPressedFace() {
  await load([[]]);
  for (const step of ["Mom", "Let morning come"]) {
    await click(step);
    const [name, text] = await inPage(() => {
      const face = document.querySelector(".heights [aria-pressed=true]");
      face.getAnimations().forEach(each => each.finish());
      return [face, document.querySelector(".twist")].map(element => getComputedStyle(element).color);
    });
    assert.equal(name, text, "a pressed face's name isn't in the theme's color for text");
  }
}

await withTab(async () => {
  await send("Emulation.setDeviceMetricsOverride", { width: 1400, height: 1000, deviceScaleFactor: 1, mobile: false });
  await visit();
  await checkEveryScreen();
  for (const scheme of ["light", "dark"]) {
    await setTheme("active", scheme);
    await checkTheBands();
    await checkAPressedFace();
  }
});
