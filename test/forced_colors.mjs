#!/usr/bin/env node
// Checks the page in a high-contrast theme, which a page test can't turn on.
import assert from "node:assert/strict";
import { inPage, load, readPictures, send, takePicture, withPage } from "./chromium.mjs";

function setTheme(forcedColors, scheme) {
  const features = [{ name: "forced-colors", value: forcedColors }, { name: "prefers-color-scheme", value: scheme }];
  return send("Emulation.setEmulatedMedia", { features });
}

const shirts = { dad: "74,148,224", mom: "234,106,98", josie: "173,123,224", pip: "79,181,106" };

// Finds how far each person's color runs in the strip beside the door, to the nearest 10 units.
async function bandsOnScreen() {
  return readPictures([await takePicture()], ([{ data, width, height }], shirts) => {
    const [door, face, chart] = [".door", ".heights button", ".heights"]
      .map(selector => document.querySelector(selector).getBoundingClientRect());
    const [left, across] = [Math.floor(face.right), Math.floor(chart.right - face.right)];
    const bands = {};
    for (let y = 0; y < height; y++) {
      const end = Math.floor((y + 0.5 - door.y) * 780 / door.height / 10 + 0.5) * 10;
      for (let x = left; x < left + across; x++) {
        const at = (y * width + x) * 4;
        const who = Object.keys(shirts).find(who => shirts[who] === data.slice(at, at + 3).join());
        if (who) bands[who] = [bands[who]?.[0] ?? end, end];
      }
    }
    return bands;
  }, shirts);
}

async function checkTheBands() {
  const [dad, mom, josie, pip] = [[0, 260], [170, 440], [350, 620], [530, 780]];
  await load([[]]);
  assert.deepEqual(await bandsOnScreen(), { dad, mom, josie, pip });
  await load([[]], "step_stool");
  assert.deepEqual(await bandsOnScreen(), { dad, mom, josie, pip: [90, 340] });
  await load([[], []], "mom_away");
  assert.deepEqual(await bandsOnScreen(), { dad, josie, pip });
}

// Such a theme replaces backgrounds, so anything with no words or border would vanish.
function patchesOfColor() {
  return inPage(async () => {
    await new Promise(requestAnimationFrame);
    return [...document.querySelectorAll("body *")]
      .filter(element => element instanceof HTMLElement && !element.childElementCount && !element.textContent)
      .map(element => [element, getComputedStyle(element)])
      .filter(([, style]) => style.borderWidth === "0px")
      .map(([element, style]) => `${element.className}: ${style.backgroundColor} ${style.backgroundImage}`)
      .filter(patch => !patch.endsWith(", 0) none"));
  });
}

function click(label) {
  return inPage(label => {
    [...document.querySelectorAll("button")].find(button => button.textContent.includes(label)).click();
    return new Promise(requestAnimationFrame);
  }, label);
}

async function checkEveryScreen() {
  await load(Array(7).fill([]));
  const steps = ["Mom", "Let morning come", "Skip ahead", "Dinner time", "This week's comics", "Scrapbook", "House rules", "Other weeks"];
  for (const step of steps) {
    await setTheme("none", "light");
    await click(step);
    const usual = await patchesOfColor();
    await setTheme("active", "dark");
    assert.deepEqual(await patchesOfColor(), usual, `after "${step}", forced colors change ${usual}`);
  }
}

async function checkAPressedFace() {
  await load([[]]);
  for (const step of ["Mom", "Let morning come"]) {
    await click(step);
    const [name, text] = await inPage(() => {
      const face = document.querySelector(".heights [aria-pressed=true]");
      face.getAnimations().forEach(each => each.finish());
      return [face, document.querySelector(".twist")].map(element => getComputedStyle(element).color);
    });
    assert.equal(name, text, "a pressed face's name isn't in the theme's color for text");
  }
}

await withPage(1400, 1000, async () => {
  await checkEveryScreen();
  for (const scheme of ["light", "dark"]) {
    await setTheme("active", scheme);
    await checkTheBands();
    await checkAPressedFace();
  }
});
