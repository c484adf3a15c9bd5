#!/usr/bin/env node
// Checks the presses that a page test can't make: a second click that comes late, and a drag with
// the right button.
import assert from "node:assert/strict";
import { setTimeout as sleep } from "node:timers/promises";
import { inPage, load, mouse, withPage } from "./chromium.mjs";

function look() {
  return inPage(async () => {
    await new Promise(requestAnimationFrame);
    return {
      headings: [...document.querySelectorAll("h2")].map(heading => heading.textContent),
      left: document.querySelector(".magnets-left")?.textContent,
      places: [...document.querySelectorAll(".pinned")].map(sheet => sheet.getAttribute("transform")),
    };
  });
}

async function click(label, clickCount) {
  const at = await inPage(async label => {
    await new Promise(requestAnimationFrame);
    const button = [...document.querySelectorAll(".desk button")].find(each => each.textContent.includes(label));
    const { x, y, width, height } = button.getBoundingClientRect();
    return { x: x + width / 2, y: y + height / 2 };
  }, label);
  await mouse.press(at, { clickCount });
  await mouse.release(at, { clickCount });
}

async function goToMonday() {
  await load([[]]);
}

async function goToDinner() {
  await load(Array(7).fill([]));
  for (const label of ["Let morning come", "Skip ahead", "Dinner time"]) await click(label, 1);
}

// The wait shows that it's the browser's count that matters, and not how new the button is.
async function checkASecondClick(goToTheScreen, label, leadsTo) {
  await goToTheScreen();
  const before = await look();
  assert(!before.headings.includes(leadsTo));
  await sleep(1000);
  await click(label, 2);
  assert.deepEqual(await look(), before, `a second click pressed "${label}"`);
  await click(label, 1);
  assert((await look()).headings.includes(leadsTo), `a single click didn't press "${label}"`);
}

async function dragTheDogDown(button) {
  const [from, to] = await inPage(() => {
    const toPixels = document.querySelector(".door").getScreenCTM();
    return [486, 560].map(y => new DOMPoint(120, y).matrixTransform(toPixels).toJSON());
  });
  await mouse.press(from, { button });
  await mouse.move(to, { button });
  await mouse.release(to, { button });
  return look();
}

async function checkTheRightButton() {
  await goToMonday();
  const dusk = await look();
  assert.deepEqual(await dragTheDogDown("right"), dusk, "the right button moved a sheet");
  const { left, places } = await dragTheDogDown("left");
  assert.deepEqual([left, places.at(-1)], ["2 left", "translate(120 560)"]);
}

await withPage(1400, 1000, async () => {
  await checkASecondClick(goToMonday, "Let morning come", "The Daily Door");
  await checkASecondClick(goToDinner, "Haunt the week again", "Monday, 3 a.m.");
  await checkASecondClick(goToDinner, "Other weeks", "Other weeks");
  await checkTheRightButton();
});
