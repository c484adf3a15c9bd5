#!/usr/bin/env node
// Checks clicks and drags in a window whose scrollbar takes up room, which a page test's doesn't.
// The page is only just too tall for it, so shorter advice takes the scrollbar away and the door
// grows while the button is down.
import assert from "node:assert/strict";
import { inPage, load, mouse, withPage } from "./chromium.mjs";

const grandpa = "#magnet-7";

function look() {
  return inPage(async () => {
    await new Promise(requestAnimationFrame);
    const sheets = [...document.querySelectorAll(".pinned")];
    return {
      places: Object.fromEntries(sheets.map(sheet => [`#${sheet.id}`, sheet.getAttribute("transform")])),
      left: document.querySelector(".magnets-left").textContent,
      described: document.querySelector(".advice b")?.textContent.trim().toLowerCase(),
      hasScrollbar: document.documentElement.clientWidth < innerWidth,
    };
  });
}

// The pixel is off center because the calendar page's magnet starts out half hidden.
function find(selector) {
  return inPage(selector => {
    const sheet = document.querySelector(selector);
    const { x, y } = new DOMPoint(-6, 0).matrixTransform(sheet.getScreenCTM());
    return { x: Math.round(x), y: Math.round(y), title: sheet.ariaLabel.toLowerCase() };
  }, selector);
}

// Starts a new game, presses at a pixel, moves by this much and lets go.
async function press({ x, y }, across, down) {
  await load([[]]);
  assert((await look()).hasScrollbar, "the page no longer needs a scrollbar in this window");
  await mouse.press({ x, y });
  const doorGrew = !(await look()).hasScrollbar;
  const to = { x: x + across, y: y + down };
  await mouse.move(to);
  await mouse.release(to);
  return { ...await look(), doorGrew };
}

await withPage(1024, 830, async () => {
  await load([[]]);
  const dusk = (await look()).places;
  const magnets = await Promise.all(Object.keys(dusk).map(find));
  const photo = await find(grandpa);
  assert.equal(magnets.length, 12);

  const onThePhoto = { ...photo, x: 527, y: 284 };
  for (const spot of [onThePhoto, ...magnets]) {
    const { places, left, described } = await press(spot, 1, 0);
    assert.deepEqual({ places, left, described }, { places: dusk, left: "3 left", described: `${spot.title}:` });
  }

  for (const spot of [onThePhoto, photo, { ...photo, y: photo.y + 3 }]) {
    const { places, left, doorGrew } = await press(spot, 0, 40);
    assert(doorGrew, "a press on the photo no longer takes the scrollbar away");
    assert.match(places[grandpa], /^translate\(590 36[4-6]\)$/);
    assert.equal(left, "2 left");
  }
});
