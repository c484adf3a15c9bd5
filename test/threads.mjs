#!/usr/bin/env node
// Checks that no thread hides a letter, by comparing pictures of the built page. A page test can't
// read the pixels of an SVG, so this drives Chromium itself.
import assert from "node:assert/strict";
import { inPage, load, mouse, readPictures, resize, send, takePicture, withPage } from "./chromium.mjs";

async function pictureWithout(selector) {
  const clip = await inPage(selector => {
    const sheet = new CSSStyleSheet();
    sheet.replaceSync(`${selector} { visibility: hidden }`);
    document.adoptedStyleSheets = [sheet];
    const { x, y, width, height } = document.querySelector(".door").getBoundingClientRect();
    return { x: x + scrollX, y: y + scrollY, width, height, scale: 1 };
  }, selector);
  return takePicture({ clip, optimizeForSpeed: true });
}

// A pixel belongs to a thread or a letter if it changes when those are taken away.
function countPixels(pictures) {
  const [whole, unthreaded, blank] = pictures.map(picture => picture.data);
  const counts = { threads: 0, letters: 0, both: 0 };
  for (let at = 0; at < whole.length; at += 4) {
    const isThread = whole[at] !== unthreaded[at] || whole[at + 1] !== unthreaded[at + 1];
    const isLetter = unthreaded[at] !== blank[at] || unthreaded[at + 1] !== blank[at + 1];
    counts.threads += isThread;
    counts.letters += isLetter;
    counts.both += isThread && isLetter;
  }
  return counts;
}

// The page's animations stand still, and this puts them all at one moment.
async function expectClearWords(when, milliseconds = 5000) {
  await inPage(time => document.getAnimations().forEach(each => each.currentTime = time), milliseconds);
  const pictures = [
    await pictureWithout(".nothing"),
    await pictureWithout(".thread"),
    await pictureWithout(".thread, .lettering"),
  ];
  const counts = await readPictures(pictures, countPixels);
  assert(counts.letters > 0, `${when}, no letter shows`);
  assert(counts.both === 0, `${when}, threads hide ${counts.both} pixels of letters`);
  return counts.threads;
}

function count(selector) {
  return inPage(selector => document.querySelectorAll(selector).length, selector);
}

async function expectThreadsAndClearWords(when) {
  const shows = await expectClearWords(when) > 0;
  assert(shows === await count(".thread") > 0, `${when}, no thread shows`);
}

async function checkThePerfectSaturday() {
  await load([
    [[9, 370, 460], [4, 400, 260]],
    [[9, 510, 330], [18, 210, 230]],
    [[8, 140, 560], [7, 610, 380]],
    [[31, 270, 220], [13, 570, 280], [33, 420, 360]],
    [[7, 450, 290], [39, 220, 260]],
    [],
  ]);
  assert.equal(await count(".thread"), 4);
  await expectThreadsAndClearWords("on the perfect week's Saturday");
}

let seed = 1;
function below(limit) {
  seed = seed * 48271 % 2147483647;
  return seed % limit;
}

// The game skips the slides that break its rules, which leaves about three of these.
function drawnNight() {
  return Array.from({ length: 150 }, () => [below(50), below(680), below(780)]);
}

// Carries the front sheet toward another, which is where it's likeliest to crowd some words.
async function checkADrag(when) {
  const middles = await inPage(() => [...document.querySelectorAll(".pinned .stock")].map(stock => {
    const { x, y, width, height } = stock.getBoundingClientRect();
    return { x: x + width / 2, y: y + height / 2 };
  }));
  const to = middles[below(middles.length - 1)];
  await mouse.press(middles.at(-1));
  await mouse.move(to);
  assert.equal(await count(".held"), 1);
  await expectThreadsAndClearWords(`${when}, during a drag`);
  await mouse.release(to);
}

// The morning waits seconds between errands. This holds it at each until `goOn` is called.
function holdLongTimers() {
  const start = setTimeout, held = [];
  window.setTimeout = (run, delay) => delay > 1000 ? -held.push(run) : start(run, delay);
  window.goOn = () => {
    held.splice(0).forEach(run => run());
    return new Promise(requestAnimationFrame);
  };
}

async function checkTheMorning(when) {
  const errands = await count(".thread");
  await inPage(() => {
    document.querySelector("button.primary").click();
    return new Promise(requestAnimationFrame);
  });
  await expectClearWords(`${when}, as the sheets pop into view`, 100);
  for (let errand = 1; errand <= errands; errand++) {
    assert.deepEqual([await count("figure"), await count(".thread")], [errand, 1]);
    await expectThreadsAndClearWords(`${when}, at errand ${errand}`);
    await inPage(() => goOn());
  }
}

await withPage(1400, 900, async () => {
  await send("Page.addScriptToEvaluateOnNewDocument", { source: `(${holdLongTimers})()` });
  await send("Animation.setPlaybackRate", { playbackRate: 0 });
  await checkThePerfectSaturday();
  const weeks = [...Array(14).fill("ordinary"), "mom_away", "step_stool", "fresh_wax"];
  for (const [door, week] of weeks.entries()) {
    await (door % 3 === 2 ? resize(390, 900, 2) : resize(1400, 900));
    await load(Array.from({ length: door < 14 ? door % 7 + 1 : 4 }, drawnNight), week);
    await expectThreadsAndClearWords(`on drawn door ${door}`);
    await checkADrag(`on drawn door ${door}`);
    await checkTheMorning(`on drawn door ${door}`);
  }
});
