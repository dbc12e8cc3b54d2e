#!/usr/bin/env node
// Checks that the page's parts stay inside their own boxes when the browser's font is made larger.
import { withBrowser } from "./support/browser.mjs";
import { expect } from "./support/expect.mjs";
import { describe, expectAllInside, scrollAndClick, textOf } from "./support/sight.mjs";

async function expectNoSidewaysScroll(tab, width, where) {
  const isTooWide = await tab.run(width => {
    const { scrollWidth, clientWidth } = document.documentElement;
    return scrollWidth > Math.min(width, clientWidth);
  }, width);
  expect(!isTooWide, `${where}: the page scrolls sideways`);
}

async function checkPeekButtons(open) {
  const device = { width: 1280, height: 720, fontSize: 24 }, where = describe(device);
  const tab = await open("/?street=juniper&code=7", device);
  await expectAllInside(tab, ".neighbor", where);
  await expectNoSidewaysScroll(tab, device.width, where);
  await scrollAndClick(tab, ".neighbor-2 .peek");
  const heading = await textOf(tab, ".picture h2");
  expect(heading === "From Mrs. Osei's doorstep", `${where}: the picture says ${heading}`);
  await tab.close();
}

async function checkPairButtons(open) {
  for (const [width, height] of [[1024, 768], [390, 664]]) {
    for (const fontSize of [20, 24]) {
      const device = { width, height, fontSize };
      const tab = await open("/?street=juniper&code=7", device);
      await expectAllInside(tab, ".pair", describe(device));
      await tab.close();
    }
  }
}

// The layout is tightest just past each width at which it changes, and some of those go by the font.
function widthsFor(fontSize) {
  const steps = Array.from({ length: 40 }, (_, step) => 360 + step * 40);
  const inEms = [20, 47.5, 62.5].map(ems => Math.floor(ems * fontSize) + 1);
  return [...steps, 521, 621, 761, 1001, 1100, 1261, ...inEms].filter(width => width >= 360);
}

// A pair is at its widest with a pencil, and a peek and a hint bring more buttons.
async function checkEveryWidth(open, address, device) {
  const tab = await open(address, { ...device, width: 1920, height: 1400 });
  for (const selector of ["#pair-well-tea", "#place-0", "#hint", ".neighbor-1 .peek"]) {
    await scrollAndClick(tab, selector);
  }

  for (const width of widthsFor(device.fontSize)) {
    await tab.resize(width, 720);
    const where = `${address}, ${describe({ ...device, width, height: 720 })}`;
    await expectAllInside(tab, ".neighbor, .neighbor header, .peek, .pair, .fill, .guide", where);
    await expectNoSidewaysScroll(tab, width, where);
    const [row] = await tab.boxes(".cards"), cards = await tab.boxes(".neighbor");
    expect(cards.every(card => card.width <= row.width), `${where}: a card is wider than its row`);
  }

  await tab.close();
}

await withBrowser(process.env.SITE, async open => {
  await checkPeekButtons(open);
  await checkPairButtons(open);
});

const streets = ["blossom", "linden", "maple", "juniper"];
await Promise.all(streets.map(street => withBrowser(process.env.SITE, async open => {
  for (const fontSize of [16, 18, 20, 22, 24]) {
    for (const touch of [false, true]) {
      await checkEveryWidth(open, `/?street=${street}&code=7`, { fontSize, touch });
    }
  }
})));
