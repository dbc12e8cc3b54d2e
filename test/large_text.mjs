#!/usr/bin/env node
// Checks that the page's parts stay inside their own boxes when the browser's font is made larger.
import { withBrowser } from "./support/browser.mjs";
import { expect } from "./support/expect.mjs";
import { describe, scrollAndClick, textOf } from "./support/sight.mjs";

// Lists the boxes in which some part, or some of its words, sticks out.
const overflowing = (tab, selector) => tab.run(selector => {
  function partsOf(it) {
    if (it.nodeType === Node.TEXT_NODE) {
      const range = new Range();
      range.selectNode(it);
      return [...range.getClientRects()];
    }

    if (it.nodeType !== Node.ELEMENT_NODE || it.matches(".sr-only")) return [];
    return [it.getBoundingClientRect(), ...it.matches("svg") ? [] : [...it.childNodes].flatMap(partsOf)];
  }

  return [...document.querySelectorAll(selector)].filter(it => {
    const [box, ...parts] = partsOf(it);
    return parts.some(part => part.width > 0 &&
      (part.left < box.left || part.right > box.right || part.top < box.top || part.bottom > box.bottom));
  }).map(it => it.id || it.textContent.slice(0, 20));
}, selector);

async function expectAllInside(tab, selector, where) {
  expect((await tab.boxes(selector)).length > 0, `${where}: nothing matches ${selector}`);
  const found = await overflowing(tab, selector);
  expect(found.length === 0, `${where}: something sticks out of ${found.join(", ")}`);
}

async function expectNoSidewaysScroll(tab, width, where) {
  const isTooWide = await tab.run(width => {
    const { scrollWidth, clientWidth } = document.documentElement;
    return scrollWidth > Math.min(width, clientWidth);
  }, width);
  expect(!isTooWide, `${where}: the page scrolls sideways`);
}

async function checkPeekButtons(open) {
  const device = { width: 1280, height: 720, fontSize: 24 }, where = describe(device);
  const tab = await open("/?street=juniper&code=7", device);
  await expectAllInside(tab, ".neighbor", where);
  await expectNoSidewaysScroll(tab, device.width, where);
  await scrollAndClick(tab, ".neighbor-2 .peek");
  const heading = await textOf(tab, ".picture h2");
  expect(heading === "From Mrs. Osei's doorstep", `${where}: the picture says ${heading}`);
  await tab.close();
}

async function checkPairButtons(open) {
  for (const [width, height] of [[1024, 768], [390, 664]]) {
    for (const fontSize of [20, 24]) {
      const device = { width, height, fontSize };
      const tab = await open("/?street=juniper&code=7", device);
      await expectAllInside(tab, ".pair", describe(device));
      await tab.close();
    }
  }
}

await withBrowser(process.env.SITE, async open => {
  await checkPeekButtons(open);
  await checkPairButtons(open);
});
