// Asks what a player could see, and presses things as a player would.
import { expect } from "./expect.mjs";

export const describe = ({ width, height, touch, fontSize = 16 }) =>
  `${width} by ${height}${touch ? " with touch" : ""}${fontSize === 16 ? "" : `, font ${fontSize}`}`;

// Lists the matches that aren't wholly on the screen, or have something over them. Stet's tests
// have this rule as `Screen.in_sight`, in site/src/screens.tests.
export const outOfSight = (tab, selector) => tab.run(selector => {
  const { clientWidth, clientHeight } = document.documentElement;
  const guide = document.querySelector(".guide"), cover = guide.getBoundingClientRect();

  // Boxes lie on fractions of a pixel, and the page scrolls by whole ones.
  function isInSight(it) {
    const { top, bottom, left, right } = it.getBoundingClientRect();
    const isOnScreen = top > -1 && left > -1 && bottom < clientHeight + 1 && right < clientWidth + 1;
    const isClear = guide.contains(it) || it.closest("dialog") || bottom < cover.top + 1 || top > cover.bottom - 1;
    return isOnScreen && isClear && it.contains(document.elementFromPoint((left + right) / 2, (top + bottom) / 2));
  }

  return [...document.querySelectorAll(selector)].filter(it => !isInSight(it))
    .map(it => it.id || it.ariaLabel || it.textContent.slice(0, 30));
}, selector);

// Each selector has to match something, so that a name that's changed can't pass unnoticed.
export async function expectInSight(tab, selectors, where) {
  for (const selector of selectors) {
    expect((await tab.boxes(selector)).length > 0, `${where}: nothing matches ${selector}`);
    const hidden = await outOfSight(tab, selector);
    expect(hidden.length === 0, `${where}: out of sight: ${hidden.join(", ")}`);
  }
}

// Lists the boxes in which some part, or some of its words, sticks out.
const overflowing = (tab, selector) => tab.run(selector => {
  function partsOf(it) {
    if (it.nodeType === Node.TEXT_NODE) {
      const range = new Range();
      range.selectNode(it);
      return [...range.getClientRects()];
    }

    // Words for a screen reader are clipped to one pixel.
    if (it.nodeType !== Node.ELEMENT_NODE || it.offsetWidth === 1) return [];
    return [it.getBoundingClientRect(), ...it.matches("svg") ? [] : [...it.childNodes].flatMap(partsOf)];
  }

  return [...document.querySelectorAll(selector)].filter(it => {
    const [box, ...parts] = partsOf(it);
    return parts.some(part => part.width > 0 &&
      (part.left < box.left || part.right > box.right || part.top < box.top || part.bottom > box.bottom));
  }).map(it => it.id || it.textContent.slice(0, 20));
}, selector);

export async function expectAllInside(tab, selector, where) {
  expect((await tab.boxes(selector)).length > 0, `${where}: nothing matches ${selector}`);
  const found = await overflowing(tab, selector);
  expect(found.length === 0, `${where}: something sticks out of ${found.join(", ")}`);
}

export async function scrollAndClick(tab, selector) {
  if ((await outOfSight(tab, selector)).length > 0) {
    await tab.run(it => document.querySelector(it).scrollIntoView({ block: "start", inline: "center" }), selector);
  }

  await tab.click(selector);
}

export const textOf = (tab, selector) =>
  tab.run(selector => document.querySelector(selector)?.textContent, selector);
