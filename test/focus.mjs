#!/usr/bin/env node
// Presses keys at random on many screens, and checks after each that the focus can be seen.
import { withBrowser } from "./support/browser.mjs";
import { expect } from "./support/expect.mjs";
import { describe, expectInSight, outOfSight } from "./support/sight.mjs";

const devices = [
  [320, 550], [320, 600], [320, 640], [390, 664], [683, 657], [760, 640], [750, 900], [667, 375],
  [844, 390], [1280, 650], [360, 550, 24], [390, 664, 24], [390, 844, 20], [1280, 720, 24],
].map(([width, height, fontSize = 16], index) => ({ width, height, fontSize, touch: index % 2 === 1 }));

const shortcuts = ["h", "p", "Escape", "ctrl+z", "ctrl+shift+z", "c", "?"];
const keys = [
  ...shortcuts, "h", "h", "h", "p", "Escape", "Tab", "Tab", "shift+Tab", "Enter",
  "ArrowDown", "ArrowRight", "r", "l", "m", "d",
];

// A run of keys begins at one of these, so that every part of the page has its turn.
const starts = [
  ".choose", "[aria-label='How to play']", "#cottage-4", "#blind-well-1", "#blind-doctor-3", "#place-0",
  "#pair-tea-cat", ".fill", "#hint", ".neighbor-0 .peek", ".neighbor-4 li:last-child .remark",
];

// The same seed gives the same numbers, so that a failure can be seen again.
function randomFrom(seed) {
  return limit => (seed = seed * 48271 % 2147483647) % limit;
}

const exists = async (tab, selector) => (await tab.boxes(selector)).length > 0;

async function pressAndCheck(tab, key, device, where) {
  await tab.press(key);
  const hidden = await outOfSight(tab, ":focus");
  expect(hidden.length === 0, `${where}: ${key} leaves the focus out of sight, on ${hidden}`);
  if (await exists(tab, "dialog")) await pressAndCheck(tab, "Escape", device, where);
  if (key === "p") await expectInSight(tab, [device.fontSize === 16 ? ".outlook" : ".scene"], `${where}, p`);
}

async function checkRandomKeys(open, device, seed) {
  const tab = await open("/?street=juniper&code=13", device), random = randomFrom(seed);
  for (const start of starts) {
    // There's no place without an open pair, and no cottage during a peek.
    if (await exists(tab, start)) await tab.focus(start);
    for (let step = 0; step < 12; step++) {
      const key = keys[random(keys.length)];

      // Outside the table, an arrow only scrolls the page.
      if (key.startsWith("Arrow") && !await exists(tab, ":is(.blind, .place):focus")) continue;
      await pressAndCheck(tab, key, device, `${describe(device)}, seed ${seed}, step ${step} from ${start}`);
    }
  }

  await tab.close();
}

// The fourth hint's reason makes the guide as tall as it gets, and the last hint wins.
async function checkHintsAndPeeks(open, device) {
  const tab = await open("/?street=juniper&code=13", device), where = describe(device);
  await tab.focus("#blind-doctor-3");
  for (let press = 1; press <= 15; press++) await pressAndCheck(tab, "h", device, `${where}, press ${press}`);

  for (const start of starts) {
    await tab.focus(start);
    for (const key of ["p", "Escape"]) await pressAndCheck(tab, key, device, `${where}, from ${start}`);
    expect(await exists(tab, `${start}:focus`), `${where}: Escape doesn't go back to ${start}`);
  }

  // This goes from the last card into the one before it.
  for (let press = 0; press < 7; press++) await pressAndCheck(tab, "shift+Tab", device, `${where}, the cards`);

  await tab.close();
}

async function checkWin(open, device) {
  const tab = await open("/", device), where = `${describe(device)}, the win`;
  const answer = ["rllr", "rlll", "lrll", "rrll", "rlrr"];
  for (const [row, message] of ["well", "tea", "shopping", "cat", "doctor"].entries()) {
    for (const [window, key] of [...answer[row]].entries()) {
      if (await exists(tab, `#blind-${message}-${window}[aria-disabled=true]`)) continue;
      await tab.focus(`#blind-${message}-${window}`);
      await pressAndCheck(tab, key, device, where);
    }
  }

  for (const key of ["ctrl+z", "ctrl+shift+z"]) await pressAndCheck(tab, key, device, where);
  await expectInSight(tab, [".resident"], where);
  await tab.close();
}

await Promise.all([0, 1, 2, 3].map(share => withBrowser(process.env.SITE, async open => {
  for (const [index, device] of devices.entries()) {
    if (index % 4 !== share) continue;
    await checkRandomKeys(open, device, index + 1);
    await checkHintsAndPeeks(open, device);
    await checkWin(open, device);
  }
})));
