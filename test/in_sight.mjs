#!/usr/bin/env node
// Plays on upright phones of many sizes, and checks that what the page points to can be seen.
import { withBrowser } from "./support/browser.mjs";
import { expect } from "./support/expect.mjs";
import { describe, expectInSight, scrollAndClick, textOf } from "./support/sight.mjs";

// These are the least sizes that README.md gives, both sides of each height at which the layout
// changes, and some common phones.
const phones = [
  [320, 550], [320, 568], [375, 553], [360, 599], [320, 600], [320, 639], [320, 640], [360, 640],
  [390, 664], [430, 932], [540, 720],
].flatMap(([width, height]) => [false, true].map(touch => ({ width, height, touch })));

const guide = [".guide p", "#hint"];
const remarks = "#blinds tr:has(.tally)";

async function expectPairInSight(tab, where) {
  const hasRemarks = (await tab.boxes(remarks)).length > 0;
  await expectInSight(tab, [".compared", ".place", ...hasRemarks ? [remarks] : []], where);
}

async function hasRoomForPair(tab, phone) {
  if (phone.width >= 360 && phone.height >= 640) return true;
  const parts = await tab.boxes(`.compared, #notes, ${remarks}`), [cover] = await tab.boxes(".guidance");
  return parts.at(-1).bottom - parts[0].top + cover.height <= phone.height;
}

async function checkNextHint(tab, phone, where) {
  await scrollAndClick(tab, "#hint");
  for (const stage of ["Which blind?", "Why?"]) {
    await tab.click("#hint");
    await expectInSight(tab, [".compared", ".target", ...guide], `${where}, ${stage}`);
    if (await hasRoomForPair(tab, phone)) await expectPairInSight(tab, `${where}, ${stage}`);
  }

  await scrollAndClick(tab, "#hint");
}

// The fourth hint of this puzzle has one of the longest reasons.
async function checkHints(open, phone) {
  const tab = await open("/?street=juniper&code=13", phone);
  for (let hint = 1; hint <= 4; hint++) await checkNextHint(tab, phone, `${describe(phone)}, hint ${hint}`);
  await tab.close();
}

async function checkWholePuzzle(open, phone) {
  const tab = await open("/?street=juniper&code=7", phone);
  for (let hint = 1; hint <= 25; hint++) await checkNextHint(tab, phone, `${describe(phone)}, No. 7, hint ${hint}`);
  const words = await textOf(tab, ".guide p");
  expect(words.includes("with 25 hints"), `${describe(phone)}: the guide says "${words}"`);
  await tab.close();
}

// A wrong blind in each row of the first puzzle, and what else is showing when Hint is pressed.
const mistakes = [
  ["#blind-well-1", "r", []],
  ["#blind-tea-0", "l", ["#pair-cat-doctor"]],
  ["#blind-shopping-0", "r", [".neighbor-0 .peek"]],
  ["#blind-cat-0", "l", [".neighbor-2 .remark"]],
  ["#blind-doctor-2", "l", []],
];

async function checkWrongBlinds(open, phone) {
  const tab = await open("/", phone);
  for (const [index, [blind, key, steps]] of mistakes.entries()) {
    await tab.focus(blind);
    await tab.press(key);
    for (const step of steps) await scrollAndClick(tab, step);
    await tab.run(top => scrollTo(0, top), index % 2 ? 0 : 9999);
    for (let press = 0; press < 2; press++) await scrollAndClick(tab, "#hint");
    await expectInSight(tab, [`.target ${blind}`, ...guide], `${describe(phone)}, wrong blind`);
    await tab.click("#hint");
  }

  await tab.close();
}

// Well and cat have five remarks, and the guide has its opening words, which are its longest.
async function checkPairs(open, phone) {
  const tab = await open("/?street=juniper&code=2", phone);
  const openers = ["#pair-well-cat", "#pair-well-doctor", "#pair-cat-doctor", ".neighbor-0 li:nth-child(2) .remark"];
  for (const opener of openers) {
    await scrollAndClick(tab, opener);
    await expectPairInSight(tab, `${describe(phone)}, ${opener}`);
  }

  await tab.close();
}

await Promise.all([0, 1, 2].map(share => withBrowser(process.env.SITE, async open => {
  for (const phone of phones.filter((_, index) => index % 3 === share)) {
    await checkHints(open, phone);
    await checkWrongBlinds(open, phone);
    await checkPairs(open, phone);
    if ([568, 664].includes(phone.height)) await checkWholePuzzle(open, phone);
  }
})));
