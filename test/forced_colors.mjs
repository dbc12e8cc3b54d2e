#!/usr/bin/env node
// Looks at the built page's pixels with forced colors on, in the light scheme and in the dark.
import { withBrowser } from "./support/browser.mjs";
import { expect } from "./support/expect.mjs";
import { contrast, contrastOfWords, isClear, pictureOf } from "./support/pixels.mjs";

// Lists the blinds that the steps put a mark on, as in "tea B". Dimming one doesn't mark it.
async function blindsMarkedBy(tab, steps) {
  const names = ["well", "tea", "shopping", "cat", "doctor"]
    .flatMap(message => [..."ABCD"].map(letter => `${message} ${letter}`));
  const boxes = await tab.boxes("tbody td"), before = [], marked = [];
  const [page] = await pictureOf(tab, { x: 0, y: 0, width: 1, height: 1 });
  for (const box of boxes) before.push(await pictureOf(tab, box));
  await steps();
  for (const [index, box] of boxes.entries()) {
    const inked = (await pictureOf(tab, box))
      .filter((shade, at) => contrast(before[index][at], page) < 1.5 && contrast(shade, page) >= 3);
    if (isClear(inked.length, box)) marked.push(names[index]);
  }

  return marked.join(", ");
}

async function checkPickedRemark(tab, where) {
  const marked = await blindsMarkedBy(tab, () => tab.click(".neighbor-1 .remark"));
  expect(
    marked === "well B, well C, well D, shopping B, shopping C, shopping D",
    `${where}: Miss Pym's first remark marks [${marked}]`,
  );

  const [words] = await tab.boxes(".neighbor-1 .remark .message-name");
  const ratio = contrastOfWords(await pictureOf(tab, words));
  expect(ratio >= 4.5, `${where}: her words have a contrast of ${ratio.toFixed(1)}`);
}

async function checkFirstHint(tab, where) {
  const marked = await blindsMarkedBy(tab, async () => {
    await tab.click(".hint");
    await tab.click(".hint");
  });
  expect(marked === "well A, well B, tea A, tea B", `${where}: the first hint marks [${marked}]`);
}

// This gives well and tea a "match" at A and a "differ" at C, and a "match" that clashes at D. At B,
// "match" is worked out.
const notes = [
  "well-1 l", "well-3 r", "tea-3 l", "#pair-well-tea", "place-0 m", "place-2 d", "place-3 m",
];

// Any two kinds of place clearly differ in their pixels.
async function checkPlaces(tab, where) {
  await play(tab, notes);
  await tab.run(() => document.activeElement.blur());
  const looks = {};
  for (const [window, name] of ["match", "worked out", "differ", "clashing"].entries()) {
    const [box] = await tab.boxes(`#place-${window} .note`);
    const around = { x: Math.round(box.x) - 2, y: box.y - 2, width: Math.round(box.width) + 4, height: box.height + 4 };
    looks[name] = { picture: await pictureOf(tab, around), box };
  }

  for (const [one, first] of Object.entries(looks)) {
    for (const [other, second] of Object.entries(looks)) {
      if (one >= other) continue;
      const changed = first.picture.filter((shade, at) => contrast(shade, second.picture[at]) >= 3);

      // These two are told apart by their signs and words, which have less ink than a frame.
      const isApart = one === "differ" && other === "match" ? changed.length >= 30 : isClear(changed.length, first.box);
      expect(isApart, `${where}: ${one} and ${other} differ in ${changed.length} pixels`);
    }
  }
}

// Each scene is a list of steps: a key, a blind or a place and its key, or something to click.
const twins = ["well-1 l", "well-2 r", "well-3 r", "doctor-2 r"];
const scenes = {
  "a hint": ["h", "h"],
  "a wrong blind": ["shopping-0 r", "h", "h"],
  "a kept remark": ["tea-0 r", "well-1 l", ".remark"],
  "a broken remark": ["tea-0 l", "cat-0 r", "cat-1 l", "well-1 l", "well-2 l", ".remark"],
  "twin rows": twins,
  "twin rows under a remark": [...twins, ".remark"],
  "a peek": ["p"],
  "notes": notes,
  "notes on a pair that's closed": [...notes, "#pair-cat-doctor", "place-1 d", "#pair-tea-cat"],
  "puzzles that are solved and begun": [
    ...Array(13 * 4).fill("h"), ".guide a", "well-0 r", "c", ".codes a:nth-child(3)", "c",
  ],
};

async function play(tab, steps) {
  for (const step of steps) {
    if (/^[.#]/.test(step)) {
      await tab.click(step);
    } else {
      const [key, cell] = step.split(" ").reverse();
      const id = cell?.startsWith("place") ? cell : `blind-${cell}`;
      if (cell) await tab.focus(`#${id}`);
      await tab.press(key);
    }
  }
}

// Gives each element that matches a turn as `[data-probe]`, apart from those behind a dialog and
// those that are in the same state as one that has had its turn.
async function* eachKind(tab, selector, done) {
  for (let index = 0; ; index++) {
    const kind = await tab.run((selector, index) => {
      document.querySelector("[data-probe]")?.removeAttribute("data-probe");
      const it = (document.querySelector("dialog") ?? document).querySelectorAll(selector)[index];
      if (!it) return null;
      it.setAttribute("data-probe", "");
      it.closest(".neighbor")?.scrollIntoView({ block: "nearest", inline: "center" });
      const names = [it.closest("tr, article"), it.parentElement, it, it.querySelector(".note")].filter(Boolean)
        .map(part => [part.localName, ...[...part.classList].sort()].join("."))
        .map(name => name.replace(/\.neighbor-\d/, ""));
      const isOn = it.matches("[aria-pressed=true], [aria-selected=true], [aria-current]");
      const isOff = it.matches(".fill[aria-disabled=true]");
      return [...new Set(names)].join(" ") + (isOn ? " (on)" : isOff ? " (off)" : "");
    }, selector, index);

    if (kind === null) return;
    if (done.has(`${selector} ${kind}`)) continue;
    done.add(`${selector} ${kind}`);
    yield kind;
  }
}

// Whether running `toggle` on the probe clearly changes its look. It's run again to change it back.
async function shows(tab, toggle, ...values) {
  const [box] = await tab.boxes("[data-probe]");
  const around = { x: Math.max(box.x - 8, 0), y: box.y - 8, width: box.width + 16, height: box.height + 16 };
  const pictures = [];
  for (const isFirst of [true, false]) {
    pictures.push(await pictureOf(tab, around));
    await tab.run(toggle, isFirst, ...values);
  }

  const changed = pictures[0].filter((shade, at) => contrast(shade, pictures[1][at]) >= 3);
  return isClear(changed.length, box);
}

function toggleMark(isFirst, mark) {
  const it = document.querySelector("[data-probe]");
  it.classList.toggle(mark);
  if (mark === "lit" && (it.wasPressed ??= it.ariaPressed === "true")) it.ariaPressed = !isFirst;
}

function toggleFocus(isFirst) {
  const it = document.querySelector("[data-probe]");
  if (isFirst) it.focus({ preventScroll: true }); else it.blur();
}

function boxesOfWords() {
  const walker = document.createTreeWalker(document.querySelector("[data-probe]"), NodeFilter.SHOW_TEXT);
  const range = new Range(), boxes = [];
  while (walker.nextNode()) {
    range.selectNode(walker.currentNode);
    const isShown = walker.currentNode.parentElement.getBoundingClientRect().width > 1;
    if (isShown && walker.currentNode.data.trim()) boxes.push(range.getClientRects()[0].toJSON());
  }

  return boxes;
}

const marks = [
  "td.counted", "td.target", "tr.twin", ".remark.lit", ".remark.is-broken", ".neighbor.asked",
  "a.is-begun", "a.is-solved", "tr.compared", ".pair.clashing",
];
const controls = "button:enabled, a, [tabindex='0'], #notes";
const worded = "button:enabled:not(.blind), a, .twin:not(.aside) th, .compared th";

// Whatever else is true of an element, each of its marks shows, and so do its words and its focus.
async function checkScene(tab, where, done) {
  for (const selector of marks) {
    const mark = selector.split(".").at(-1);
    for await (const kind of eachKind(tab, selector, done)) {
      done.add(selector);
      expect(await shows(tab, toggleMark, mark), `${where}: nothing shows "${mark}" on ${kind}`);
    }
  }

  // After a key, the browser shows the focus.
  await tab.press("Shift");
  await tab.run(() => document.activeElement.blur());
  for await (const kind of eachKind(tab, controls, done)) {
    expect(await shows(tab, toggleFocus), `${where}: nothing shows the focus on ${kind}`);
  }

  for await (const kind of eachKind(tab, worded, done)) {
    await tab.hover("[data-probe]");
    let ratio = Infinity;
    for (const box of await tab.run(boxesOfWords)) {
      ratio = Math.min(ratio, contrastOfWords(await pictureOf(tab, box)));
    }

    expect(ratio >= 4.5, `${where}: words have a contrast of ${ratio.toFixed(1)} on ${kind}`);
  }
}

async function checkScheme(open, scheme) {
  for (const check of [checkPickedRemark, checkFirstHint]) {
    const tab = await open("/", { scheme, forcedColors: true });
    await check(tab, scheme);
    await tab.close();
  }

  for (const width of [1280, 360]) {
    const noted = await open("/", { scheme, forcedColors: true, width, height: 1500 });
    await checkPlaces(noted, `${scheme}, ${width} wide`);
    await noted.close();

    const done = new Set();
    for (const [name, steps] of Object.entries(scenes)) {
      const tab = await open("/", { scheme, forcedColors: true, width, height: 1500 });
      await play(tab, steps);
      await checkScene(tab, `${scheme}, ${width} wide, ${name}`, done);
      await tab.close();
    }

    for (const selector of marks) expect(done.has(selector), `no scene has ${selector}`);
  }
}

await Promise.all(["light", "dark"].map(scheme =>
  withBrowser(process.env.SITE, open => checkScheme(open, scheme))));
