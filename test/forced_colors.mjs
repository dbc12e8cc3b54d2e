#!/usr/bin/env node
// Looks at the built page's pixels with forced colors on, in the light scheme and in the dark.
import { withBrowser } from "./support/browser.mjs";
import { contrast, contrastOfWords, isClear, pictureOf } from "./support/pixels.mjs";

function expect(holds, complaint) {
  if (holds) return;
  console.error(`failed: ${complaint}`);
  process.exitCode = 1;
}

// Lists the blinds that the steps put a mark on, as in "tea B". Dimming one doesn't mark it.
async function blindsMarkedBy(tab, steps) {
  const names = ["well", "tea", "shopping", "cat", "doctor"]
    .flatMap(message => [..."ABCD"].map(letter => `${message} ${letter}`));
  const boxes = await tab.boxes("tbody td"), before = [], marked = [];
  const [page] = await pictureOf(tab, { x: 0, y: 0, width: 1, height: 1 });
  for (const box of boxes) before.push(await pictureOf(tab, box));
  await steps();
  for (const [index, box] of boxes.entries()) {
    const inked = (await pictureOf(tab, box))
      .filter((shade, at) => contrast(before[index][at], page) < 1.5 && contrast(shade, page) >= 3);
    if (isClear(inked.length, box)) marked.push(names[index]);
  }

  return marked.join(", ");
}

async function checkPickedRemark(tab, where) {
  const marked = await blindsMarkedBy(tab, () => tab.click(".neighbor-1 .remark"));
  expect(
    marked === "well B, well C, well D, shopping B, shopping C, shopping D",
    `${where}: Miss Pym's first remark marks [${marked}]`,
  );

  const [words] = await tab.boxes(".neighbor-1 .remark .message-name");
  const ratio = contrastOfWords(await pictureOf(tab, words));
  expect(ratio >= 4.5, `${where}: her words have a contrast of ${ratio.toFixed(1)}`);
}

async function checkFirstHint(tab, where) {
  const marked = await blindsMarkedBy(tab, async () => {
    await tab.click(".hint");
    await tab.click(".hint");
  });
  expect(marked === "well A, well B, tea A, tea B", `${where}: the first hint marks [${marked}]`);
}

await withBrowser(process.env.SITE, async open => {
  for (const scheme of ["light", "dark"]) {
    for (const check of [checkPickedRemark, checkFirstHint]) {
      const tab = await open("/", { scheme, forcedColors: true });
      await check(tab, scheme);
      await tab.close();
    }
  }
});
