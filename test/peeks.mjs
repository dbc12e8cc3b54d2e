#!/usr/bin/env node
// Checks that the view of the house keeps its size, however much room the words round it take.
import { withBrowser } from "./support/browser.mjs";
import { expect } from "./support/expect.mjs";
import { describe, expectAllInside } from "./support/sight.mjs";

const widths = [320, 340, 360, 390, 430, 521, 621, 760, 761, 900, 1001, 1261, 1920];

// No table gives a longer caption than this.
const longestCaption = "By your table, “Cat is out” looks just like “All is well”, “Come for tea”, " +
  "“Out of milk” and “Get a doctor” from here.";

async function checkEveryWidth(tab, device, name) {
  for (const width of widths) {
    await tab.resize(width, 568);
    const where = `${name}, ${describe({ ...device, width, height: 568 })}`;
    const [scene] = await tab.boxes(".scene"), frames = await tab.boxes(".scene .frame");
    expect(scene.height >= 130, `${where}: the view is ${scene.height} high`);
    expect(
      frames.length > 0 && frames.every(frame => scene.left < frame.left && frame.right < scene.right),
      `${where}: a window is outside the view`,
    );

    // The drawing could shrink inside a box that's tall enough.
    const drawn = await tab.run(() => {
      const scene = document.querySelector(".scene");
      return scene.getScreenCTM().d * scene.viewBox.baseVal.height;
    });
    expect(drawn > 129.9, `${where}: the house is drawn ${drawn} high`);
    await expectAllInside(tab, ".picture, .outlook header", where);
  }
}

// The widest house is drawn the smallest.
async function checkPictures(open, device) {
  const tab = await open("/?street=juniper&code=7", device);
  for (let speaker = 0; speaker < 5; speaker++) {
    await tab.press("p");
    await checkEveryWidth(tab, device, `doorstep ${speaker + 1}`);
  }

  await tab.run(words => { document.querySelector(".caption").textContent = words; }, longestCaption);
  await checkEveryWidth(tab, device, "the longest caption");

  for (let press = 0; press < 25 * 4; press++) await tab.press("h");
  await checkEveryWidth(tab, device, "the win");
  await tab.close();
}

await Promise.all([false, true].map(touch => withBrowser(process.env.SITE, async open => {
  for (const fontSize of [16, 24]) await checkPictures(open, { fontSize, touch });
})));
