#!/usr/bin/env node
// After the browser resets its graphics, the page looks just as it would have without the reset.
import assert from "node:assert/strict";
import { test } from "node:test";
import { withPage } from "./support/chromium.mjs";

// A checksum of each canvas's pixels, and the page's words.
function look(page) {
  return page.run(async () => {
    const pictures = [...document.querySelectorAll("canvas")].map(async canvas => {
      const digest = await crypto.subtle.digest("SHA-1", new TextEncoder().encode(canvas.toDataURL()));
      return new Uint32Array(digest).join();
    });

    return { pictures: await Promise.all(pictures), words: document.body.innerText };
  });
}

async function carryOnAfterPause(page, isReset) {
  await page.click("Start Monday's round");
  await page.wait(3);
  await page.click("Pause");
  if (isReset) await page.resetGraphics();
  await page.click("Carry on");
  await page.wait(2);
  assert.equal(await page.run(() => document.querySelector("#spare").textContent), "42");
  return look(page);
}

test("a round that was paused during the reset carries on with its road, and no trails", async () => {
  assert.deepEqual(
    await withPage(800, 500, page => carryOnAfterPause(page, true)),
    await withPage(800, 500, page => carryOnAfterPause(page, false)),
  );
});

// How to get to each screen from the menu.
const screens = {
  async "the menu"() {},
  async "a round"(page) {
    await page.click("Start Monday's round");
    await page.wait(3);
  },
  async "the pause card"(page) {
    await screens["a round"](page);
    await page.click("Pause");
  },
  async "a report"(page) {
    await page.click("Start Monday's round");

    // The round goes by much faster if the lane isn't drawn.
    await page.run(() => void (document.querySelector("#lane").style.display = "none"));
    await page.wait(78);
    await page.run(() => void (document.querySelector("#lane").style.display = ""));
    await page.wait(1);
    assert.ok(await page.run(() => document.querySelector("#verdict") !== null));
  },
};

for (const [name, reach] of Object.entries(screens)) {
  test(`on ${name}, every canvas is as it was, after each of two resets`, () =>
    withPage(320, 240, async page => {
      await reach(page);
      const before = await look(page);
      for (let resets = 0; resets < 2; resets++) {
        await page.resetGraphics();
        assert.deepEqual(await look(page), before);
      }
    }));
}
