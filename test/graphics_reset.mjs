#!/usr/bin/env node
// After the browser resets its graphics, the page looks just as it would have without the reset.
import assert from "node:assert/strict";
import { test } from "node:test";
import { withPage } from "./support/chromium.mjs";

// Chromium doesn't always smooth an edge the same way twice, and a few of a picture's bytes have
// been seen to differ by up to 11. Ground that's missing differs by 255.
const edgeNoise = 16;

// Each canvas's pixels, and the page's words. Reading a canvas itself would take it off the GPU.
async function look(page) {
  const { pictures, words } = await page.run(() => ({
    pictures: [...document.querySelectorAll("canvas")].map(canvas => {
      const copy = new OffscreenCanvas(canvas.width, canvas.height).getContext("2d");
      copy.drawImage(canvas, 0, 0);
      return copy.getImageData(0, 0, canvas.width, canvas.height).data.join();
    }),
    words: document.body.innerText,
  }));

  return { pictures: pictures.map(picture => picture.split(",").map(Number)), words };
}

function assertAlike(seen, wanted) {
  assert.equal(seen.words, wanted.words);
  assert.equal(seen.pictures.length, wanted.pictures.length);
  for (const [index, picture] of wanted.pictures.entries()) {
    assert.ok(picture.some(byte => byte > 0), `canvas ${index} was blank to begin with`);
    const wrong = picture.filter((byte, at) => !(Math.abs(byte - seen.pictures[index][at]) <= edgeNoise));
    assert.equal(wrong.length, 0, `${wrong.length} bytes of canvas ${index} differ`);
  }
}

async function assertResetChangesNothing(page) {
  const before = await look(page);
  await page.resetGraphics();
  assertAlike(await look(page), before);
}

async function carryOnAfterPause(page, isReset) {
  await page.click("Start Monday's round");
  await page.wait(3);
  await page.click("Pause");
  if (isReset) await page.resetGraphics();
  await page.click("Carry on");
  await page.wait(2);
  assert.equal(await page.run(() => document.querySelector("#spare").textContent), "42");
  return look(page);
}

test("a round that was paused during the reset carries on with its road, and no trails", async () => {
  assertAlike(
    await withPage(800, 500, page => carryOnAfterPause(page, true)),
    await withPage(800, 500, page => carryOnAfterPause(page, false)),
  );
});

test("a reset changes no canvas behind the menu, and nor does a second one in a round", () =>
  withPage(320, 240, async page => {
    await assertResetChangesNothing(page);
    await page.click("Start Monday's round");
    await page.wait(3);
    await assertResetChangesNothing(page);
  }));

test("a reset changes no canvas under the pause card, and nor does a second one on a report", () =>
  withPage(320, 240, async page => {
    await page.click("Start Monday's round");
    await page.click("Pause");
    await assertResetChangesNothing(page);
    await page.click("Carry on");

    // The round goes by much faster if the lane isn't drawn.
    await page.run(() => void (document.querySelector("#lane").style.display = "none"));
    await page.wait(78);
    await page.run(() => void (document.querySelector("#lane").style.display = ""));
    await page.wait(1);
    assert.ok(await page.run(() => document.querySelector("#verdict") !== null));
    await assertResetChangesNothing(page);
  }));
