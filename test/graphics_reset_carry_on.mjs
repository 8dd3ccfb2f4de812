#!/usr/bin/env node
// After the browser resets its graphics, a round goes on just as it would have without the reset.
import assert from "node:assert/strict";
import { test } from "node:test";
import { withPage } from "./support/chromium.mjs";
import { assertAlike, look } from "./support/pictures.mjs";

async function carryOnAfterPause(page, isReset) {
  await page.click("Start Monday's round");
  await page.wait(3);
  await page.click("Pause");
  if (isReset) await page.resetGraphics();
  await page.click("Carry on");
  await page.wait(2);
  assert.equal(await page.run(() => document.querySelector("#spare").textContent), "42");
  return look(page);
}

test("a round that was paused during the reset carries on with its road, and no trails", async () => {
  assertAlike(
    await withPage(800, 500, page => carryOnAfterPause(page, true)),
    await withPage(800, 500, page => carryOnAfterPause(page, false)),
  );
});
