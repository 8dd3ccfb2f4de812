#!/usr/bin/env node
// A graphics reset changes nothing on the pause card or a report.
import assert from "node:assert/strict";
import { test } from "node:test";
import { withPage } from "./support/chromium.mjs";
import { assertResetChangesNothing } from "./support/pictures.mjs";

test("a reset changes no canvas under the pause card, and nor does a second one on a report", () =>
  withPage(320, 240, async page => {
    await page.click("Start Monday's round");
    await page.click("Pause");
    await assertResetChangesNothing(page);
    await page.click("Carry on");

    // The round goes by much faster if the lane isn't drawn.
    await page.run(() => void (document.querySelector("#lane").style.display = "none"));
    await page.wait(78);
    await page.run(() => void (document.querySelector("#lane").style.display = ""));
    await page.wait(1);
    assert.ok(await page.run(() => document.querySelector("#verdict") !== null));
    await assertResetChangesNothing(page);
  }));
