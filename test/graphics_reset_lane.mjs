#!/usr/bin/env node
// A graphics reset changes nothing on the menu or in a round.
import { test } from "node:test";
import { withPage } from "./support/chromium.mjs";
import { assertResetChangesNothing } from "./support/pictures.mjs";

test("a reset changes no canvas behind the menu, and nor does a second one in a round", () =>
  withPage(320, 240, async page => {
    await assertResetChangesNothing(page);
    await page.click("Start Monday's round");
    await page.wait(3);
    await assertResetChangesNothing(page);
  }));
