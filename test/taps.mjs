#!/usr/bin/env node
// Taps under a pinch, which a page test doesn't have. The rest are in site/src/state/hand.tests.
import assert from "node:assert/strict";
import { in_chromium } from "./support/chromium.mjs";

// Under this pinch, each of the window's pixels is three of the screen's.
async function a_pinch_does_not_widen_a_tap(tab) {
  await tab.write_card("Hi");
  const link = await tab.link();
  await tab.send("Emulation.setDeviceMetricsOverride", { width: 360, height: 740, deviceScaleFactor: 1, mobile: true });
  for (const [screen_pixels, is_tap] of [[8, true], [20, false]]) {
    await tab.visit(link);
    await tab.send("Emulation.setPageScaleFactor", { pageScaleFactor: 3 });
    await tab.until(() => visualViewport.scale == 3);
    const [x, y] = await tab.pixel_at(100, 360);
    await tab.drag([x, y], [x + screen_pixels / 3, y]);
    await tab.until(() => document.querySelector(".runner").ariaValueNow != "0");
    assert.equal(await tab.run(() => document.querySelector(".runner").ariaValueNow) == "100", is_tap);
  }
}

await in_chromium(a_pinch_does_not_widen_a_tap);
