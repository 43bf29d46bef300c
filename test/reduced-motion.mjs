#!/usr/bin/env node
// A page test reads a pixel at a time, so it can't compare whole pictures.
import assert from "node:assert/strict"
import { test } from "node:test"
import { setTimeout as sleep } from "node:timers/promises"
import { withChromium } from "./support/chromium.mjs"

// Runs in the page. It waits two frames, so that the canvas has been drawn since it was called.
async function picture() {
  for (let frame = 0; frame < 2; frame++) await new Promise(requestAnimationFrame)
  return document.querySelector("canvas").toDataURL()
}

test("left alone, the picture is still just when the browser is set to reduce motion", () =>
  withChromium(async open => {
    const tab = await open()
    await tab.resize(1280, 900)
    for (const [value, isStill] of [["reduce", true], ["no-preference", false]]) {
      const features = [{ name: "prefers-reduced-motion", value }]
      await tab.send("Emulation.setEmulatedMedia", { features })
      await tab.visit(tab.game)
      const first = await tab.run(picture)
      await sleep(1000)
      assert.equal(await tab.run(picture) == first, isStill, value)
    }
  }))
