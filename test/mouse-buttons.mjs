#!/usr/bin/env node
// A page test's mouse can't hold two buttons at once.
import assert from "node:assert/strict"
import { test } from "node:test"
import { withChromium } from "./support/chromium.mjs"
import { narrowsMatch, setOut, settle } from "./support/play.mjs"

// These are points of the stage, which is 1200 wide.
const porter = [80, 356]
const a2 = [216, 356]

// Runs in the page.
function inWindow(x, y) {
  const { left, top, width } = document.querySelector("canvas").getBoundingClientRect()
  return { x: left + x * width / 1200, y: top + y * width / 1200 }
}

// `buttons` are those that are down afterward, where the left is 1 and the middle is 4.
async function mouse(tab, type, button, buttons, at) {
  const point = await tab.run(inWindow, ...at)
  await tab.send("Input.dispatchMouseEvent", { type, button, buttons, clickCount: 1, ...point })
}

test("a drag to a slab takes no step, though another button went down on that slab first", () =>
  withChromium(async open => {
    const tab = await open()
    await tab.resize(1280, 900)
    await tab.visit(tab.game)
    await setOut(tab, narrowsMatch)
    for (const [from, entries] of [[porter, 0], [a2, 2]]) {
      await mouse(tab, "mousePressed", "middle", 4, a2)
      await mouse(tab, "mousePressed", "left", 5, from)
      await mouse(tab, "mouseReleased", "left", 4, a2)
      await mouse(tab, "mouseReleased", "middle", 0, a2)
      await settle(tab)
      assert.equal((await tab.texts(".logbook li")).length, entries)
    }
  }))
