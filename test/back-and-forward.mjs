#!/usr/bin/env node
// After another site, Chromium loads the game in a new process, with its own copy of the tab's
// session storage. A page test can't leave the site and come back like that.
import assert from "node:assert/strict"
import { test } from "node:test"
import { withChromium } from "./support/chromium.mjs"
import { march, setOut, theMatch } from "./support/play.mjs"

test("Back keeps the steps and the hint that came after a visit to another site", () =>
  withChromium(async open => {
    const tab = await open()
    await tab.visit(tab.game)
    await setOut(tab, theMatch)
    await march(tab, "Hauler", ["A1"])
    await tab.run(() => window.isFirstVisit = true)
    await tab.visit(tab.otherSite)
    await tab.visit(tab.game)
    await march(tab, "Porter", ["A2", "B2"])
    await tab.click("Hint")
    await tab.go(-1)
    await tab.go(-1)
    assert(await tab.run(() => window.isFirstVisit), "the back/forward cache is off")
    for (let round = 0; round < 2; round++) {
      assert.equal((await tab.texts(".logbook li")).length, 6)
      assert.deepEqual(await tab.texts(".standing"), ["Leg 1 of 2 · You 0, the page 0 · Practice"])
      await tab.reload()
    }
  }))
