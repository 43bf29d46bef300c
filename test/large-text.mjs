#!/usr/bin/env node
// The browser's font size is a setting that a page test can't change.
import assert from "node:assert/strict"
import { test } from "node:test"
import { withChromium } from "./support/chromium.mjs"
import { narrowsMatch, setOut, settle, walk } from "./support/play.mjs"

// Runs in the page, and lists what's wrong with it.
function faults(size) {
  const found = []
  const status = document.querySelector(".prompt")
  if (status.offsetWidth < 250) found.push(`the status line is ${status.offsetWidth} wide`)
  if (parseFloat(getComputedStyle(status).fontSize) < size * 0.875) found.push("its text has shrunk")
  for (const box of document.querySelectorAll("html, dialog, section, ol, .tools, .walker")) {
    if (box.scrollWidth > box.clientWidth) found.push(`${box.className} ${box.localName} is too wide`)
  }

  return found
}

// Runs in the page, and says where each party is from the status line.
function placeOfParties() {
  const { bottom } = document.querySelector(".prompt").getBoundingClientRect()
  const parties = [...document.querySelectorAll(".party")]
  return parties.map(party => party.getBoundingClientRect().top < bottom ? "beside" : "below")
}

async function expectRoom(tab, sizes, widths) {
  const found = []
  for (const size of sizes) {
    await tab.send("Page.setFontSizes", { fontSizes: { standard: size } })
    for (const width of widths) {
      await tab.resize(width, 768)
      for (const fault of await tab.run(faults, size)) found.push(`size ${size} at ${width}: ${fault}`)
    }
  }

  assert.deepEqual(found, [])
}

test("at sizes 20 and 24, the status line has room and nothing scrolls sideways", () =>
  withChromium(async open => {
    const tab = await open()
    await tab.visit(tab.game)
    await setOut(tab, narrowsMatch)
    await expectRoom(tab, [20, 24], [375, 961, 1024, 1366, 1920])
  }))

test("at sizes 12 and 16, the parties move below the status line as the window narrows to 960", () =>
  withChromium(async open => {
    const tab = await open()
    await tab.visit(tab.game)
    for (const size of [12, 16]) {
      await tab.send("Page.setFontSizes", { fontSizes: { standard: size } })
      for (const [width, place] of [[961, "beside"], [960, "below"]]) {
        await tab.resize(width, 768)
        assert.deepEqual(await tab.run(placeOfParties), [place, place], `size ${size} at ${width}`)
      }
    }
  }))

test("every screen has room at sizes from 16 to 24, in windows from 375 to 1920 wide", () =>
  withChromium(async open => {
    const tab = await open()
    const sweep = () => expectRoom(tab, [16, 18, 21, 24], [375, 480, 701, 800, 961, 1100, 1366, 1920])
    await tab.visit(tab.game)
    await setOut(tab, narrowsMatch)
    await tab.click("Hint")
    await tab.click("Keys")
    await walk(tab, "Hauler", ["A1"])
    await walk(tab, "Porter", ["A2", "B2", "C2", "D1", "E2"])
    assert.deepEqual(await tab.texts(".finish"), ["Finish for me"])
    await sweep()

    await walk(tab, "Porter", ["the east bank"])
    await sweep()

    await tab.click("Play the return leg")
    await settle(tab)
    await walk(tab, "Hauler", ["A1"])
    await walk(tab, "Porter", ["A2", "B2"])
    assert.deepEqual(await tab.texts(".ending h2"), ["The match is a tie, 2 all"])
    await sweep()

    await tab.click("New crossing")
    await sweep()
  }))
