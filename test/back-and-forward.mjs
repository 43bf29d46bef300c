#!/usr/bin/env node
// After another site, Chromium loads the game in a new process, with its own copy of the tab's
// session storage. A page test can't leave the site and come back like that.
import assert from "node:assert/strict"
import { test } from "node:test"
import { withChromium } from "./support/chromium.mjs"
import { narrowsMatch, setOut, settle, walk } from "./support/play.mjs"

test("Back keeps the steps and the hint that came after a visit to another site", () =>
  withChromium(async open => {
    const tab = await open()
    await tab.visit(tab.game)
    await setOut(tab, narrowsMatch)
    await walk(tab, "Hauler", ["A1"])
    await tab.run(() => window.isFirstVisit = true)
    await tab.visit(tab.otherSite)
    await tab.visit(tab.game)
    await walk(tab, "Porter", ["A2", "B2"])
    await tab.click("Hint")
    await tab.go(-1)
    await tab.go(-1)
    assert(await tab.run(() => window.isFirstVisit), "the back/forward cache is off")
    for (let round = 0; round < 2; round++) {
      assert.equal((await tab.texts(".logbook li")).length, 6)
      assert.deepEqual(await tab.texts(".standing"), ["Leg 1 of 2 · You 0, the page 0 · Practice"])
      await tab.reload()
    }
  }))

const soundCrossing = { water: "sound", rival: "gentle", kind: "one_crossing", number: 155 }

function game(tab) { return tab.texts(".setup, .standing, .ending, .record li, .logbook li") }

// Gives a function that draws one of a list's items, in an order that the seed repeats.
function drawing(seed) {
  return items => items[(seed = seed * 48271 % 2147483647) % items.length]
}

async function step(tab, draw) {
  await tab.click(draw(await tab.texts(".choice, .ending button:first-child")))
  await settle(tab)
}

const changes = [
  step,
  step,
  tab => tab.click("Hint"),
  tab => tab.click("Undo"),
  (tab, draw) => setOut(tab, { ...narrowsMatch, pageGoesFirst: draw([true, false]) }),
]

async function returnByAddress(tab, draw) {
  await tab.visit(draw([tab.otherPage, tab.otherSite, tab.otherSite]))
  await tab.visit(tab.game)
}

// Goes to one of the tab's other visits, at one jump or an entry at a time.
async function goThroughHistory(tab, draw) {
  const { currentIndex, entries } = await tab.send("Page.getNavigationHistory")
  const distances = entries.flatMap(({ url }, i) => url == tab.game ? [i - currentIndex] : [])
  const distance = draw(distances.filter(it => it != 0))
  if (draw([true, false])) return tab.go(distance)
  for (let i = 0; i < Math.abs(distance); i++) await tab.go(Math.sign(distance))
}

const returns = [
  returnByAddress,
  goThroughHistory,
  goThroughHistory,
  goThroughHistory,
  tab => tab.reload(),
]

test("however a tab comes back, it shows the game that it last showed", { concurrency: true }, t =>
  Promise.all([1, 2].map(seed => t.test(`seed ${seed}`, () => withChromium(async open => {
    const [tab, other, draw] = [await open(), await open(), drawing(seed)]
    await other.visit(other.game)
    await tab.visit(tab.game)
    await returnByAddress(tab, draw)
    for (let round = 0; round < 16; round++) {
      await draw(changes)(tab, draw)
      const shown = await game(tab)
      if (draw([true, false])) await setOut(other, soundCrossing)
      await draw(returns)(tab, draw)
      assert.deepEqual(await game(tab), shown, `round ${round}`)
    }
  })))))

// A tab that's opened by a page starts with a copy of its session storage, as a duplicate does.
test("a tab and its duplicate each come back to their own game", () =>
  withChromium(async open => {
    const tab = await open()
    await tab.visit(tab.game)
    await setOut(tab, narrowsMatch)
    await tab.visit(tab.otherSite)
    await tab.visit(tab.game)
    await tab.go(-2)
    const duplicate = await tab.duplicate()
    assert.deepEqual(await game(duplicate), await game(tab))
    await walk(tab, "Hauler", ["A1"])
    await setOut(duplicate, soundCrossing)
    for (const either of [tab, duplicate]) {
      const shown = await game(either)
      await either.visit(either.otherSite)
      await either.go(-1)
      assert.deepEqual(await game(either), shown)
      await either.reload()
      assert.deepEqual(await game(either), shown)
    }
  }))

test("where the browser allows no storage, Back keeps the game that was left", () =>
  withChromium(async open => {
    const tab = await open()
    await tab.send("Page.enable")
    await tab.send("Page.addScriptToEvaluateOnNewDocument", {
      source: `for (const name of ["localStorage", "sessionStorage"]) {
        Object.defineProperty(window, name, { get() { throw new DOMException("", "SecurityError") } })
      }`,
    })
    await tab.visit(tab.game)
    await setOut(tab, narrowsMatch)
    await walk(tab, "Hauler", ["A1"])
    const shown = await game(tab)
    await tab.visit(tab.otherSite)
    await tab.visit(tab.game)
    assert.deepEqual(await tab.texts(".logbook li"), [])
    await tab.go(-2)
    assert.deepEqual(await game(tab), shown)
  }))
