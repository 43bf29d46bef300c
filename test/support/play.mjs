// Plays the game in a tab from chromium.mjs.

export const narrowsMatch = { water: "narrows", rival: "wily", kind: "two_legs", number: 45 }

// Waits until there's something for the person to do.
export function settle(tab) {
  return tab.until(() => /Your move|is over/.test(document.querySelector(".turn h2").textContent))
}

export async function setOut(tab, { water, rival, kind, number, pageGoesFirst = false }) {
  await tab.click("New crossing")
  await tab.run((values, isTicked) => {
    for (const [i, field] of document.querySelectorAll("dialog :is(select, [inputmode])").entries()) {
      field.value = values[i]
      for (const name of ["input", "change"]) field.dispatchEvent(new Event(name, { bubbles: true }))
    }

    const box = document.querySelector("dialog [type=checkbox]")
    if (box.checked != isTicked) box.click()
  }, [water, rival, kind, number], pageGoesFirst)
  await tab.click("Set out")
  await settle(tab)
}

export async function walk(tab, title, places) {
  for (const place of places) {
    await tab.click(title)
    await tab.click(`To ${place}`)
    await settle(tab)
  }
}
