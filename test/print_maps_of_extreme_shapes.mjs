#!/usr/bin/env node
// Prints maps of the most extreme shapes, under the tallest headings, with a key and with none.
import { withTab } from "./helpers/browser.mjs"
import { printMap } from "./helpers/prints.mjs"
import { numbered, plantedTrial } from "./helpers/trials.mjs"

// The last takes three lines on any paper.
const names = ["I", "W".repeat(40), `W ${"W".repeat(38)}`]

await withTab(async tab => {
  // The warning of an unreadable save is printed between the name and the map.
  await tab.open(plantedTrial(1, 1, ["Wye"]))
  await tab.evaluate(`localStorage.setItem(Object.keys(localStorage).find(it => /trial$/.test(it)), "{")`)
  await tab.evaluate("location.reload()")
  await tab.texts(".alert", "can't be read")
  await printMap(tab)

  for (const [rows, columns] of [[1, 1], [1, 30], [30, 1], [9, 15], [18, 30], [30, 30]]) {
    for (const [i, name] of names.entries()) {
      const trial = plantedTrial(rows, columns, numbered("Wye 24-", 20), i === 0 ? 0 : 20)
      await tab.open({ ...trial, name, varieties: i === 0 ? [] : trial.varieties })
      await printMap(tab)
    }
  }
})
