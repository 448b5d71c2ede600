#!/usr/bin/env node
// The built page has to go on working while it searches the largest field. A page test can't show
// that, since its clock stands still until the worker is done.
import assert from "node:assert/strict"
import { withTab } from "./helpers/browser.mjs"

// Two varieties in stripes, which have over 200,000 swaps to try.
const stripes = {
  name: "Stripes",
  varieties: [1, 2].map(entry => ({ entry, name: `V${entry}`, plants: 450 })),
  field: {
    rows: 30,
    columns: 30,
    plots: Array.from({ length: 900 }, (_, at) => ({ block: 0, plant: { entry: at % 2 + 1 } })),
  },
}

await withTab(async tab => {
  // What shows a moment after a step. A search that froze the page would have ended by then.
  const soonAfter = (step, selector) => tab.evaluate(`(async () => {
    ${step}
    await new Promise(resolve => setTimeout(resolve, 20))
    return [...document.querySelectorAll("${selector}")].map(it => it.textContent)
  })()`)

  await tab.open(stripes)
  await tab.click(/Establish/)
  const paint = `for (const [type, key] of [["keydown", "ArrowLeft"], ["keydown", " "], ["keyup", " "]]) {
    document.querySelector("#map").dispatchEvent(new KeyboardEvent(type, { key, bubbles: true }))
  }`

  assert.deepEqual(await soonAfter(paint, "#readout, .looking"), [
    "V1 · row 1, plot 1 · block A · edge · established",
    "Looking for swaps…",
  ])

  const clickForPlan = `Array.from(document.querySelectorAll("button"))
    .find(it => it.textContent === "Suggest swaps for all").click()`
  assert.deepEqual(await soonAfter(clickForPlan, "dialog p"), ["Looking for swaps…"])
  assert.deepEqual(await soonAfter(`document.querySelector("dialog button").click()`, "dialog[open]"), [])

  // Both searches do end, and neither says that it left swaps untried.
  assert.deepEqual(await tab.texts(".partial, .gains"), ["Parts V1 from V2.", "Parts V1 from V2."])
  await tab.evaluate(clickForPlan)
  assert.deepEqual(await tab.texts("dialog p:not([aria-busy])"), [
    "Every variety keeps its number of plots, and no established plant moves.",
    "Parts V1 from V2.",
    "That leaves 1 of 1 pair linked, and 0 problems.",
  ])
})
