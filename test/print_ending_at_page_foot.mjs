#!/usr/bin/env node
// A margin or a padding takes a sheet to itself only if the print ends just above the foot of a page,
// which few trials do. So this pushes each kind of print down until its end goes over the foot.
import assert from "node:assert/strict"
import { withTab } from "./helpers/browser.mjs"
import { closeDialog, openLabels, openPlan, openPreview } from "./helpers/dialogs.mjs"
import { papers } from "./helpers/papers.mjs"
import { printLabels, printMap, printPlan, printPreview } from "./helpers/prints.mjs"
import { numbered, plantedTrial } from "./helpers/trials.mjs"

async function pushOverFoot(tab, selector, print) {
  async function pagesAt(pixels) {
    await tab.evaluate(`document.querySelector("${selector}").style.marginTop = "${pixels}px"`)
    return (await print(tab, [papers[0]]))[0]
  }

  // Halving ends at the first push that takes a second page, and printing checks that it isn't blank.
  let [fits, spills] = [0, 850]
  assert.deepEqual([await pagesAt(fits), await pagesAt(spills)], [1, 2])
  while (spills - fits > 1 / 4) {
    const middle = (fits + spills) / 2
    if (await pagesAt(middle) === 1) fits = middle
    else spills = middle
  }
}

await withTab(async tab => {
  await openPlan(tab)
  await pushOverFoot(tab, "dialog ol", printPlan)
  await closeDialog(tab)
  await openPreview(tab, 1)
  await pushOverFoot(tab, ".still-map", printPreview)
  await closeDialog(tab)

  await tab.open(plantedTrial(1, 30, numbered("Wye 24-", 40), 12))
  await pushOverFoot(tab, ".printed-key", printMap)
  await openLabels(tab)
  await pushOverFoot(tab, "dialog .stakes", printLabels)
})
