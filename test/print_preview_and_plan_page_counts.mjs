#!/usr/bin/env node
// Counts the pages that a preview and a plan take, while a long list of problems lies under them.
import assert from "node:assert/strict"
import { withTab } from "./helpers/browser.mjs"
import { closeDialog, openPlan, openPreview } from "./helpers/dialogs.mjs"
import { printPlan, printPreview } from "./helpers/prints.mjs"
import { numbered } from "./helpers/trials.mjs"

// Each variety's two plants are side by side, and each square of 2 by 2 is a block.
const pairs = {
  name: "The pairs",
  varieties: numbered("Wye 24-", 40).map((name, i) => ({ entry: i + 1, name, plants: 2 })),
  field: {
    rows: 10,
    columns: 8,
    plots: Array.from({ length: 80 }, (_, at) => ({
      ground: at < 64 ? "dry" : "wet",
      block: Math.floor(at / 16) * 4 + Math.floor(at % 8 / 2),
      plant: { entry: Math.floor(at / 2) + 1 },
    })),
  },
}

// The counts are for A4 and Letter upright, and then for both in landscape.
await withTab(async tab => {
  await tab.open(pairs)
  assert.deepEqual(await openPreview(tab, 7), ["20 now, 780 after", "71 now, 0 after"])
  assert.deepEqual(await printPreview(tab), [1, 1, 2, 2])
  await closeDialog(tab)

  assert.deepEqual(await openPlan(tab), ["That leaves 180 of 780 pairs linked, and 31 problems."])
  assert.deepEqual(await printPlan(tab), [2, 2, 3, 3])
  assert.deepEqual(await tab.texts("dialog footer button"), ["Close", "Make 16 swaps"])
})

await withTab(async tab => {
  await openPlan(tab)
  assert.equal((await tab.texts("dialog li")).length, 4)
  assert.deepEqual(await printPlan(tab), [1, 1, 1, 1])
})
