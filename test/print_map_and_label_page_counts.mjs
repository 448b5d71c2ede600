#!/usr/bin/env node
// Counts the pages that some usual maps take, and the example's labels.
import assert from "node:assert/strict"
import { withTab } from "./helpers/browser.mjs"
import { closeDialog, openLabels } from "./helpers/dialogs.mjs"
import { printLabels, printMap } from "./helpers/prints.mjs"
import { numbered, plantedTrial } from "./helpers/trials.mjs"

const forty = numbered("Wye 24-", 40)

// The counts are for A4 and Letter upright, and then for both in landscape.
await withTab(async tab => {
  assert.deepEqual(await printMap(tab), [1, 1, 2, 2])
  assert.equal((await openLabels(tab)).length, 120)
  assert.deepEqual(await printLabels(tab), [4, 4, 4, 4])
  await closeDialog(tab)

  for (const [trial, counts] of [
    [plantedTrial(10, 14, forty), [1, 1, 2, 2]],
    [plantedTrial(12, 12, forty), [1, 2, 2, 2]],
    [{ ...plantedTrial(10, 14, forty), name: "W".repeat(40) }, [1, 1, 2, 2]],
    [plantedTrial(30, 14, forty), [1, 2, 2, 2]],
    [plantedTrial(30, 30, numbered("Wye 24-", 200)), [2, 2, 2, 2]],
    [plantedTrial(1, 1, ["Wye 24-1"]), [1, 1, 2, 2]],
    [plantedTrial(5, 30, forty), [1, 1, 1, 1]],
  ]) {
    await tab.open(trial)
    assert.deepEqual(await printMap(tab), counts, `"${trial.name}" takes the wrong number of pages.`)
  }
})
