#!/usr/bin/env node
// The built page has to find swaps when its worker can't be loaded, and to say so if it then leaves
// some untried. A page test can't show that, since its worker always starts, even offline. So this
// serves the site to Chromium itself.
import assert from "node:assert/strict"
import { withTab } from "./helpers/browser.mjs"
import { openPlan } from "./helpers/dialogs.mjs"

// A row of plants, each as [block, entry], in the largest grid. Only `usable` plots can be used.
function trialOfSize(usable, row) {
  const plots = Array.from({ length: 900 }, (_, at) => ({ ground: at < usable ? "dry" : "unusable" }))
  row.forEach(([block, entry], at) => Object.assign(plots[at], { block, plant: { entry } }))
  const varieties = [...new Set(row.map(([, entry]) => entry))]
    .map(entry => ({ entry, name: `V${entry}`, plants: 2 }))
  return { name: "Sized", varieties, field: { rows: 30, columns: 30, plots } }
}

const notEverySwap = "The search didn't try every swap, since this field has over 200 usable plots."

// What a trial, or else the example, is offered for its first problem, and as a plan.
const swapsShown = (worker, trial) => withTab(async (tab, server) => {
  if (trial) await tab.open(trial)
  const suggestions = await tab.texts(".no-swap, .partial, .suggestion .swap")
  await openPlan(tab)
  const plan = await tab.texts("dialog p:not([aria-busy], .gains), dialog .swap")
  assert.ok(server.workerRequests > 0, "The page never asked for its worker.")
  return { suggestions, plan }
}, { worker })

const usual = await swapsShown("served")
assert.equal(usual.suggestions.length, 2)
assert.match(usual.suggestions[0], /Links 231 more pairs\./)
assert.ok(usual.plan.length > 2)

assert.deepEqual(await swapsShown("missing"), usual)
assert.deepEqual(await swapsShown("dropped"), usual)

// On a field of over 200 usable plots, it says that its search was shorter.
for (const usable of [200, 201]) {
  const notes = usable > 200 ? [notEverySwap] : []
  const linkable = trialOfSize(usable, [[0, 1], [0, 1], [0, 2], [1, 3], [1, 4]])
  const full = await swapsShown("served", linkable)
  assert.match(full.suggestions[0], /Links 4 more pairs\./)
  assert.deepEqual(await swapsShown("missing", linkable), {
    suggestions: [...notes, ...full.suggestions],
    plan: [...notes, ...full.plan],
  })

  const stuck = trialOfSize(usable, [[0, 1], [0, 2], [1, 3], [1, 4]])
  const ending = notes[0] ?? "Try adding plants, or redrawing the blocks."
  assert.deepEqual(await swapsShown("missing", stuck), {
    suggestions: [`No harmless swap was found. ${ending}`],
    plan: [
      ...notes,
      "No swap was found that helps without mixing a block or leaving a variety worse off.",
      "That leaves 2 of 6 pairs linked, and 5 problems.", // Each plant is on the edge too.
      "Swaps can't mend everything. Try a fresh layout",
    ],
  })
}
