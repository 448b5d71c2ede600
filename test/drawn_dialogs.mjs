#!/usr/bin/env node
// Prints the previews and the plans of drawn trials. Most have too many plants for their field, so
// a preview's list of those that are left out may run over several pages.
import { drawnTrial } from "./drawn_trials.mjs"
import { openPlan, openPreview, printPlan, printPreview, withTab } from "./paper.mjs"

await withTab(async tab => {
  for (const trial of Array.from({ length: 6 }, drawnTrial)) {
    await tab.open(trial)
    await openPreview(tab, 1)
    await printPreview(tab)
    await tab.click(/^Close$/)
    await openPlan(tab)
    await printPlan(tab)
    await tab.click(/^Close$/)
  }
})
