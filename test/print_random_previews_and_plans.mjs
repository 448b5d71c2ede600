#!/usr/bin/env node
// Prints the previews and the plans of random trials. Most have too many plants for their field, so
// a preview's list of those that are left out may run over several pages.
import { withTab } from "./helpers/browser.mjs"
import { closeDialog, openPlan, openPreview } from "./helpers/dialogs.mjs"
import { printPlan, printPreview } from "./helpers/prints.mjs"
import { randomTrial } from "./helpers/trials.mjs"

await withTab(async tab => {
  for (const trial of Array.from({ length: 6 }, randomTrial)) {
    await tab.open(trial)
    await openPreview(tab, 1)
    await printPreview(tab)
    await closeDialog(tab)
    await openPlan(tab)
    await printPlan(tab)
    await closeDialog(tab)
  }
})
