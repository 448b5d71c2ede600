#!/usr/bin/env node
// The built page has to lay out the largest field in good time, stay alive meanwhile, and give a draw
// the same layout with or without its worker. A page test has neither a real clock nor a way to
// lose the worker.
import assert from "node:assert/strict"
import { withTab } from "./helpers/browser.mjs"
import { askForLayout } from "./helpers/dialogs.mjs"

// An empty field of 30 by 30, in 48 blocks. Its last five rows are wet. Only `usable` plots can be
// used, and the first `standards` varieties are standards.
function emptyTrial({ varieties, usable = 900, standards = 0 }) {
  const plots = Array.from({ length: 900 }, (_, at) => at >= usable ? { ground: "unusable" } : {
    ground: at < 750 ? "dry" : "wet",
    block: Math.floor(at / 150) * 8 + Math.floor(at % 30 / 4),
  })

  return {
    name: "Empty",
    varieties: Array.from({ length: varieties }, (_, i) => {
      return { entry: i + 1, name: `V${i + 1}`, plants: 4, is_standard: i < standards }
    }),
    field: { rows: 30, columns: 30, plots },
  }
}

// V1 is a standard, and is painted once in each block, off the block's top row.
function trialWithPattern(size) {
  const trial = emptyTrial({ ...size, standards: 1 })
  const pattern = trial.field.plots.flatMap((plot, at) => {
    return plot.ground !== "unusable" && Math.floor(at / 30) % 5 === 1 && at % 30 % 4 === 1 ? [at] : []
  })

  for (const at of pattern) trial.field.plots[at].plant = { entry: 1 }
  trial.varieties[0].plants = pattern.length
  return { trial, pattern }
}

// Opens the dialog at draw 1, and then calls `use`.
const withDialog = (worker, trial, use) => withTab(async tab => {
  await tab.open(trial)
  await askForLayout(tab, 1)
  return use(tab)
}, { worker })

const shown = tab => tab.texts("dialog dd, dialog .refusal, .still-map .plot")

async function shownRoundStandards(tab) {
  await tab.evaluate(`document.querySelector("dialog [type=checkbox]").click()`)
  const [note] = await tab.texts(".left-in-place")
  return { note, figures: await tab.texts("dialog dd"), map: await tab.texts(".still-map .plot") }
}

await withDialog("served", emptyTrial({ varieties: 200 }), async tab => {
  const started = Date.now()
  assert.deepEqual((await shown(tab)).slice(0, 2), ["0 now, 19,900 after", "1 now, 0 after"])
  assert.ok(Date.now() - started < 20_000, "The preview took over 20 seconds.")
})

const { trial, pattern } = trialWithPattern({ varieties: 200 })
await withDialog("served", trial, async tab => {
  const started = Date.now()
  const { note, figures, map } = await shownRoundStandards(tab)
  assert.ok(Date.now() - started < 20_000, "The preview round standards took over 20 seconds.")
  assert.equal(note, "48 plants of standards are left where they are.")
  assert.deepEqual(figures, ["0 now, 19,900 after", "1 now, 0 after"])
  assert.deepEqual(map.flatMap((entry, at) => entry === "1" ? [at] : []), pattern)
})

// These standards can't be in every block, so the search goes on for seconds.
await withDialog("served", emptyTrial({ varieties: 200, standards: 200 }), async tab => {
  const seen = await tab.evaluate(`(async () => {
    const pause = () => new Promise(resolve => setTimeout(resolve, 200))
    await pause()
    const words = document.querySelector("dialog p").textContent
    document.querySelector("dialog footer button").click()
    await pause()
    return [words, document.querySelectorAll("dialog[open], #map .cone").length]
  })()`)

  assert.deepEqual(seen, ["Laying out…", 0])
})

const small = emptyTrial({ varieties: 40, usable: 200 })
const usual = await withDialog("served", small, shown)
assert.equal(usual[0], "0 now, 780 after")
assert.deepEqual(await withDialog("missing", small, shown), usual)

const patterned = trialWithPattern({ varieties: 40, usable: 200 }).trial
assert.deepEqual(
  await withDialog("missing", patterned, shownRoundStandards),
  await withDialog("served", patterned, shownRoundStandards),
)

await withDialog("missing", emptyTrial({ varieties: 40, usable: 201 }), async tab => {
  assert.match((await shown(tab)).join(), /^The page can't work in the background.*over 200 usable/)
  assert.deepEqual(await tab.texts("dialog footer button"), ["Close"])
})
