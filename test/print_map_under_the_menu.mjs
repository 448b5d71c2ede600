#!/usr/bin/env node
// An open dialog is usually printed in place of the page. The menu and its dialogs aren't.
import assert from "node:assert/strict"
import { withTab } from "./helpers/browser.mjs"
import { papers } from "./helpers/papers.mjs"
import { readPages } from "./helpers/pdf.mjs"
import { printMap } from "./helpers/prints.mjs"

const [a4] = papers

await withTab(async tab => {
  assert.deepEqual(await printMap(tab, [a4]), [1])
  const usual = readPages(await tab.print(a4))

  async function openMenu() {
    await tab.evaluate(`document.querySelector("[aria-label=More]").click()`)
    await tab.texts("[role=menu]", "Name and size")
  }

  await openMenu()
  assert.deepEqual(readPages(await tab.print(a4)), usual, "The menu changes the print.")

  for (const [item, title] of [["Name and size…", "Name and size"], ["New trial…", "Start a new trial"]]) {
    await tab.evaluate(`[...document.querySelectorAll("[role=menuitem]")]
      .find(it => it.textContent === "${item}").click()`)
    await tab.texts("dialog[open] h2", title)
    assert.deepEqual(readPages(await tab.print(a4)), usual, `"${title}" changes the print.`)
    await tab.click(/^Cancel$/)
    await openMenu()
  }
})
