// Prints a map, a preview, a plan or labels, and checks that it reaches the paper whole, at its full
// size, and with no blank page. Each gives its numbers of pages. A page test has the print styles,
// but no sheets, so these print to PDF and read that.
import assert from "node:assert/strict"
import { withTab } from "./browser.mjs"
import { closeDialog, openLabels } from "./dialogs.mjs"
import {
  checkEndsOn, checkNoneBlank, checkOnly, findInOrder, findMap, isWithin, squeezed, startOfMap, wordsOf,
} from "./pages.mjs"
import { margin, papers, printEach } from "./papers.mjs"

// The numbers and letters that a map has on the screen, and its size in the units of its drawing.
const mapOnScreen = (tab, selector) => tab.evaluate(`{
  const map = document.querySelector("${selector}"), { width, height } = map.viewBox.baseVal;
  ({ width, height, texts: [...map.querySelectorAll("text")].map(it => it.textContent) })
}`)

function checkFirstPage(page, name, map, paper, where) {
  const [title] = findInOrder([page], [name], where)
  assert.ok(title.runs.every(isWithin(margin, paper)), `${where} cuts the name off.`)
  const { runs, scale, foot } = findMap(page, map, paper, where)
  assert.ok(runs.every(it => it.y < title.runs.at(-1).y), `${where} isn't under its name.`)

  // Upright, it's as wide as the page less 12 points a side, unless it would be over 200 mm high.
  const [width, height] = [paper.width - 2 * margin, paper.height - 2 * margin]
  if (height > width) {
    const usual = Math.min((width - 24) / map.width, 567 / map.height)
    assert.ok(Math.abs(scale / usual - 1) < 0.02, `${where} isn't its usual size.`)
  } else {
    const share = Math.max((page[0].y - foot) / height, (map.width - 52) * scale / width)
    assert.ok(share > 2 / 3, `${where} fills too little of the page.`)
  }
}

// Gives the key's runs.
function findKey(pages, names, paper, where) {
  return findInOrder(pages, names, where).flatMap(({ text, page, runs }, i) => {
    assert.deepEqual(runs.map(it => it.size), runs.map(() => 9), `${where} has shrunk.`)

    // The number is just to the left of the name, and level with its middle.
    const middle = (runs[0].y + runs.at(-1).y) / 2
    const number = page.find(it => it.text === `${i + 1}` && it.size === 7.2
      && it.x < runs[0].x && runs[0].x - it.x < 20 && Math.abs(it.y - middle) < 3)
    assert.ok(number, `${where} has no number beside ${text}.`)
    assert.ok([number, ...runs].every(isWithin(margin, paper)), `${where} cuts ${text} off.`)
    return [number, ...runs]
  })
}

export async function printMap(tab, chosen = papers) {
  const [name] = await tab.texts("h1")
  const map = await mapOnScreen(tab, "#map")
  const [legend] = await tab.texts(".legend")
  const names = await tab.textsNow(".varieties .name")
  return printEach(tab, chosen, "map", (pages, paper, where) => {
    checkNoneBlank(pages, where)
    checkFirstPage(pages[0], name, map, paper, where)
    const key = findKey(pages, names, paper, where)
    const rest = wordsOf(pages.slice(1).flat().filter(it => !key.includes(it)))
    assert.ok(squeezed(legend).endsWith(rest), `${where} has more than its legend and key after page 1.`)
  })
}

export async function printPreview(tab, chosen = papers) {
  const map = await mapOnScreen(tab, ".still-map svg")
  const draw = await tab.evaluate(`document.querySelector("dialog input").value`)
  const figures = await tab.texts("dialog dt, dialog dd")
  const words = await tab.texts("dialog :is(h2, label, p)")
  return printEach(tab, chosen, "preview", (pages, paper, where) => {
    findInOrder([pages[0]], ["Draw number", draw, ...figures], where)
    const page = pages.find(it => startOfMap(it, map) >= 0)
    findMap(page ?? [], map, paper, where)
    checkEndsOn(page, pages, where)
    checkOnly(pages, [draw, ...figures, ...words, ...map.texts], where)
  })
}

export async function printPlan(tab, chosen = papers) {
  // The varieties' numbers are drawn after all else on their page.
  const numbers = await tab.textsNow("dialog .entry-chip")
  const swaps = await tab.evaluate(`[...document.querySelectorAll("dialog li")].map((swap, i) => {
    return i + 1 + "." + [...swap.querySelectorAll("b, small, p")].map(it => it.textContent).join("")
  })`)

  const opening = await tab.texts("dialog > :is(h2, p):has(~ .outcome)")
  const ending = await tab.texts("dialog .outcome, dialog .afresh-hint")
  const words = [...opening, ...swaps, ...ending]
  return printEach(tab, chosen, "plan", (pages, paper, where) => {
    checkEndsOn(findInOrder(pages, words, where).at(-1).page, pages, where)
    checkOnly(pages, [...words, ...numbers], where)
    assert.ok(pages.flat().every(isWithin(margin, paper)), `${where} is cut off.`)
  })
}

export async function printLabels(tab, chosen = papers) {
  const labels = await tab.texts("dialog .stakes li")
  return printEach(tab, chosen, "labels", (pages, paper, where) => {
    const found = findInOrder(pages, labels, where)
    assert.equal(new Set(found.map(it => it.page)).size, pages.length, `${where} have a spare page.`)
    for (const { text, runs } of found) {
      // These are the number, the name, the row and plot, and the small print.
      assert.deepEqual([...new Set(runs.map(it => it.size))], [16, 15, 9, 7.5], `${where} have shrunk.`)

      // A label has 3 mm of blank paper above and below its words.
      assert.ok(runs.every(isWithin(margin + 8.5, paper)), `${where} cut ${text} off.`)
    }
  })
}

// Prints the map and the labels of each of these trials.
export const printMapsAndLabels = trials => withTab(async tab => {
  for (const trial of trials) {
    await tab.open(trial)
    await printMap(tab)
    assert.equal((await openLabels(tab)).length, trial.field.plots.filter(it => it.plant).length)
    await printLabels(tab)
    await closeDialog(tab)
  }
})
