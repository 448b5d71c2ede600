// Checks that a print reaches the paper whole, at its full size, and with no blank page. A page test
// has the print styles, but no sheets, so this prints to PDF and reads that.
import assert from "node:assert/strict"
import { openTab, serve, startBrowser } from "./browser.mjs"
import { readPages } from "./pdf.mjs"

// In points. The margin is Chromium's own, rounded down.
const upright = [
  { name: "A4", width: 595.3, height: 841.9 },
  { name: "Letter", width: 612, height: 792 },
]
const landscape = upright.map(({ name, width, height }) => {
  return { name: `${name} in landscape`, width: height, height: width }
})
export const papers = [...upright, ...landscape]
const margin = 27

export const numbered = (stem, count) => Array.from({ length: count }, (_, i) => `${stem}${i + 1}`)

export function plantedTrial(rows, columns, names, planted = rows * columns) {
  const plots = Array.from({ length: rows * columns }, (_, at) => {
    return { block: Math.floor(at / 18), plant: at < planted ? { entry: at % names.length + 1 } : undefined }
  })

  return {
    name: `${rows} by ${columns}, to ${names.at(-1)}`.slice(0, 40).trim(),
    varieties: names.map((name, i) => ({ entry: i + 1, name, plants: 900 })),
    field: { rows, columns, plots },
  }
}

// Spaces are lost where a line wraps.
const squeezed = text => text.replace(/\s/g, "")
const wordsOf = runs => squeezed(runs.map(it => it.text).join(""))

// Finds each text in turn, whole on one page, and gives that page and the text's own runs.
function findInOrder(pages, texts, context) {
  let page = 0, from = 0
  return texts.map(text => {
    for (; page < pages.length; page += 1, from = 0) {
      for (; from < pages[page].length; from += 1) {
        let rest = squeezed(text), to = from
        while (rest && to < pages[page].length && rest.startsWith(squeezed(pages[page][to].text))) {
          rest = rest.slice(squeezed(pages[page][to++].text).length)
        }

        if (rest) continue
        const runs = pages[page].slice(from, to)
        from = to
        return { text, page: pages[page], runs }
      }
    }

    assert.fail(`${context}: "${text}" isn't whole on any page.`)
  })
}

const isWithin = (inset, paper) => ({ x, y }) =>
  inset < x && x < paper.width - inset && inset < y && y < paper.height - inset

// Prints on each paper in turn, and gives the numbers of pages.
async function printEach(tab, chosen, what, check) {
  const [name] = await tab.texts("h1")
  const counts = []
  for (const paper of chosen) {
    const pages = readPages(await tab.print(paper))
    check(pages, paper, `The ${what} of "${name}" on ${paper.name}`)
    counts.push(pages.length)
  }

  return counts
}

// The numbers and letters that a map has on the screen, and its size in the units of its drawing.
const mapOnScreen = (tab, selector) => tab.evaluate(`{
  const map = document.querySelector("${selector}"), { width, height } = map.viewBox.baseVal;
  ({ width, height, texts: [...map.querySelectorAll("text")].map(it => it.textContent) })
}`)

const startOfMap = (page, map) =>
  page.findIndex((_, from) => map.texts.every((it, i) => page[from + i]?.text === it))

// Finds the whole map on this page, and gives its runs, its scale, and where its last row ends.
function findMap(page, map, paper, where) {
  const start = startOfMap(page, map)
  assert.ok(start >= 0, `${where} hasn't the whole map on the page that should have it.`)
  const runs = page.slice(start, start + map.texts.length)

  // The rows' numbers come first. They're 10 units high, and a plot is 40, in a margin of 26.
  const scale = runs[0].size / 10, rows = (map.height - 52) / 40
  const foot = runs[rows - 1].y - 17 * scale
  assert.ok(runs.every(isWithin(margin, paper)) && foot > margin, `${where} cuts the map off.`)
  return { runs, scale, foot }
}

function checkFirstPage(page, name, map, paper, where) {
  const [title] = findInOrder([page], [name], where)
  assert.ok(title.runs.every(isWithin(margin, paper)), `${where} cuts the name off.`)
  const { runs, scale, foot } = findMap(page, map, paper, where)
  assert.ok(runs.every(it => it.y < title.runs.at(-1).y), `${where} isn't under its name.`)

  // Upright, it's as wide as the page less 12 points a side, unless it would be over 200 mm high.
  const [width, height] = [paper.width - 2 * margin, paper.height - 2 * margin]
  if (height > width) {
    const usual = Math.min((width - 24) / map.width, 567 / map.height)
    assert.ok(Math.abs(scale / usual - 1) < 0.02, `${where} isn't its usual size.`)
  } else {
    const share = Math.max((page[0].y - foot) / height, (map.width - 52) * scale / width)
    assert.ok(share > 2 / 3, `${where} fills too little of the page.`)
  }
}

// Gives the key's runs.
function findKey(pages, names, paper, where) {
  return findInOrder(pages, names, where).flatMap(({ text, page, runs }, i) => {
    assert.deepEqual(runs.map(it => it.size), runs.map(() => 9), `${where} has shrunk.`)

    // The number is just to the left of the name, and level with its middle.
    const middle = (runs[0].y + runs.at(-1).y) / 2
    const number = page.find(it => it.text === `${i + 1}` && it.size === 7.2
      && it.x < runs[0].x && runs[0].x - it.x < 20 && Math.abs(it.y - middle) < 3)
    assert.ok(number, `${where} has no number beside ${text}.`)
    assert.ok([number, ...runs].every(isWithin(margin, paper)), `${where} cuts ${text} off.`)
    return [number, ...runs]
  })
}

function checkNoneBlank(pages, where) {
  const blank = pages.findIndex(it => it.length === 0)
  assert.ok(blank < 0, `${where} has nothing on page ${blank + 1} of ${pages.length}.`)
}

export async function printMap(tab, chosen = papers) {
  const [name] = await tab.texts("h1")
  const map = await mapOnScreen(tab, "#map")
  const [legend] = await tab.texts(".legend")
  const names = await tab.textsNow(".varieties .name")
  return printEach(tab, chosen, "map", (pages, paper, where) => {
    checkNoneBlank(pages, where)
    checkFirstPage(pages[0], name, map, paper, where)
    const key = findKey(pages, names, paper, where)
    const rest = wordsOf(pages.slice(1).flat().filter(it => !key.includes(it)))
    assert.ok(squeezed(legend).endsWith(rest), `${where} has more than its legend and key after page 1.`)
  })
}

// The page under a dialog is in a PDF too, though it's covered. So a page with words may yet be
// blank, unless the print has these words and no others.
function checkOnly(pages, words, where) {
  const sorted = text => [...text].sort().join("")
  const isJustThose = sorted(wordsOf(pages.flat())) === sorted(squeezed(words.join("")))
  assert.ok(isJustThose, `${where} hasn't just the words that it should.`)
  checkNoneBlank(pages, where)
}

function checkEndsOn(page, pages, where) {
  assert.ok(page === pages.at(-1), `${where} ends on page ${pages.indexOf(page) + 1} of ${pages.length}.`)
}

export async function openPreview(tab, draw) {
  await tab.click(/^Checks$/)
  await tab.texts("button", "Lay out afresh")
  await tab.click(/Lay out afresh/)
  await tab.texts("dialog input")
  await tab.evaluate(`{
    const input = document.querySelector("dialog input")
    input.value = "${draw}"
    input.dispatchEvent(new Event("input", { bubbles: true }))
  }`)

  await tab.texts(`.still-map[aria-label='The map for draw ${draw}']`)
  return tab.texts("dialog dd")
}

export async function printPreview(tab, chosen = papers) {
  const map = await mapOnScreen(tab, ".still-map svg")
  const draw = await tab.evaluate(`document.querySelector("dialog input").value`)
  const figures = await tab.texts("dialog dt, dialog dd")
  const words = await tab.texts("dialog :is(h2, label, p)")
  return printEach(tab, chosen, "preview", (pages, paper, where) => {
    findInOrder([pages[0]], ["Draw number", draw, ...figures], where)
    const page = pages.find(it => startOfMap(it, map) >= 0)
    findMap(page ?? [], map, paper, where)
    checkEndsOn(page, pages, where)
    checkOnly(pages, [draw, ...figures, ...words, ...map.texts], where)
  })
}

export async function openPlan(tab) {
  await tab.click(/^Checks$/)
  await tab.texts("button", "Suggest swaps for all")
  await tab.click(/Suggest swaps for all/)
  return tab.texts("dialog .outcome")
}

export async function printPlan(tab, chosen = papers) {
  // The varieties' numbers are drawn after all else on their page.
  const numbers = await tab.textsNow("dialog .entry-chip")
  const swaps = await tab.evaluate(`[...document.querySelectorAll("dialog li")].map((swap, i) => {
    return i + 1 + "." + [...swap.querySelectorAll("b, small, p")].map(it => it.textContent).join("")
  })`)

  const opening = await tab.texts("dialog > :is(h2, p):has(~ .outcome)")
  const ending = await tab.texts("dialog .outcome, dialog .afresh-hint")
  const words = [...opening, ...swaps, ...ending]
  return printEach(tab, chosen, "plan", (pages, paper, where) => {
    checkEndsOn(findInOrder(pages, words, where).at(-1).page, pages, where)
    checkOnly(pages, [...words, ...numbers], where)
    assert.ok(pages.flat().every(isWithin(margin, paper)), `${where} is cut off.`)
  })
}

export async function openLabels(tab) {
  await tab.click(/^Labels$/)
  await tab.texts("button", "Print ")
  await tab.click(/^Print \d/)
  return tab.texts("dialog .stakes li")
}

export async function printLabels(tab, chosen = papers) {
  const labels = await tab.texts("dialog .stakes li")
  return printEach(tab, chosen, "labels", (pages, paper, where) => {
    const found = findInOrder(pages, labels, where)
    assert.equal(new Set(found.map(it => it.page)).size, pages.length, `${where} have a spare page.`)
    for (const { text, runs } of found) {
      // These are the number, the name, the row and plot, and the small print.
      assert.deepEqual([...new Set(runs.map(it => it.size))], [16, 15, 9, 7.5], `${where} have shrunk.`)

      // A label has 3 mm of blank paper above and below its words.
      assert.ok(runs.every(isWithin(margin + 8.5, paper)), `${where} cut ${text} off.`)
    }
  })
}

// Calls `use` with a tab that shows the example.
export async function withTab(use) {
  const server = await serve("served")
  const browser = startBrowser()
  try {
    const tab = await openTab(browser, `http://127.0.0.1:${server.address().port}/`)
    await tab.texts("h1")
    await use(tab)
  } finally {
    await browser.stop()
    server.close()
    server.closeAllConnections()
  }
}

// Prints the map and the labels of each of these trials.
export const checkPrints = trials => withTab(async tab => {
  for (const trial of trials) {
    await tab.open(trial)
    await printMap(tab)
    assert.equal((await openLabels(tab)).length, trial.field.plots.filter(it => it.plant).length)
    await printLabels(tab)
    await tab.click(/^Close$/)
  }
})
