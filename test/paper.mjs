// Checks that the key and the labels reach the paper whole, and at their full size. A page test has
// the print styles, but no sheets, so this prints to PDF and reads that.
import assert from "node:assert/strict"
import { openTab, serve, startBrowser } from "./browser.mjs"
import { readPages } from "./pdf.mjs"

// In points. The margin is Chromium's own, rounded down.
const papers = { A4: { width: 595.3, height: 841.9 }, Letter: { width: 612, height: 792 } }
const margin = 27

export const numbered = (stem, count) => Array.from({ length: count }, (_, i) => `${stem}${i + 1}`)

export function plantedTrial(rows, columns, names, planted = rows * columns) {
  const plots = Array.from({ length: rows * columns }, (_, at) => {
    return { block: Math.floor(at / 18), plant: at < planted ? { entry: at % names.length + 1 } : undefined }
  })

  return {
    name: `${rows} by ${columns}, to ${names.at(-1)}`.slice(0, 40).trim(),
    varieties: names.map((name, i) => ({ entry: i + 1, name, plants: 900 })),
    field: { rows, columns, plots },
  }
}

// Spaces are lost where a line wraps.
const squeezed = text => text.replace(/\s/g, "")

// Finds each text in turn, whole on one page, and gives that page and the text's own runs.
function findInOrder(pages, texts, context) {
  let page = 0, from = 0
  return texts.map(text => {
    for (; page < pages.length; page += 1, from = 0) {
      for (; from < pages[page].length; from += 1) {
        let rest = squeezed(text), to = from
        while (rest && to < pages[page].length && rest.startsWith(squeezed(pages[page][to].text))) {
          rest = rest.slice(squeezed(pages[page][to++].text).length)
        }

        if (rest) continue
        const runs = pages[page].slice(from, to)
        from = to
        return { text, page: pages[page], runs }
      }
    }

    assert.fail(`${context}: "${text}" isn't whole on any page.`)
  })
}

const isWithin = (inset, paper) => ({ x, y }) =>
  inset < x && x < paper.width - inset && inset < y && y < paper.height - inset

async function checkKey(tab, names, context) {
  for (const [size, paper] of Object.entries(papers)) {
    const where = `The key of ${context} on ${size}`
    findInOrder(readPages(await tab.print(paper)), names, where).forEach(({ text, page, runs }, i) => {
      assert.deepEqual(runs.map(it => it.size), runs.map(() => 9), `${where} has shrunk.`)

      // The number is just to the left of the name, and level with its middle.
      const middle = (runs[0].y + runs.at(-1).y) / 2
      const number = page.find(it => it.text === `${i + 1}` && it.size === 7.2
        && it.x < runs[0].x && runs[0].x - it.x < 20 && Math.abs(it.y - middle) < 3)
      assert.ok(number, `${where} has no number beside ${text}.`)
      assert.ok([number, ...runs].every(isWithin(margin, paper)), `${where} cuts ${text} off.`)
    })
  }
}

async function checkLabels(tab, count, context) {
  await tab.click(/^Labels$/)
  await tab.texts("button", "Print ")
  await tab.click(/^Print \d/)
  const labels = await tab.texts("dialog .stakes li")
  assert.equal(labels.length, count)
  for (const [size, paper] of Object.entries(papers)) {
    const where = `The labels of ${context} on ${size}`
    const pages = readPages(await tab.print(paper))
    const found = findInOrder(pages, labels, where)
    assert.equal(new Set(found.map(it => it.page)).size, pages.length, `${where} have a spare page.`)
    for (const { text, runs } of found) {
      // These are the number, the name, the row and plot, and the small print.
      assert.deepEqual([...new Set(runs.map(it => it.size))], [16, 15, 9, 7.5], `${where} have shrunk.`)

      // A label has 3 mm of blank paper above and below its words.
      assert.ok(runs.every(isWithin(margin + 8.5, paper)), `${where} cut ${text} off.`)
    }
  }

  await tab.click(/^Close$/)
}

// Prints the example, and then each of these trials.
export async function checkPrints(trials) {
  const server = await serve("served")
  const browser = startBrowser()
  try {
    const tab = await openTab(browser, `http://127.0.0.1:${server.address().port}/`)
    await checkKey(tab, await tab.texts(".varieties .name"), "the example")
    assert.equal(readPages(await tab.print(papers.A4)).length, 1)
    await checkLabels(tab, 120, "the example")

    for (const trial of trials) {
      await tab.open(trial)
      await checkKey(tab, trial.varieties.map(it => it.name), trial.name)
      await checkLabels(tab, trial.field.plots.filter(it => it.plant).length, trial.name)
    }
  } finally {
    await browser.stop()
    server.close()
    server.closeAllConnections()
  }
}
