// Searches printed pages, each of which is a list of the runs of text that pdf.mjs reads.
import assert from "node:assert/strict"
import { margin } from "./papers.mjs"

// Spaces are lost where a line wraps.
export const squeezed = text => text.replace(/\s/g, "")
export const wordsOf = runs => squeezed(runs.map(it => it.text).join(""))

// Finds each text in turn, whole on one page, and gives that page and the text's own runs.
export function findInOrder(pages, texts, context) {
  let page = 0, from = 0
  return texts.map(text => {
    for (; page < pages.length; page += 1, from = 0) {
      for (; from < pages[page].length; from += 1) {
        let rest = squeezed(text), to = from
        while (rest && to < pages[page].length && rest.startsWith(squeezed(pages[page][to].text))) {
          rest = rest.slice(squeezed(pages[page][to++].text).length)
        }

        if (rest) continue
        const runs = pages[page].slice(from, to)
        from = to
        return { text, page: pages[page], runs }
      }
    }

    assert.fail(`${context}: "${text}" isn't whole on any page.`)
  })
}

export const isWithin = (inset, paper) => ({ x, y }) =>
  inset < x && x < paper.width - inset && inset < y && y < paper.height - inset

export const startOfMap = (page, map) =>
  page.findIndex((_, from) => map.texts.every((it, i) => page[from + i]?.text === it))

// Finds the whole map on this page, and gives its runs, its scale, and where its last row ends.
export function findMap(page, map, paper, where) {
  const start = startOfMap(page, map)
  assert.ok(start >= 0, `${where} hasn't the whole map on the page that should have it.`)
  const runs = page.slice(start, start + map.texts.length)

  // The rows' numbers come first. They're 10 units high, and a plot is 40, in a margin of 26.
  const scale = runs[0].size / 10, rows = (map.height - 52) / 40
  const foot = runs[rows - 1].y - 17 * scale
  assert.ok(runs.every(isWithin(margin, paper)) && foot > margin, `${where} cuts the map off.`)
  return { runs, scale, foot }
}

export function checkNoneBlank(pages, where) {
  const blank = pages.findIndex(it => it.length === 0)
  assert.ok(blank < 0, `${where} has nothing on page ${blank + 1} of ${pages.length}.`)
}

// The page under a dialog is in a PDF too, though it's covered. So a page with words may yet be
// blank, unless the print has these words and no others.
export function checkOnly(pages, words, where) {
  const sorted = text => [...text].sort().join("")
  const isJustThose = sorted(wordsOf(pages.flat())) === sorted(squeezed(words.join("")))
  assert.ok(isJustThose, `${where} hasn't just the words that it should.`)
  checkNoneBlank(pages, where)
}

export function checkEndsOn(page, pages, where) {
  assert.ok(page === pages.at(-1), `${where} ends on page ${pages.indexOf(page) + 1} of ${pages.length}.`)
}
