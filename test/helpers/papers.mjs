// The papers that are promised, and printing on each of them.
import { readPages } from "./pdf.mjs"

// In points. The margin is Chromium's own, rounded down.
const upright = [
  { name: "A4", width: 595.3, height: 841.9 },
  { name: "Letter", width: 612, height: 792 },
]
const landscape = upright.map(({ name, width, height }) => {
  return { name: `${name} in landscape`, width: height, height: width }
})
export const papers = [...upright, ...landscape]
export const margin = 27

// Prints on each paper in turn, and gives the numbers of pages.
export async function printEach(tab, chosen, what, check) {
  const [name] = await tab.texts("h1")
  const counts = []
  for (const paper of chosen) {
    const pages = readPages(await tab.print(paper))
    check(pages, paper, `The ${what} of "${name}" on ${paper.name}`)
    counts.push(pages.length)
  }

  return counts
}
