// Opens and closes the page's dialogs.

// Asks for a fresh layout by this draw, and doesn't wait for it.
export async function askForLayout(tab, draw) {
  await tab.click(/^Checks$/)
  await tab.texts("button", "Lay out afresh")
  await tab.click(/Lay out afresh/)
  await tab.texts("dialog input")
  await tab.evaluate(`{
    const input = document.querySelector("dialog input")
    input.value = "${draw}"
    input.dispatchEvent(new Event("input", { bubbles: true }))
  }`)
}

// Gives the preview's figures.
export async function openPreview(tab, draw) {
  await askForLayout(tab, draw)
  await tab.texts(`.still-map[aria-label='The map for draw ${draw}']`)
  return tab.texts("dialog dd")
}

// Gives what the plan says that it will leave.
export async function openPlan(tab) {
  await tab.click(/^Checks$/)
  await tab.texts("button", "Suggest swaps for all")
  await tab.click(/Suggest swaps for all/)
  return tab.texts("dialog .outcome")
}

// Gives the words of each label.
export async function openLabels(tab) {
  await tab.click(/^Labels$/)
  await tab.texts("button", "Print ")
  await tab.click(/^Print \d/)
  return tab.texts("dialog .stakes li")
}

export const closeDialog = tab => tab.click(/^Close$/)
