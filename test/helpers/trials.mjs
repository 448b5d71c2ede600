// Makes trials to print.

export const numbered = (stem, count) => Array.from({ length: count }, (_, i) => `${stem}${i + 1}`)

export function plantedTrial(rows, columns, names, planted = rows * columns) {
  const plots = Array.from({ length: rows * columns }, (_, at) => {
    return { block: Math.floor(at / 18), plant: at < planted ? { entry: at % names.length + 1 } : undefined }
  })

  return {
    name: `${rows} by ${columns}, to ${names.at(-1)}`.slice(0, 40).trim(),
    varieties: names.map((name, i) => ({ entry: i + 1, name, plants: 900 })),
    field: { rows, columns, plots },
  }
}

// The random numbers are the same on every run.
let seed = 1
const upTo = most => (seed = seed * 48271 % 2147483647) % most + 1

// It has any shape, and names of any length, since where a sheet ends depends on both.
export function randomTrial() {
  const stems = ["Wye ", "Hallertauer Mittelfrüh seedling 2024-", "W".repeat(37), "Žatec × Saaz "]
  const [rows, columns, kinds] = [upTo(30), upTo(30), upTo(stems.length)]
  const names = Array.from({ length: upTo(200) }, (_, i) => `${stems[upTo(kinds) - 1]}${i + 1}`)
  return plantedTrial(rows, columns, names, upTo(Math.min(rows * columns, 100)))
}
