// Draws trials of any shape, with names of any length.
import { plantedTrial } from "./paper.mjs"

// The draws are the same on every run.
let seed = 1
const upTo = most => (seed = seed * 48271 % 2147483647) % most + 1

// Where a sheet ends depends on the field's shape, and on how many names there are and how they wrap.
export function drawnTrial() {
  const stems = ["Wye ", "Hallertauer Mittelfrüh seedling 2024-", "W".repeat(37), "Žatec × Saaz "]
  const [rows, columns, kinds] = [upTo(30), upTo(30), upTo(stems.length)]
  const names = Array.from({ length: upTo(200) }, (_, i) => `${stems[upTo(kinds) - 1]}${i + 1}`)
  return plantedTrial(rows, columns, names, upTo(Math.min(rows * columns, 100)))
}
