#!/usr/bin/env node
// Prints the maps and the labels of trials whose keys run past the foot of the first sheet.
import { printMapsAndLabels } from "./helpers/prints.mjs"
import { numbered, plantedTrial } from "./helpers/trials.mjs"

await printMapsAndLabels([
  plantedTrial(12, 12, numbered("Hallertauer seedling 24-", 60)),
  plantedTrial(12, 12, numbered("Wye 24-", 40)),
  plantedTrial(30, 1, numbered("W".repeat(37), 200), 1),
])
