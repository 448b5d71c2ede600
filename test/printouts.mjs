#!/usr/bin/env node
// Prints trials whose keys run past the foot of the first sheet.
import { checkPrints, numbered, plantedTrial } from "./paper.mjs"

await checkPrints([
  plantedTrial(12, 12, numbered("Hallertauer seedling 24-", 60)),
  plantedTrial(12, 12, numbered("Wye 24-", 40)),
  plantedTrial(30, 1, numbered("W".repeat(37), 200), 1),
])
