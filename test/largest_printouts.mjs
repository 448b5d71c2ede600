#!/usr/bin/env node
// Prints the largest trial, with short names and with long ones.
import { checkPrints, numbered, plantedTrial } from "./paper.mjs"

await checkPrints([
  plantedTrial(30, 30, numbered("Wye 24-", 200)),
  plantedTrial(30, 30, numbered("Hallertauer seedling 24-", 200)),
])
