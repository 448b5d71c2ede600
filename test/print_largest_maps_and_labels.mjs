#!/usr/bin/env node
// Prints the map and the labels of the largest trial, with short names and with long ones.
import { printMapsAndLabels } from "./helpers/prints.mjs"
import { numbered, plantedTrial } from "./helpers/trials.mjs"

await printMapsAndLabels([
  plantedTrial(30, 30, numbered("Wye 24-", 200)),
  plantedTrial(30, 30, numbered("Hallertauer seedling 24-", 200)),
])
