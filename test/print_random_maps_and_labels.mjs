#!/usr/bin/env node
// Prints the maps and the labels of random trials.
import { printMapsAndLabels } from "./helpers/prints.mjs"
import { randomTrial } from "./helpers/trials.mjs"

await printMapsAndLabels(Array.from({ length: 10 }, randomTrial))
