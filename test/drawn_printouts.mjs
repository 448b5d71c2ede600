#!/usr/bin/env node
// Prints the maps and the labels of drawn trials.
import { drawnTrial } from "./drawn_trials.mjs"
import { checkPrints } from "./paper.mjs"

await checkPrints(Array.from({ length: 10 }, drawnTrial))
