#!/usr/bin/env node
// In high contrast, text can be read, bars and keys show, and a clicked answer stands out.
import { checkSite } from "./support/chromium.mjs"
import { faintText, missingShapes, standsOut } from "./support/pixels.mjs"

await checkSite(async tab => {
  const faults = []
  for (const scheme of ["light", "dark"]) {
    const media = { "forced-colors": "active", "prefers-color-scheme": scheme }
    const screen = { width: 1_400, height: 1_400, media }
    const found = []
    await tab.visit("/?cut=would_buy", screen)
    found.push(...await faintText(tab, "#answer-would_buy"))
    if (!await standsOut(tab, "#answer-would_buy", "#answer-might_buy")) found.push(`"Yes" doesn't stand out`)
    for (const shape of ["#question-pass .bar", ".legend .bar", ".ages i", "#question-pass .base i"]) {
      found.push(...await missingShapes(tab, shape))
    }

    await tab.visit("/?section=weighting", screen)
    for (const shape of [".balance .bar", ".balance .goal"]) found.push(...await missingShapes(tab, shape))
    faults.push(...found.map(fault => `${scheme}: ${fault}`))
  }

  return faults
})
