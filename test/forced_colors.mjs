#!/usr/bin/env node
// In high contrast, text can be read, bars and keys show, and a clicked answer stands out.
import { checkSite } from "./support/chromium.mjs"
import { faintText, missingShapes, standsOut } from "./support/pixels.mjs"

// The second has marks on clicked answers, a combined row, and a card that's hatched.
const addresses = [
  "/?cut=would_buy",
  "/?cut=under_30.would_buy.might_buy.would_not_buy&weights=off",
  "/?section=tables&columns=region&cut=would_buy.might_buy",
  "/?section=weighting",
  "/?section=respondents",
  "/?section=method",
]

// Runs in the page, in its usual colors. A shape is whatever has a background and no text.
function findShapes() {
  const shapes = [...document.querySelectorAll("main :is(div, span, i)")].filter(element => {
    const { backgroundColor, backgroundImage } = getComputedStyle(element)
    const isPainted = backgroundColor !== "rgba(0, 0, 0, 0)" || backgroundImage !== "none"
    return isPainted && element.textContent === "" && element.offsetWidth >= 2
  })
  return [...new Set(shapes.map(shape => [shape.localName, ...shape.classList].slice(0, 2).join(".")))]
}

async function checkPage(tab, shapes) {
  const faults = await faintText(tab, "body")
  for (const shape of shapes) faults.push(...await missingShapes(tab, shape))
  return faults
}

// The pointer is still over an answer that has just been clicked.
async function checkClicked(tab) {
  const faults = []
  for (const hovered of ["h1", "#answer-would_buy", "#answer-might_buy"]) {
    const { x, y } = await tab.run(it => document.querySelector(it).getBoundingClientRect().toJSON(), hovered)
    await tab.send("Input.dispatchMouseEvent", { type: "mouseMoved", x: x + 10, y: y + 10 })
    faults.push(...await faintText(tab, "#question-pass"))
    if (!await standsOut(tab, "#answer-would_buy", "#answer-might_buy")) faults.push(`"Yes" doesn't stand out`)
  }

  await tab.run(() => document.querySelector("#question-age header button").click())
  return [...faults, ...await faintText(tab, "dialog")]
}

await checkSite(async tab => {
  const faults = []
  const screen = { width: 1_400, height: 1_600 }
  for (const address of addresses) {
    await tab.visit(address, screen)
    const shapes = await tab.run(findShapes)
    for (const scheme of ["light", "dark"]) {
      const media = { "forced-colors": "active", "prefers-color-scheme": scheme }
      await tab.visit(address, { ...screen, media })
      const found = await checkPage(tab, shapes)
      if (address === addresses[0]) found.push(...await checkClicked(tab))
      faults.push(...found.map(fault => `${address}, ${scheme}: ${fault}`))
    }
  }

  return faults
})
