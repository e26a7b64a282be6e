#!/usr/bin/env node
// No part of an answer's row covers another or is cut short, and the page doesn't scroll sideways.
import { checkSite } from "./support/chromium.mjs"

// Runs in the page. It measures the text itself, which can spill out of its element's box.
function findFaults() {
  const overlap = (a, b) => Math.min(a.right, b.right) - Math.max(a.left, b.left) > 0.5
    && Math.min(a.bottom, b.bottom) - Math.max(a.top, b.top) > 2

  function partsOf(row) {
    const parts = [...row.querySelectorAll(".track, .segmented, header svg")]
      .map(element => ({
        name: `the ${element.getAttribute("class")}`,
        element,
        boxes: [...element.getClientRects()],
      }))
    const texts = document.createTreeWalker(row, NodeFilter.SHOW_TEXT)
    for (let text; text = texts.nextNode();) {
      // The chips have a strip of their own to scroll in.
      if (!text.data.trim() || text.parentElement.closest(".sr-only, option, .segmented, .chips")) continue
      const range = new Range()
      range.selectNode(text)
      parts.push({ name: `"${text.data}"`, element: text.parentElement, boxes: [...range.getClientRects()] })
    }

    return parts
  }

  const faults = []
  const rows = ".answer, .finding, .balance, .crosstab tbody tr, .cut-bar, .entries, .question header"
  for (const row of document.querySelectorAll(rows)) {
    const edges = row.getBoundingClientRect(), parts = partsOf(row)
    if (row.matches(".finding") && edges.right > row.parentElement.getBoundingClientRect().right - 8) {
      faults.push(`"${row.textContent}" runs out of its panel`)
    }

    for (const [index, { name, element, boxes }] of parts.entries()) {
      const isOutside = boxes.some(box => box.left < edges.left - 0.5 || box.right > edges.right + 0.5)
      const isClipped = getComputedStyle(element).overflow !== "visible"
        && element.scrollWidth > element.clientWidth
      if (isOutside || isClipped || boxes.length === 0) faults.push(`${name} is cut short`)
      for (const other of parts.slice(index + 1)) {
        if (boxes.some(a => other.boxes.some(b => overlap(a, b)))) faults.push(`${name} covers ${other.name}`)
      }
    }
  }

  const { scrollWidth, clientWidth } = document.documentElement
  if (scrollWidth > clientWidth) faults.push(`the page is ${scrollWidth} wide`)
  return faults
}

// Between them, these have many marks, the widest figures and the longest combined labels.
const addresses = [
  "/",
  "/?cut=from_60",
  "/?cut=too_few_visits.too_dear.no_subscriptions.streaming",
  "/?cut=from_60.action.comedy.horror.family.documentary.under_25k.from_25k.from_50k.from_80k",
  "/?cut=under_30.islands&targets=97.1.1.1.1.1.1.1.96&confidence=99",
  "/?section=tables&cut=under_25k.from_25k",
  "/?section=weighting",
]

// Besides phones, these have cards that have only just been given another column.
const widths = [320, 340, 360, 390, 420, 480, 540, 730, 900, 1_120, 1_400]

await checkSite(async tab => {
  const faults = []
  for (const textSize of [16, 20]) {
    // A touch screen gets larger text.
    for (const touch of [false, true]) {
      for (const address of addresses) {
        await tab.visit(address, { width: widths[0], textSize, touch })
        for (const width of widths) {
          await tab.resize({ width, touch })
          const where = `${address}, ${width} pixels, text at ${textSize}${touch ? ", touch" : ""}`
          faults.push(...(await tab.run(findFaults)).map(fault => `${where}: ${fault}`))
        }
      }

      for (const width of [320, 390]) {
        await tab.visit("/?cut=from_60", { width, textSize, touch })
        const row = await tab.run(() => document.querySelector("#answer-documentary").innerText)
        if (!/^Documentary\s+▲ vs 14%\s+34%\s+±4\.4\s+175\s/.test(row)) faults.push(`A row reads ${row}`)
      }
    }
  }

  return faults
})
