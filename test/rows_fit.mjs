#!/usr/bin/env node
// No part of an answer's row covers another or is cut short, and the page doesn't scroll sideways.
import { checkSite } from "./support/chromium.mjs"

// Runs in the page. It measures the text itself, which can spill out of its element's box.
function findFaults() {
  const faults = []
  const overlap = (a, b) => Math.min(a.right, b.right) - Math.max(a.left, b.left) > 0.5
    && Math.min(a.bottom, b.bottom) - Math.max(a.top, b.top) > 0.5

  for (const row of document.querySelectorAll(".answer")) {
    const edges = row.getBoundingClientRect()
    const parts = [...row.querySelectorAll(".label, .mark, .share, .margin, .count, .track")].map(part => {
      const range = new Range()
      range.selectNodeContents(part)
      const boxes = [...(part.matches(".track") ? part : range).getClientRects()]
      return { part, name: `${row.id}: "${part.textContent || part.className}"`, boxes }
    })
    for (const [index, { part, name, boxes }] of parts.entries()) {
      const isOutside = boxes.some(box => box.left < edges.left || box.right > edges.right)
      const isClipped = getComputedStyle(part).overflow !== "visible"
      if (isOutside || isClipped || (part.textContent && boxes.length === 0)) faults.push(`${name} is cut short`)
      for (const other of parts.slice(index + 1)) {
        if (boxes.some(a => other.boxes.some(b => overlap(a, b)))) faults.push(`${name} covers ${other.name}`)
      }
    }
  }

  const { scrollWidth, clientWidth } = document.documentElement
  if (scrollWidth > clientWidth) faults.push(`the page is ${scrollWidth} wide`)
  return faults
}

await checkSite(async tab => {
  const faults = []
  for (const width of [320, 390]) {
    for (const textSize of [16, 20]) {
      await tab.visit("/?cut=from_60", { width, textSize })
      const found = await tab.run(findFaults)
      const row = await tab.run(() => document.querySelector("#answer-documentary").innerText)
      if (!/Documentary\s+▲ vs 14%\s+34%\s+±4\.4\s+175\s/.test(row)) found.push(`a row reads ${row}`)
      faults.push(...found.map(fault => `${width} pixels, text at ${textSize}: ${fault}`))
    }
  }

  return faults
})
