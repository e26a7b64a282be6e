// Judges what a page shows by its pixels, since its styles don't say what forced colors leave of it.

// For each box, the luminance of each of its pixels.
async function luminances(tab, boxes) {
  const { data } = await tab.send("Page.captureScreenshot", { optimizeForSpeed: true })
  const found = await tab.run(async (data, boxes) => {
    const picture = await createImageBitmap(new Blob([Uint8Array.fromBase64(data)]))
    const pen = new OffscreenCanvas(picture.width, picture.height).getContext("2d", { willReadFrequently: true })
    pen.drawImage(picture, 0, 0)
    return boxes.map(({ x, y, width, height }) =>
      new Uint8Array(pen.getImageData(x, y, Math.ceil(width), Math.ceil(height)).data).toBase64())
  }, data, boxes)
  return found.map(text => {
    const bytes = Buffer.from(text, "base64")
    return Array.from({ length: bytes.length / 4 }, (_, at) =>
      0.2126 * linear[bytes[4 * at]] + 0.7152 * linear[bytes[4 * at + 1]] + 0.0722 * linear[bytes[4 * at + 2]])
  })
}

// These and the limits below are WCAG's.
const linear = Array.from({ length: 256 }, (_, byte) =>
  byte <= 10 ? byte / 255 / 12.92 : ((byte / 255 + 0.055) / 1.055) ** 2.4)
const contrast = (a, b) => (Math.max(a, b) + 0.05) / (Math.min(a, b) + 0.05)

// The pieces of text in these elements that are in view, but too faint to read.
export async function faintText(tab, selector) {
  const boxes = await tab.run(selector => [...document.querySelectorAll(selector)].flatMap(element => {
    const found = [], texts = document.createTreeWalker(element, NodeFilter.SHOW_TEXT)
    for (let text; text = texts.nextNode();) {
      const range = new Range()
      range.selectNode(text)
      const box = range.getClientRects()[0]
      if (!box || !/[\p{L}\p{N}▲▼]/u.test(text.data)) continue
      const isInView = document.elementsFromPoint(box.x + box.width / 2, box.y + box.height / 2)
        .includes(text.parentElement)
      if (isInView) found.push({ ...box.toJSON(), text: text.data })
    }

    return found
  }), selector)
  if (boxes.length === 0) return [`${selector} has no text`]
  const pixels = await luminances(tab, boxes)
  return boxes
    .filter((_, at) => contrast(Math.min(...pixels[at]), Math.max(...pixels[at])) < 4.5)
    .map(box => `"${box.text}" can't be read`)
}

// A shape shows if hiding it makes a clear difference to the picture.
export async function missingShapes(tab, selector) {
  const setHidden = isHidden => tab.run((selector, isHidden) => {
    const shapes = [...document.querySelectorAll(selector)]
    for (const shape of shapes) shape.style.opacity = isHidden ? "0" : ""
    return shapes.map(shape => shape.getBoundingClientRect().toJSON()).filter(box => box.bottom < innerHeight)
  }, selector, isHidden)

  // The box has a margin for the shape's outline.
  const boxes = (await setHidden(true))
    .filter(box => box.width >= 2 && box.height >= 2)
    .map(box => ({ x: box.x - 1, y: box.y - 1, width: box.width + 2, height: box.height + 2 }))
  const hidden = await luminances(tab, boxes)
  await setHidden(false)
  const shown = await luminances(tab, boxes)
  if (boxes.length === 0) return [`there's no ${selector}`]
  const missing = shown.filter((pixels, at) => !pixels.some((it, n) => contrast(it, hidden[at][n]) >= 3))
  return missing.length === 0 ? [] : [`${missing.length} of ${boxes.length} ${selector} don't show`]
}

// Whether most of one element is clearly lighter or darker than most of another.
export async function standsOut(tab, one, other) {
  const boxes = await tab.run(
    (...selectors) => selectors.map(it => document.querySelector(it).getBoundingClientRect().toJSON()),
    one,
    other,
  )
  const medians = (await luminances(tab, boxes)).map(pixels => pixels.sort((a, b) => a - b)[pixels.length >> 1])
  return contrast(...medians) >= 3
}
