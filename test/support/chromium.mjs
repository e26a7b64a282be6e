// Opens the built site in Chromium. Scripts use this for the browser's own text size and forced
// colors, which Stet's page tests can't set.
import { spawn } from "node:child_process"
import { once } from "node:events"
import { mkdtempSync, rmSync } from "node:fs"
import { readFile } from "node:fs/promises"
import { createServer } from "node:http"
import { tmpdir } from "node:os"
import { join } from "node:path"

async function serve(folder) {
  const server = createServer(async (request, response) => {
    const { pathname } = new URL(request.url, "http://127.0.0.1")
    const file = join(folder, pathname === "/" ? "index.html" : pathname)
    const body = await readFile(file).catch(() => null)
    const type = file.endsWith(".js") ? "text/javascript" : "text/html"
    response.writeHead(body ? 200 : 404, { "content-type": type }).end(body)
  })
  await once(server.listen(0, "127.0.0.1"), "listening")
  return server
}

// Returns a function that sends a command of the DevTools protocol, and waits for its result.
function connect(browser) {
  const waiting = new Map()
  let lastId = 0, unread = ""
  browser.stdio[4].setEncoding("utf8").on("data", text => {
    const messages = (unread + text).split("\0")
    unread = messages.pop()
    for (const message of messages.map(it => JSON.parse(it))) waiting.get(message.id)?.(message)
  })
  return (method, params = {}, sessionId) => new Promise((resolve, reject) => {
    waiting.set(++lastId, ({ error, result }) => error ? reject(Error(error.message)) : resolve(result))
    browser.stdio[3].write(JSON.stringify({ id: lastId, method, params, sessionId }) + "\0")
  })
}

function tabAt(origin, send) {
  // Runs a function in the page, so it can use nothing from outside itself but its arguments.
  async function run(code, ...values) {
    const expression = `(${code})(...${JSON.stringify(values)})`
    const { result, exceptionDetails } =
      await send("Runtime.evaluate", { expression, awaitPromise: true, returnByValue: true })
    if (exceptionDetails) throw Error(exceptionDetails.exception.description)
    return result.value
  }

  function resize({ width, height = 800, touch = false }) {
    return send("Emulation.setDeviceMetricsOverride", { width, height, deviceScaleFactor: 1, mobile: touch })
  }

  async function visit(address, { width, height, textSize = 16, touch = false, media = {} }) {
    const features = Object.entries({ "prefers-reduced-motion": "reduce", ...media })
      .map(([name, value]) => ({ name, value }))
    await send("Emulation.setEmulatedMedia", { features })
    await send("Emulation.setTouchEmulationEnabled", { enabled: touch })
    await resize({ width, height, touch })
    await send("Page.setFontSizes", { fontSizes: { standard: textSize } })
    await send("Page.navigate", { url: origin + address })
    await run(async () => {
      do await new Promise(requestAnimationFrame)
      while (document.readyState !== "complete" || !document.querySelector("main .panel"))
    })
  }

  return { send, run, resize, visit }
}

// `check` is given a tab, and returns a line for each fault that it finds. Any fails the script.
export async function checkSite(check) {
  const server = await serve(process.env.SITE)
  const profile = mkdtempSync(join(tmpdir(), "chromium-"))
  const browser = spawn(
    process.env.CHROME_PATH ?? process.env.CHROME ?? "chromium",
    ["--headless", "--no-sandbox", "--remote-debugging-pipe", `--user-data-dir=${profile}`],
    { stdio: ["ignore", "ignore", "ignore", "pipe", "pipe"], timeout: 600_000 },
  )
  const closed = once(browser, "close")
  const send = connect(browser)

  async function openAndCheck() {
    const { targetId } = await send("Target.createTarget", { url: "about:blank" })
    const { sessionId } = await send("Target.attachToTarget", { targetId, flatten: true })
    const origin = `http://127.0.0.1:${server.address().port}`
    return check(tabAt(origin, (method, params) => send(method, params, sessionId)))
  }

  try {
    const faults = await Promise.race([openAndCheck(), closed.then(() => ["Chromium stopped early."])])
    for (const fault of faults) console.error(fault)
    process.exitCode = faults.length > 0 ? 1 : 0
  } finally {
    send("Browser.close")
    await closed
    server.close()
    rmSync(profile, { recursive: true, force: true, maxRetries: 5 })
  }
}
