// Drives the built page in Chromium, for what a page test has no step for.
import { spawn } from "node:child_process"
import { once } from "node:events"
import { mkdtempSync, readFileSync, rmSync } from "node:fs"
import { createServer } from "node:http"
import { tmpdir } from "node:os"
import { extname, join } from "node:path"
import { setTimeout as sleep } from "node:timers/promises"

const types = { ".html": "text/html", ".js": "text/javascript", ".css": "text/css" }

function serveSite(request, response) {
  const path = request.url === "/" ? "/index.html" : request.url
  try {
    const body = readFileSync(join(process.env.SITE, path))
    response.writeHead(200, { "content-type": types[extname(path)] ?? "text/plain" }).end(body)
  } catch {
    response.writeHead(404).end()
  }
}

// This runs in the page, and gives it these helpers. It has frames only while a test plays it, four
// to the second, so a slow machine sees the same haircut.
function addHelpers() {
  let waiting = [], now = 0
  const settle = () => new Promise(resolve => setTimeout(resolve))
  window.requestAnimationFrame = callback => waiting.push(callback)
  window.cancelAnimationFrame = () => {}

  window.play = async seconds => {
    for (let frame = 0; frame < 4 * seconds; frame++) {
      now += 250
      for (const callback of waiting.splice(0)) callback(now)
      await settle()
    }
  }

  window.playUntil = async words => {
    for (let frame = 0; !document.querySelector(".tally").textContent.includes(words); frame++) {
      if (frame > 2000) throw Error(`the tally never said "${words}"`)
      await play(0.25)
    }
  }

  window.press = label => {
    [...document.querySelectorAll("button")].find(button => button.textContent === label).click()
    return settle()
  }
}

export async function until(what, isTrue) {
  for (let tries = 0; !(await isTrue()); tries++) {
    if (tries > 1200) throw Error(`gave up waiting until ${what}`)
    await sleep(50)
  }
}

// `run` calls a function in the page. `prepare` is one that runs there before the page's own script.
async function openTab(send, address, { width, height, fontSize = 16, touch = false, frieze, prepare = () => {} }) {
  const { browserContextId } = await send("Target.createBrowserContext")
  const { targetId } = await send("Target.createTarget", { url: "about:blank", browserContextId })
  const { sessionId } = await send("Target.attachToTarget", { targetId, flatten: true })
  const tell = (method, params) => send(method, params, sessionId)
  const tab = {
    async run(code, ...values) {
      const expression = `(${code})(...${JSON.stringify(values)})`
      const reply = await tell("Runtime.evaluate", { expression, awaitPromise: true, returnByValue: true })
      if (reply.exceptionDetails) throw Error(reply.exceptionDetails.exception.description)
      return reply.result.value
    },
    resize: (width, height) =>
      tell("Emulation.setDeviceMetricsOverride", { width, height, deviceScaleFactor: 1, mobile: false }),
    close: () => send("Target.disposeBrowserContext", { browserContextId }),
  }

  await tell("Page.enable")
  await tell("Page.setFontSizes", { fontSizes: { standard: fontSize } })
  await tell("Emulation.setTouchEmulationEnabled", { enabled: touch })
  const store = frieze ? `localStorage.setItem("frieze", ${JSON.stringify(frieze)})` : ""
  await tell("Page.addScriptToEvaluateOnNewDocument", { source: `(${addHelpers})(); (${prepare})(); ${store}` })
  await tab.resize(width, height)
  await tell("Page.navigate", { url: address })
  await until("the page loads", () => tab.run(() => document.querySelector("#stage") !== null))
  return tab
}

export async function withChromium(flags, use) {
  const server = createServer(serveSite).listen(0, "127.0.0.1")
  await once(server, "listening")
  const profile = mkdtempSync(join(tmpdir(), "salon-"))

  // Chromium can't have its sandbox as root.
  const sandbox = process.getuid?.() === 0 ? ["--no-sandbox"] : []
  const chromium = spawn(
    process.env.CHROME_PATH ?? "chromium",
    ["--headless", "--remote-debugging-pipe", `--user-data-dir=${profile}`, ...sandbox, ...flags],
    { stdio: ["ignore", "ignore", "ignore", "pipe", "pipe"] },
  )

  const exit = once(chromium, "exit")
  const listeners = new Map()
  let unread = "", count = 0
  chromium.stdio[4].setEncoding("utf8").on("data", text => {
    const messages = (unread + text).split("\0")
    unread = messages.pop()
    for (const reply of messages.map(message => JSON.parse(message))) listeners.get(reply.id)?.(reply)
  })

  const send = (method, params = {}, sessionId) => new Promise((resolve, reject) => {
    const id = ++count
    listeners.set(id, ({ result, error }) => error ? reject(Error(error.message)) : resolve(result))
    chromium.stdio[3].write(JSON.stringify({ id, method, params, sessionId }) + "\0")
  })

  try {
    const address = `http://127.0.0.1:${server.address().port}/`
    return await use({ send, open: options => openTab(send, address, options) })
  } finally {
    send("Browser.close")
    await exit
    server.close()
    rmSync(profile, { recursive: true, force: true, maxRetries: 10 })
  }
}

// What's stored when everyone before this sitter has been left alone.
export function friezeBefore(sitter) {
  return withChromium([], async chromium => {
    const tab = await chromium.open({ width: 360, height: 740 })
    return tab.run(async sitter => {
      await press("5×")
      await playUntil(sitter)
      return localStorage.getItem("frieze")
    }, sitter)
  })
}
