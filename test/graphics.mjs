#!/usr/bin/env node
// A restart of the browser's graphics wipes every canvas, and must change nothing that's seen.
import assert from "node:assert/strict"
import { friezeBefore, until, withChromium } from "./lib/chromium.mjs"

const accelerated = [
  "--use-angle=swiftshader",
  "--ignore-gpu-blocklist",
  "--enable-gpu-rasterization",
  "--disable-gpu-process-crash-limit",
]

// This runs in the page.
function prepare() {
  // Every canvas that the page paints on, whether it shows or not.
  window.canvases = new Set()
  window.lost = new Set()
  window.restored = new Set()
  const getContext = HTMLCanvasElement.prototype.getContext
  HTMLCanvasElement.prototype.getContext = function (...options) {
    if (!canvases.has(this)) {
      canvases.add(this)
      this.addEventListener("contextlost", () => lost.add(this))
      this.addEventListener("contextrestored", () => { lost.delete(this); restored.add(this) })
    }

    return getContext.apply(this, options)
  }

  // A checksum of each canvas that shows. It reads a copy, since reading slows a canvas down.
  window.look = () => [...document.querySelectorAll("canvas")].map(canvas => {
    const { width, height } = canvas
    const pen = new OffscreenCanvas(width, height).getContext("2d", { willReadFrequently: true })
    pen.drawImage(canvas, 0, 0)
    const pixels = new Uint32Array(pen.getImageData(0, 0, width, height).data.buffer)
    return pixels.reduce((sum, pixel) => (Math.imul(sum, 31) + pixel) | 0, 0)
  })
}

// Returns what's seen a second after each interruption, and when the next sitter has come.
async function watchPip(tab, interrupt) {
  await tab.run(() => play(5))
  await interrupt()
  const playing = await tab.run(async () => { await play(1); return look() })

  await tab.run(async () => { await press("Pause"); await play(1) })
  await interrupt()
  const paused = await tab.run(async () => { await play(1); return look() })

  await tab.run(async () => { await press("Play"); await press("5×"); await playUntil("Anselm") })
  const next = await tab.run(async () => { await play(2); return look() })
  const caption = await tab.run(() => document.querySelector("figcaption span").textContent)
  await tab.close()
  return { playing, paused, next, caption }
}

const frieze = await friezeBefore("Pip")

await withChromium(accelerated, async chromium => {
  const open = () => chromium.open({ width: 800, height: 500, frieze, prepare })
  const undisturbed = await watchPip(await open(), () => {})
  assert.equal(new Set(undisturbed.paused).size, 5)
  assert.equal(undisturbed.caption, "31 snips, 4 overreactions · wavy, prickly")

  const tab = await open()
  const restarted = await watchPip(tab, async () => {
    await tab.run(() => restored.clear())
    await chromium.send("Browser.crashGpuProcess")
    await until("the canvases are given back", () => tab.run(() =>
      lost.size === 0 && [...document.querySelectorAll("canvas")].every(canvas => restored.has(canvas))))
  })

  assert.deepEqual(restarted, undisturbed)
})

// This runs in the page. It wipes one of the canvases that the last frame used, if it's told which.
async function lookAfterWiping(place) {
  const used = new Set(document.querySelectorAll("canvas"))
  const draw = CanvasRenderingContext2D.prototype.drawImage
  CanvasRenderingContext2D.prototype.drawImage = function (source, ...rest) {
    used.add(source)
    draw.call(this, source, ...rest)
  }

  await play(0.25)
  CanvasRenderingContext2D.prototype.drawImage = draw
  const canvas = [...used][place]
  canvas?.dispatchEvent(new Event("contextlost"))
  canvas?.getContext("2d").reset()
  canvas?.dispatchEvent(new Event("contextrestored"))
  await play(0.5)
  return { seen: look(), count: used.size }
}

// The browser may take just some canvases, and gives them back in any order. So each is wiped alone,
// including any that's only painted once and kept.
await withChromium([], async chromium => {
  const open = () => chromium.open({ width: 400, height: 500, frieze, prepare })
  const [wiped, undisturbed] = [await open(), await open()]
  for (const tab of [wiped, undisturbed]) await tab.run(() => play(8))
  for (let place = 0, count = 1; place < count; place++) {
    const expected = await undisturbed.run(lookAfterWiping, -1)
    const { seen } = await wiped.run(lookAfterWiping, place)
    assert.deepEqual(seen, expected.seen, `the page looks different after canvas ${place} is wiped`)
    count = expected.count
    assert(count > 5)
  }
})
