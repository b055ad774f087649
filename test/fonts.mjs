#!/usr/bin/env node
// With a large font in the browser, no words or buttons cover the floor, the scissors or each other.
import assert from "node:assert/strict"
import { friezeBefore, withChromium } from "./lib/chromium.mjs"

// This runs in the page. The room's measurements are those of geometry.stet.
function findOverlaps() {
  const pieces = [...document.querySelectorAll("button, input, .controls")]
    .map(node => ({ node, name: node.ariaLabel ?? node.textContent, box: node.getBoundingClientRect() }))
  const words = document.createTreeWalker(document.querySelector("main"), NodeFilter.SHOW_TEXT)
  while (words.nextNode()) {
    const node = words.currentNode, range = new Range()
    range.selectNode(node)
    for (const box of range.getClientRects()) pieces.push({ node, name: node.data, box })
  }

  const stage = document.querySelector("#stage").getBoundingClientRect(), scale = stage.height / 820
  const floor = new DOMRect(stage.x, stage.y + 590 * scale, stage.width, 230 * scale)
  const cutters = new DOMRect(stage.x + stage.width / 2 - 450 * scale, stage.y, 900 * scale, stage.height)
  const overlap = (a, b) => Math.min(a.right, b.right) - Math.max(a.left, b.left) > 0.5
    && Math.min(a.bottom, b.bottom) - Math.max(a.top, b.top) > 0.5

  const faults = [], page = document.documentElement
  if (page.scrollWidth > page.clientWidth) faults.push("the page scrolls sideways")
  for (const [i, { node, name, box }] of pieces.entries()) {
    if (overlap(box, floor)) faults.push(`"${name}" covers the floor`)

    // The hint belongs on the sitter.
    if (overlap(box, cutters) && !node.parentElement.closest(".chin")) {
      faults.push(`"${name}" covers the scissors`)
    }

    for (const other of pieces.slice(0, i)) {
      if (!other.node.contains(node) && overlap(box, other.box)) {
        faults.push(`"${name}" covers "${other.name}"`)
      }
    }
  }

  return faults
}

// This runs in the page.
function sizesOfWords() {
  return ["h1", ".tally h2", ".tally dt", ".caption", ".controls button", "figcaption"]
    .map(selector => parseFloat(getComputedStyle(document.querySelector(selector)).fontSize))
}

// This runs in the page. The tally is tallest when a floor can't be saved.
async function failToSave() {
  Storage.prototype.setItem = () => { throw new DOMException("full", "QuotaExceededError") }
  await press("5×")
  await playUntil("Winifred")
  await playUntil("Snip")
}

// This runs in the page. These notches have the longest names.
function turnDials() {
  for (const [i, dial] of document.querySelectorAll("input").entries()) {
    dial.value = 10 * i
    dial.dispatchEvent(new Event("input", { bubbles: true }))
  }
}

const smallWindows = [[1366, 657], [1280, 720], [1536, 730], [360, 740]]

// Those, some common ones, and the smallest that would hold size 16's layout at this size.
function windowsFor(fontSize) {
  const [wide, tall] = [1100, 600].map(pixels => Math.ceil(pixels * fontSize / 16))
  const widths = new Set([360, 390, 600, 844, 1100, wide - 1, wide, 1920, 2560])
  const heights = new Set([360, 600, tall - 1, tall, 1080, 1400])
  return [...smallWindows, ...[...widths].flatMap(width => [...heights].map(height => [width, height]))]
}

const frieze = await friezeBefore("Barnaby")

await withChromium([], async chromium => {
  const faults = [], usualSizes = []

  // A touch screen has taller buttons.
  for (const [fontSize, touch] of [[16], [18], [20], [24], [16, true], [24, true]]) {
    const tab = await chromium.open({ width: 360, height: 740, fontSize, touch, frieze })
    async function look(when) {
      for (const [width, height] of windowsFor(fontSize)) {
        await tab.resize(width, height)
        for (const fault of await tab.run(findOverlaps)) {
          faults.push(`size ${fontSize}${touch ? " by touch" : ""}, ${width} by ${height}, ${when}: ${fault}`)
        }
      }

      await tab.resize(360, 740)
    }

    await tab.run(() => playUntil("Snip 2:"))
    await look("in a visit")
    await tab.run(failToSave)
    await tab.run(turnDials)
    await look("with a warning")
    await tab.run(async () => { await press("Watch again"); await playUntil("Snip") })
    await look("in a replay")

    for (const [i, [width, height]] of smallWindows.entries()) {
      await tab.resize(width, height)
      const sizes = await tab.run(sizesOfWords)
      usualSizes[i] ??= sizes
      if (fontSize >= 20 && sizes.some((size, j) => size <= usualSizes[i][j])) {
        faults.push(`size ${fontSize}, ${width} by ${height}: ${usualSizes[i]} grew only to ${sizes}`)
      }
    }

    await tab.close()
  }

  assert.equal(faults.length, 0, faults.join("\n"))
})
