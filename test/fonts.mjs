#!/usr/bin/env node
// With a large font in the browser, no words or buttons cover the floor, the scissors or each other.
import assert from "node:assert/strict"
import { friezeBefore, withChromium } from "./lib/chromium.mjs"

// This runs in the page. The room's measurements are those of geometry.stet.
function findOverlaps() {
  const pieces = [...document.querySelectorAll("button, input, .controls")]
    .map(node => ({ node, name: node.ariaLabel ?? node.textContent, box: node.getBoundingClientRect() }))
  const words = document.createTreeWalker(document.querySelector("main"), NodeFilter.SHOW_TEXT)
  while (words.nextNode()) {
    const node = words.currentNode, range = new Range()
    range.selectNode(node)
    for (const box of range.getClientRects()) pieces.push({ node, name: node.data, box })
  }

  const stage = document.querySelector("#stage").getBoundingClientRect(), scale = stage.height / 820
  const floor = new DOMRect(stage.x, stage.y + 590 * scale, stage.width, 230 * scale)
  const cutters = new DOMRect(stage.x + stage.width / 2 - 450 * scale, stage.y, 900 * scale, stage.height)
  const overlap = (a, b) => Math.min(a.right, b.right) - Math.max(a.left, b.left) > 0.5
    && Math.min(a.bottom, b.bottom) - Math.max(a.top, b.top) > 0.5

  const faults = [], page = document.documentElement
  if (page.scrollWidth > page.clientWidth) faults.push("the page scrolls sideways")
  for (const [i, { node, name, box }] of pieces.entries()) {
    if (overlap(box, floor)) faults.push(`"${name}" covers the floor`)

    // The hint belongs on the sitter.
    if (overlap(box, cutters) && !node.parentElement.closest(".chin")) {
      faults.push(`"${name}" covers the scissors`)
    }

    for (const other of pieces.slice(0, i)) {
      if (!other.node.contains(node) && overlap(box, other.box)) {
        faults.push(`"${name}" covers "${other.name}"`)
      }
    }
  }

  return faults
}

const frieze = await friezeBefore("Winifred")

await withChromium([], async chromium => {
  const faults = []
  async function look(tab, when, windows) {
    for (const [width, height] of windows) {
      await tab.resize(width, height)
      for (const fault of await tab.run(findOverlaps)) faults.push(`${when}, ${width} by ${height}: ${fault}`)
    }
  }

  const windows = [[1366, 657], [1280, 720], [1536, 730], [360, 740]]
  for (const fontSize of [20, 24]) {
    const tab = await chromium.open({ width: 360, height: 740, fontSize, frieze })
    await tab.run(() => playUntil("Snip 2:"))
    await look(tab, `size ${fontSize}, in a visit`, windows)
    await tab.run(async () => { await press("Watch again"); await playUntil("Snip 2:") })
    await look(tab, `size ${fontSize}, in a replay`, windows)
    await tab.close()
  }

  assert.equal(faults.length, 0, faults.join("\n"))
})
