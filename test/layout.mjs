#!/usr/bin/env node
// At every usual size, the planet, the gauge, the whole map and the forecast are in view together.
import assert from "node:assert/strict"
import { recordOf, square, withGame } from "./chromium.mjs"

// These include both sides of each size at which the styles change.
const widths = [360, 390, 430, 540, 560, 561, 600, 683, 720, 721, 768, 820, 900, 901, 1024, 1280, 1920]
const heights = [360, 390, 500, 501, 600, 640, 664, 720, 760, 761, 840, 841, 960, 1024, 1180, 1366]

// A window that's both narrow and low has no room for them all.
const isUsual = (width, height) => height >= 640 || width >= 683 || (width > 560 && height > 500)

function findFaults() {
  for (const transition of document.getAnimations()) transition.finish()
  const faults = []
  const find = selector => document.querySelector(selector)
  const boxOf = selector => find(selector).getBoundingClientRect()
  const parts = ["header", ".scores", "canvas", ".gauge", ".chart", ".advice", ".key", ".past"]
  for (const [number, part] of parts.entries()) {
    const box = boxOf(part)
    const mayBeBelow = part == ".key" || part == ".past"
    if (box.top < 0 || (box.bottom > innerHeight && !mayBeBelow)) faults.push(`${part} is cut off`)
    if (box.bottom > document.documentElement.scrollHeight + 1) faults.push(`${part} is out of reach`)
    for (const other of parts.slice(0, number)) {
      const it = boxOf(other)
      const across = Math.min(box.right, it.right) - Math.max(box.left, it.left)
      const down = Math.min(box.bottom, it.bottom) - Math.max(box.top, it.top)
      if (across > 0 && down > 0) faults.push(`${part} overlaps ${other}`)
    }
  }

  if (find("html").scrollWidth > find("html").clientWidth) faults.push("the page is too wide")
  if (find(".scores").scrollWidth > find(".scores").clientWidth) faults.push("the scores spill")
  if (find(".advice").scrollHeight > find(".advice").clientHeight) faults.push("the forecast is cut")
  if (boxOf("canvas").height < 90) faults.push("the planet is too small")
  if (boxOf(".square").height < 30) faults.push("the map is too small")
  return faults
}

const faults = []
for (const [head_start, isTouch] of [["even", false], ["even", true], ["two_boulders", true]]) {
  const record = recordOf({ seed: 1, rival: "haumea", rules: "rough", head_start })
  await withGame(record, "working", async open => {
    const tab = await open()
    await tab.send("Emulation.setTouchEmulationEnabled", { enabled: isTouch })

    // Painting the planet at each size would take most of the time.
    await tab.run("window.requestAnimationFrame = () => 0")
    await tab.click(square("A2"))
    await tab.point(square("B2"))
    assert.match((await tab.texts(".advice"))[0], /^A2 → B2 /)
    for (const width of widths) {
      for (const height of heights.filter(it => isUsual(width, it))) {
        await tab.resize(width, height)
        const found = await tab.run(`(${findFaults})()`)
        if (found.length) faults.push(`${width}x${height}, ${head_start}, ${isTouch}: ${found}`)
      }
    }
  })
}

assert.equal(faults.length, 0, `${faults.length} layouts have faults:\n${faults.join("\n")}`)
