#!/usr/bin/env node
// At every usual size, the planet, the gauge, the whole map and the forecast are in view together.
import assert from "node:assert/strict"
import { recordOf, square, withGame } from "./chromium.mjs"

// These include both sides of each size at which site/layouts.css changes the layout.
const widths = [360, 390, 430, 540, 560, 561, 600, 683, 720, 721, 768, 820, 900, 901, 1024, 1280, 1920]
const heights = [360, 390, 500, 501, 600, 640, 664, 720, 760, 761, 840, 841, 960, 1024, 1180, 1366]

// A window that's both narrow and low has no room for them all.
const isUsual = (width, height) => height >= 640 || width >= 683 || (width > 560 && height > 500)

// The planet's least height, in pixels. The styles never give it less than the first. The others
// keep it from losing room on screens where it has more: a full-size phone, on which a person plays
// on the planet itself, and a tablet or a small window, in which it may shrink to fit the forecast.
const leastPlanet = { anywhere: 90, fullPhone: 160, tabletOrWindow: 110 }

// The screens that the owner has asked for by name.
const namedScreens = [
  ...[[390, 800], [844, 390]].map(size => [...size, leastPlanet.fullPhone]),
  ...[[768, 1024], [820, 1180], [800, 600], [683, 650], [390, 664], [1024, 768]]
    .map(size => [...size, leastPlanet.tabletOrWindow]),
]

const usualScreens = widths.flatMap(width =>
  heights.filter(it => isUsual(width, it)).map(height => [width, height, leastPlanet.anywhere]))

// This runs in the page.
function findFaults(leastPlanetHeight) {
  for (const transition of document.getAnimations()) transition.finish()
  const faults = []
  const find = selector => document.querySelector(selector)
  const boxOf = selector => find(selector).getBoundingClientRect()
  const parts = ["header", ".scores", "canvas", ".gauge", ".chart", ".advice", ".key", ".past"]
  for (const [number, part] of parts.entries()) {
    const box = boxOf(part)
    const mayBeBelow = part == ".key" || part == ".past"
    if (box.top < 0 || (box.bottom > innerHeight && !mayBeBelow)) faults.push(`${part} is cut off`)
    if (box.bottom > document.documentElement.scrollHeight + 1) faults.push(`${part} is out of reach`)
    for (const other of parts.slice(0, number)) {
      const it = boxOf(other)
      const across = Math.min(box.right, it.right) - Math.max(box.left, it.left)
      const down = Math.min(box.bottom, it.bottom) - Math.max(box.top, it.top)
      if (across > 0 && down > 0) faults.push(`${part} overlaps ${other}`)
    }
  }

  const contents = [["h1", "header"], [".terms", "header"], [".total", ".gauge"], ["#cell-0", ".chart"], ["#cell-31", ".chart"]]
  for (const [inner, outer] of contents) {
    const [it, box] = [boxOf(inner), boxOf(outer)]
    const isInside = it.top >= box.top && it.bottom <= box.bottom && it.left >= box.left && it.right <= box.right
    if (!isInside || it.height == 0) faults.push(`${inner} isn't in ${outer}`)
  }

  for (const cell of document.querySelectorAll(".square")) {
    const { x, y, width, height } = cell.getBoundingClientRect()
    const top = document.elementFromPoint(x + width / 2, y + height / 2)
    if (!cell.contains(top)) faults.push(`a pointer can't reach ${cell.id}`)
  }

  if (!find(".advice").textContent.startsWith("A2 → B2 ")) faults.push("the forecast has gone")
  if (find("html").scrollWidth > find("html").clientWidth) faults.push("the page is too wide")
  if (find(".scores").scrollWidth > find(".scores").clientWidth) faults.push("the scores spill")
  if (find(".advice").scrollHeight > find(".advice").clientHeight) faults.push("the forecast is cut")
  if (boxOf("canvas").height < leastPlanetHeight) faults.push("the planet is too small")
  if (boxOf(".square").height < 30) faults.push("the map is too small")
  return faults
}

const faults = []

async function checkGame(setup) {
  await withGame(recordOf(setup), "working", async open => {
    const tab = await open()
    await tab.stopPainting()
    await tab.click(square("A2"))
    await tab.point(square("B2"))
    for (const isTouch of [false, true]) {
      await tab.send("Emulation.setTouchEmulationEnabled", { enabled: isTouch })

      // Every size is tried with the games that leave the least room. Those have Haumea's long name
      // and Rough's extra lines, and any head start goes beside buttons that are sized for a finger.
      const isCrowded =
        setup.rival == "haumea" && setup.rules == "rough" && (isTouch || setup.head_start == "even")
      for (const [width, height, least] of [...namedScreens, ...isCrowded ? usualScreens : []]) {
        await tab.resize(width, height)
        const found = await tab.run(`(${findFaults})(${least})`)
        if (found.length) faults.push(`${width}x${height}, ${JSON.stringify({ ...setup, isTouch })}: ${found}`)
      }
    }
  })
}

for (const [rival, rules] of [["haumea", "rough"], ["haumea", "classic"], ["friend", "rough"]]) {
  for (const head_start of ["even", "two_boulders"]) await checkGame({ seed: 1, rival, rules, head_start })
}

assert.equal(faults.length, 0, `${faults.length} layouts have faults:\n${faults.join("\n")}`)
