#!/usr/bin/env node
// In a high-contrast theme, light or dark, the page still shows all that its colors tell.
import assert from "node:assert/strict"
import { recordOf, square, withGame } from "./chromium.mjs"

const setTheme = (tab, theme) => tab.send("Emulation.setEmulatedMedia", {
  features: [
    { name: "forced-colors", value: theme == "usual" ? "none" : "active" },
    { name: "prefers-color-scheme", value: theme == "light" ? "light" : "dark" },
  ],
})

async function boxOf(tab, selector, inset = 0) {
  const { x, y, width, height } = await tab.run(
    `document.querySelector(${JSON.stringify(selector)}).getBoundingClientRect().toJSON()`)
  return { x: x + inset, y: y + inset, width: width - 2 * inset, height: height - 2 * inset }
}

async function pictureIn(tab, box) {
  await tab.run("for (const transition of document.getAnimations()) transition.finish()")
  return (await tab.send("Page.captureScreenshot", { clip: { ...box, scale: 1 } })).data
}

const pictureOf = async (tab, selector, inset) => pictureIn(tab, await boxOf(tab, selector, inset))

// This runs in the page, which can read a PNG. With one picture, it compares that with its corner.
async function countDifferences(pictures, leastGap) {
  const [a, b] = await Promise.all(pictures.map(async text => {
    const image = await createImageBitmap(new Blob([Uint8Array.from(atob(text), it => it.charCodeAt())]))
    const pen = new OffscreenCanvas(image.width, image.height).getContext("2d")
    pen.drawImage(image, 0, 0)
    return pen.getImageData(0, 0, image.width, image.height).data
  }))
  let count = 0
  for (let at = 0; at < a.length; at += 4) {
    count += [0, 1, 2].some(it => Math.abs(a[at + it] - (b ? b[at + it] : a[it])) >= leastGap)
  }

  return count
}

const differ = async (tab, pictures, leastGap = 64) =>
  await tab.run(`(${countDifferences})(${JSON.stringify(pictures)}, ${leastGap})`) >= 12

async function openStill(open) {
  const tab = await open()
  await tab.run("window.requestAnimationFrame = () => 0")
  return tab
}

for (const theme of ["light", "dark"]) {
  await withGame(recordOf({ seed: 1, rival: "friend" }), "working", async open => {
    const tab = await openStill(open)
    await setTheme(tab, theme)

    // B2's boulder is copied to C2, since a fraction of a pixel between two cells would show too.
    const [gold, teal] = [`${square("C2")} .stone`, `${square("B2")} .stone`]
    const stones = [await pictureOf(tab, gold)]
    await tab.run(`document.querySelector("${gold}").replaceWith(document.querySelector("${teal}").cloneNode(true))`)
    stones.push(await pictureOf(tab, gold))
    assert.ok(await differ(tab, stones), "gold and teal look alike")

    // The totals in a lit cell are hidden, so that only its light can count.
    const before = [await pictureOf(tab, square("A1")), await pictureOf(tab, square("B1"))]
    await tab.click(square("A2"))
    await tab.run(`for (const it of document.querySelectorAll(".outcome")) it.style.display = "none"`)
    assert.ok(await differ(tab, [before[0], await pictureOf(tab, square("A1"))]), "A1 isn't lit")
    assert.ok(!await differ(tab, [before[1], await pictureOf(tab, square("B1"))]), "B1 is lit")

    const swatches = [await pictureOf(tab, ".key .stacks_only", 2), await pictureOf(tab, ".key .lost", 2)]
    for (const swatch of swatches) assert.ok(await differ(tab, [swatch]), "a swatch is blank")
    assert.ok(await differ(tab, swatches), "the swatches look alike")
  })
}
