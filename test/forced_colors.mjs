#!/usr/bin/env node
// In a high-contrast theme, light or dark, the page still shows all that its colors tell.
import assert from "node:assert/strict"
import { recordOf, square, withGame } from "./chromium.mjs"

const setTheme = (tab, theme) => tab.send("Emulation.setEmulatedMedia", {
  features: [
    { name: "forced-colors", value: theme == "usual" ? "none" : "active" },
    { name: "prefers-color-scheme", value: theme == "light" ? "light" : "dark" },
  ],
})

async function boxOf(tab, selector, inset = 0) {
  const { x, y, width, height } = await tab.run(
    `document.querySelector(${JSON.stringify(selector)}).getBoundingClientRect().toJSON()`)
  return { x: x + inset, y: y + inset, width: width - 2 * inset, height: height - 2 * inset }
}

async function pictureIn(tab, box) {
  await tab.run("for (const transition of document.getAnimations()) transition.finish()")
  return (await tab.send("Page.captureScreenshot", { clip: { ...box, scale: 1 } })).data
}

const pictureOf = async (tab, selector, inset) => pictureIn(tab, await boxOf(tab, selector, inset))

// This runs in the page, which can read a PNG. With one picture, it compares that with its corner.
async function countDifferences(pictures, leastGap) {
  const [a, b] = await Promise.all(pictures.map(async text => {
    const image = await createImageBitmap(new Blob([Uint8Array.from(atob(text), it => it.charCodeAt())]))
    const pen = new OffscreenCanvas(image.width, image.height).getContext("2d")
    pen.drawImage(image, 0, 0)
    return pen.getImageData(0, 0, image.width, image.height).data
  }))
  let count = 0
  for (let at = 0; at < a.length; at += 4) {
    count += [0, 1, 2].some(it => Math.abs(a[at + it] - (b ? b[at + it] : a[it])) >= leastGap)
  }

  return count
}

const differ = async (tab, pictures, leastGap = 64) =>
  await tab.run(`(${countDifferences})(${JSON.stringify(pictures)}, ${leastGap})`) >= 12

async function openStill(open) {
  const tab = await open()
  await tab.stopPainting()
  return tab
}

for (const theme of ["light", "dark"]) {
  await withGame(recordOf({ seed: 1, rival: "friend" }), "working", async open => {
    const tab = await openStill(open)
    await setTheme(tab, theme)

    // B2's boulder is copied to C2, since a fraction of a pixel between two cells would show too.
    const [gold, teal] = [`${square("C2")} .stone`, `${square("B2")} .stone`]
    const stones = [await pictureOf(tab, gold)]
    await tab.run(`document.querySelector("${gold}").replaceWith(document.querySelector("${teal}").cloneNode(true))`)
    stones.push(await pictureOf(tab, gold))
    assert.ok(await differ(tab, stones), "gold and teal look alike")

    // The totals in a lit cell are hidden, so that only its light can count.
    const before = [await pictureOf(tab, square("A1")), await pictureOf(tab, square("B1"))]
    await tab.click(square("A2"))
    await tab.run(`for (const it of document.querySelectorAll(".outcome")) it.style.display = "none"`)
    assert.ok(await differ(tab, [before[0], await pictureOf(tab, square("A1"))]), "A1 isn't lit")
    assert.ok(!await differ(tab, [before[1], await pictureOf(tab, square("B1"))]), "B1 is lit")

    const swatches = [await pictureOf(tab, ".key .stacks_only", 2), await pictureOf(tab, ".key .lost", 2)]
    for (const swatch of swatches) assert.ok(await differ(tab, [swatch]), "a swatch is blank")
    assert.ok(await differ(tab, swatches), "the swatches look alike")
  })
}

// This runs in the page. It lists the ways to take a mark off each kind of element: by dropping a
// class, swapping one for its opposite, or clearing a state.
function listChanges() {
  const opposites = { gold: "teal", teal: "gold", stacks_only: "lost", lost: "stacks_only" }
  const changes = {}
  let count = 0
  for (const part of [".chart", ".key", ".scores", ".ruler"]) {
    for (const element of document.querySelectorAll(`${part} *`)) {
      if (element.offsetWidth * element.offsetHeight == 0) continue
      const target = `[data-number="${element.dataset.number = count++}"]`
      const note = (mark, attribute, value) =>
        changes[`${part} ${mark} ${element.className}`] ??= { name: `${part} ${mark}`, target, attribute, value }
      for (const name of element.classList) {
        const others = [...element.classList].filter(it => it != name).join(" ")
        note(`${element.localName}.${name}`, "class", others)
        if (opposites[name]) note(`${element.localName}.${name} swapped`, "class", `${others} ${opposites[name]}`)
      }

      for (const state of ["aria-pressed", "aria-current"]) {
        if (element.getAttribute(state) == "true") note(state, state, "false")
      }
    }
  }

  return Object.values(changes)
}

async function canBeSeen(tab, { target, attribute, value }, leastGap) {
  const element = `document.querySelector('${target}')`
  const set = it => tab.run(`${element}.setAttribute("${attribute}", "${it}")`)
  const before = await tab.run(`${element}.getAttribute("${attribute}")`)
  const box = await boxOf(tab, target)
  const marked = await pictureIn(tab, box)
  await set(value)
  const unmarked = await pictureIn(tab, box)
  await set(before)
  return differ(tab, [marked, unmarked], leastGap)
}

// Each mark that can be seen in the usual colors has to be plain in forced ones. With a hint, these
// two games have them all.
const unseen = [], tried = new Set()
for (const pushes of ["E3-E2 D4-D5 A2-A1 D5-E5 A1-F1", "E4-E5 B2-B1 E5-S B1-C1 A2-A1 D4-D5"]) {
  await withGame(recordOf({ seed: 1, rival: "friend", rules: "rough" }, pushes), "working", async open => {
    const tab = await openStill(open)
    await tab.click("button", "Hint")
    await tab.waitFor(".hinted")
    for (const { name, ...change } of await tab.run(`(${listChanges})()`)) {
      if (tried.has(name)) continue
      await setTheme(tab, "usual")
      if (!await canBeSeen(tab, change, 16)) continue
      tried.add(name)
      for (const theme of ["light", "dark"]) {
        await setTheme(tab, theme)
        if (!await canBeSeen(tab, change, 64)) unseen.push(`${name} (${theme})`)
      }
    }
  })
}

for (const mark of ["target", "hinted", "stacks_only", "lost", "landing"]) {
  assert.ok(tried.has(`.chart button.${mark}`), `no game had ${mark}`)
}

assert.equal(unseen.length, 0, `${unseen.length} marks can't be seen:\n${unseen.join("\n")}`)
