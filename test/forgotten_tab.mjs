#!/usr/bin/env node
// With no worker, a tab hears nothing while it searches. A new game from another tab outlasts that.
import assert from "node:assert/strict"
import { setTimeout as sleep } from "node:timers/promises"
import { withGame } from "./chromium.mjs"
import { longestSearch, stuckUnderClassic } from "./long_thoughts.mjs"

const pushOn = tab => tab.push(stuckUnderClassic.push)
const awaitReply = tab => tab.waitFor(".past li:nth-child(16)")

async function showsNewGame(tab) {
  assert.deepEqual(await tab.texts(".past li"), ["No pushes yet."])
  assert.deepEqual(await tab.texts(".total strong"), ["Total 175"])
  assert.deepEqual(await tab.texts(".scores h2"), ["Gold to push"])
}

const trials = [
  [stuckUnderClassic.record, 1, pushOn],
  [stuckUnderClassic.record, 20, pushOn],
  [longestSearch, 4, awaitReply],
]

for (const [record, slowdown, begin] of trials) {
  await withGame(record, "missing", async open => {
    const forgotten = await open()
    await forgotten.send("Emulation.setCPUThrottlingRate", { rate: slowdown })
    const tab = await open()
    await begin(tab)
    await tab.click("button", "New game")
    await tab.waitFor("dialog")
    for (const choice of ["A friend", "Two boulders"]) await tab.click("dialog label", choice)
    await tab.click("dialog button", "Start")

    // The slow tab can't follow until any search that it has begun is over.
    await forgotten.until(`document.querySelector(".scores h2").textContent == "Gold to push"`)
    await sleep(2000)
    for (const it of [forgotten, tab, await open()]) await showsNewGame(it)
  })
}
