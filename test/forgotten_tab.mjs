#!/usr/bin/env node
// With no worker, a tab hears nothing while it searches. A new game from another tab outlasts that.
import assert from "node:assert/strict"
import { setTimeout as sleep } from "node:timers/promises"
import { recordOf, withGame } from "./chromium.mjs"

const stuck = recordOf(
  { seed: 20237, rival: "haumea", rules: "classic" },
  "B3-B2 E3-E2 C3-D3 F3-A3 B2-C2 B4-A4 B2-B1 D2-C2 D3-D2 D3-D2 B1-B2 E4-E5 C4-C3 F2-F1 C3-B3 A3-A2",
)

// Haumea's search here is about as long as any.
const hard = recordOf(
  { seed: 705, rival: "haumea", rules: "rough" },
  "B2-B1 E3-D3 B3-A3 F3-F4 B4-B3 E2-F2 A3-A2 A3-A2 B1-C1 C2-C1 D3-D2 E4-E5 D2-D1 E5-S C4-C5",
)

const pushOn = tab => tab.push("B2-B3")
const awaitReply = tab => tab.waitFor(".past li:nth-child(16)")

async function showsNewGame(tab) {
  assert.deepEqual(await tab.texts(".past li"), ["No pushes yet."])
  assert.deepEqual(await tab.texts(".total strong"), ["Total 175"])
  assert.deepEqual(await tab.texts(".scores h2"), ["Gold to push"])
}

const trials = [[stuck, 1, pushOn], [stuck, 20, pushOn], [hard, 4, awaitReply]]

for (const [record, slowdown, begin] of trials) {
  await withGame(record, "missing", async open => {
    const forgotten = await open()
    await forgotten.send("Emulation.setCPUThrottlingRate", { rate: slowdown })
    const tab = await open()
    await begin(tab)
    await tab.click("button", "New game")
    await tab.waitFor("dialog")
    for (const choice of ["A friend", "Two boulders"]) await tab.click("dialog label", choice)
    await tab.click("dialog button", "Start")

    // The slow tab can't follow until any search that it has begun is over.
    await forgotten.until(`document.querySelector(".scores h2").textContent == "Gold to push"`)
    await sleep(2000)
    for (const it of [forgotten, tab, await open()]) await showsNewGame(it)
  })
}
