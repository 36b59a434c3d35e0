#!/usr/bin/env node
// Times Haumea in the slowest positions of 1,000 games against a weak Gold. It needs an idle
// machine, and the built site's folder in SITE.
import assert from "node:assert/strict"
import { recordOf, withGame } from "../test/chromium.mjs"

const positions = [
  [960, "classic", `A4-F4 B3-B4 F4-F5 A3-F3 D3-D2 C3-C2 D2-D3 D2-D1 B2-A2 E2-E1 A2-F2 F3-F2 F5-F4
    E4-E5 F4-A4 F4-A4`],
  [346, "classic", `B3-B4 E3-E2 C3-C2 F3-F4 A3-A2 D3-D4 B2-B1 E4-E5 B1-N E5-D5 C2-C1 C2-C1 A2-A1
    A2-A1 B4-B5 B4-B5 N-D1 D5-S D1-N C1-N C1-D1 E2-E1 D1-E1 F4-F5 E1-D1 E1-D1 D4-D5`],
  [196, "classic", "A3-B3 E3-E4 A2-A1 D3-D2 B4-C4 C3-C4 A1-A2 B2-A2 F3-E3 A4-A5 B3-A3 D4-D5 E2-E1"],
  [705, "rough", `B2-B1 E3-D3 B3-A3 F3-F4 B4-B3 E2-F2 A3-A2 A3-A2 B1-C1 C2-C1 D3-D2 E4-E5 D2-D1
    E5-S C4-C5`],
]

for (const worker of ["working", "missing", "stalled"]) {
  for (const [seed, rules, pushes] of positions) {
    await withGame(recordOf({ seed, rival: "haumea", rules }, pushes), worker, async open => {
      const tab = await open()
      const began = Date.now()
      assert.deepEqual(await tab.texts(".scores h2"), ["Haumea is thinking…"])
      await tab.until(`!document.querySelector(".scores h2").textContent.includes("thinking")`)
      const seconds = (Date.now() - began) / 1000
      console.log(`seed ${seed}, worker ${worker}: ${seconds.toFixed(1)}`)
      assert.ok(seconds <= 5)
    })
  }
}
