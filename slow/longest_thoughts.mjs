#!/usr/bin/env node
// Times Haumea in the slowest positions of 1,000 games against a weak Gold. It needs an idle
// machine, and the built site's folder in SITE.
import assert from "node:assert/strict"
import { withGame } from "../test/chromium.mjs"
import { againstHaumea, checkThoughts, longestSearch, stopwatch } from "../test/long_thoughts.mjs"

const records = [
  againstHaumea(960, "classic", `A4-F4 B3-B4 F4-F5 A3-F3 D3-D2 C3-C2 D2-D3 D2-D1 B2-A2 E2-E1 A2-F2
    F3-F2 F5-F4 E4-E5 F4-A4 F4-A4`),
  againstHaumea(346, "classic", `B3-B4 E3-E2 C3-C2 F3-F4 A3-A2 D3-D4 B2-B1 E4-E5 B1-N E5-D5 C2-C1
    C2-C1 A2-A1 A2-A1 B4-B5 B4-B5 N-D1 D5-S D1-N C1-N C1-D1 E2-E1 D1-E1 F4-F5 E1-D1 E1-D1 D4-D5`),
  againstHaumea(196, "classic", `A3-B3 E3-E4 A2-A1 D3-D2 B4-C4 C3-C4 A1-A2 B2-A2 F3-E3 A4-A5 B3-A3
    D4-D5 E2-E1`),
  longestSearch,
]

for (const worker of ["working", "missing", "stalled"]) {
  for (const record of records) {
    await withGame(record, worker, async open => {
      const tab = await open(stopwatch)
      await tab.until("thoughts.length")
      await checkThoughts(tab, `seed ${record.setup.seed}, worker ${worker}`, 1)
      if (record == longestSearch) {
        await tab.waitFor(".past li:nth-child(16)")
        assert.match((await tab.texts(".past li"))[0], /^Haumea D1 → North pole/)
      }
    })
  }
}
