#!/usr/bin/env node
// Haumea thinks for five seconds at most before each push, by the real clock.
import assert from "node:assert/strict"
import { withGame } from "./chromium.mjs"
import { checkThoughts, stopwatch, stuckUnderClassic, stuckUnderRough } from "./long_thoughts.mjs"

for (const worker of ["working", "late", "missing", "stalled"]) {
  await Promise.all([stuckUnderClassic, stuckUnderRough].map(({ record, push, replies }) =>
    withGame(record, worker, async open => {
      const tab = await open(stopwatch)

      // A small planet leaves the other scripts more of the machine.
      await tab.resize(390, 664)
      if (push) await tab.push(push)
      await tab.waitFor(".ending")
      await checkThoughts(tab, `${record.setup.rules}, worker ${worker}`, replies)
      assert.deepEqual(await tab.texts(".scores h2"), ["Haumea is King of the Egg!"])
    })))
}
