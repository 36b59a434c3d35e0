#!/usr/bin/env node
// Haumea thinks for five seconds at most before each push, by the real clock.
import assert from "node:assert/strict"
import { recordOf, withGame } from "./chromium.mjs"

const games = [
  {
    setup: { seed: 20237, rival: "haumea", rules: "classic" },
    pushes: `B3-B2 E3-E2 C3-D3 F3-A3 B2-C2 B4-A4 B2-B1 D2-C2 D3-D2 D3-D2 B1-B2 E4-E5 C4-C3 F2-F1
      C3-B3 A3-A2`,
    push: "B2-B3",
    replies: 3,
  },
  {
    setup: { seed: 365771, rival: "haumea", rules: "rough" },
    pushes: `E4-D4 F3-F4 D4-C4 B3-B4 A3-B3 D3-C3 A2-A1 D4-C4 A1-N C3-C2 N-D1 B2-B1 D1-E1 E2-E1 B1-N
      C2-C1`,
    push: "B4-B5",
    replies: 2,
  },
]

// Notes how many seconds each "is thinking" stays in the headline.
const stopwatch = `{
  const headline = document.querySelector(".scores h2")
  let since = null
  window.thoughts = []
  new MutationObserver(() => {
    if (since) thoughts.push((performance.now() - since) / 1000)
    since = headline.textContent.includes("thinking") ? performance.now() : null
  }).observe(headline, { subtree: true, childList: true, characterData: true })
}`

for (const worker of ["working", "late", "missing", "stalled"]) {
  await Promise.all(games.map(({ setup, pushes, push, replies }) =>
    withGame(recordOf(setup, pushes), worker, async open => {
      const tab = await open()

      // A small planet leaves the other scripts more of the machine.
      await tab.resize(390, 664)
      await tab.run(stopwatch)
      await tab.push(push)
      await tab.waitFor(".ending")
      const thoughts = await tab.run("thoughts")
      console.log(`${setup.rules}, worker ${worker}: ${thoughts.map(it => it.toFixed(1))}`)
      assert.deepEqual(await tab.texts(".scores h2"), ["Haumea is King of the Egg!"])
      assert.equal(thoughts.length, replies)
      assert.ok(Math.max(...thoughts) <= 5)
    })))
}
