// Games in which Haumea thinks for long, and the stopwatch that times it.
import assert from "node:assert/strict"
import { recordOf } from "./chromium.mjs"

export const againstHaumea = (seed, rules, pushes) => recordOf({ seed, rival: "haumea", rules }, pushes)

// Gold is stuck after its next `push`, and Haumea wins in that many `replies`.
export const stuckUnderClassic = {
  record: againstHaumea(20237, "classic", `B3-B2 E3-E2 C3-D3 F3-A3 B2-C2 B4-A4 B2-B1 D2-C2 D3-D2
    D3-D2 B1-B2 E4-E5 C4-C3 F2-F1 C3-B3 A3-A2`),
  push: "B2-B3",
  replies: 3,
}

// Here Gold is stuck already.
export const stuckUnderRough = {
  record: againstHaumea(365771, "rough", `E4-D4 F3-F4 D4-C4 B3-B4 A3-B3 D3-C3 A2-A1 D4-C4 A1-N C3-C2
    N-D1 B2-B1 D1-E1 E2-E1 B1-N C2-C1`),
  replies: 3,
}

// Haumea is to push, and uses up its allowance.
export const longestSearch = againstHaumea(705, "rough", `B2-B1 E3-D3 B3-A3 F3-F4 B4-B3 E2-F2 A3-A2
  A3-A2 B1-C1 C2-C1 D3-D2 E4-E5 D2-D1 E5-S C4-C5`)

// A tab that's opened with this notes how many seconds each "is thinking" stays in the headline.
export const stopwatch = `{
  let since = null
  window.thoughts = []
  new MutationObserver(() => {
    if (document.querySelector(".scores h2")?.textContent.includes("thinking")) {
      since ??= performance.now()
    } else if (since) {
      thoughts.push((performance.now() - since) / 1000)
      since = null
    }
  }).observe(document, { subtree: true, childList: true, characterData: true })
}`

// There have been this many thoughts, of five seconds at most.
export async function checkThoughts(tab, name, count) {
  const thoughts = await tab.run("thoughts")
  console.log(`${name}: ${thoughts.map(it => it.toFixed(1))}`)
  assert.equal(thoughts.length, count)
  assert.ok(Math.max(...thoughts) <= 5)
}
