# Reviews

## 2027-01-08, at 07ecfc7

One bug was found. The page was built with `stet build` and played in headless Chromium, on four cores.

### Bug: Haumea keeps a person waiting for up to a minute and a half

**Input.** This is a Classic game against Haumea, whose pushes in it are its own. Paste this into the
console of a browser that has no saved game, and push B2 → B3.

```js
const cell = n => n == "N" ? 0 : n == "S" ? 31 : 1 + (n[1] - 1) * 6 + "ABCDEF".indexOf(n[0])
const pushes = `B3-B2 E3-E2 C3-D3 F3-A3 B2-C2 B4-A4 B2-B1 D2-C2
  D3-D2 D3-D2 B1-B2 E4-E5 C4-C3 F2-F1 C3-B3 A3-A2`
  .split(/\s+/).map(push => push.split("-").map(cell)).map(([from, to]) => ({ from, to }))
localStorage.game = JSON.stringify({ setup: { seed: 20237, rival: "haumea", rules: "classic" }, pushes })
location.reload()
```

**The right answer** is each reply within a few seconds. The Rough ticket (3bd958e) asks for that, and
README.md gave about 1.5 seconds as the slowest search. An ordinary reply took 1 to 2 seconds here.

**What it did.** Haumea's reply leaves Gold with no push, so it pushes three times running. Those
were listed 25, 51 and 87 seconds after B2 → B3, and for nearly all that time the page said
"Haumea is thinking…". The last search took 32 seconds, though its push, C2 → B2, wins at once. With
the worker's script missing, that search froze the whole page for 31 seconds.

Rough has it too. With seed 365771 and these pushes, the first reply took 24 seconds, and the game
ended after 37:

    E4-D4 F3-F4 D4-C4 B3-B4 A3-B3 D3-C3 A2-A1 D4-C4 A1-N C3-C2 N-D1 B2-B1 D1-E1 E2-E1 B1-N C2-C1 B4-B5

It isn't rare. A native build of the search ran 5 to 7 times as fast as the page's. There, a search
took over a second in 23 of 731 games in which Gold played as Pebble does, and in 69 of 747 in which
it played at random.

### For the owner to decide

- **Two boulders starts with 96 ice, and a head start is worth little when Teal pushes first.** Both
  questions in README.md still stand. On each of 25 deals, with either head start and either rules,
  whoever started could fling off a boulder at once, at no cost. Nobody could force a win in three
  pushes.
- **A save that can't be read is passed over without a word.** One that was cut short, or named an
  unknown head start, opened as a new Rough game against Comet. No play led to such a save.
- **A first visit's deal isn't kept until its first push,** so until then a second tab shows another
  deal. README.md says both that it's kept from the first push and that every tab shows the same game.

### What else was tried, with nothing wrong

- 295 whole games on the page, of about 9,500 pushes, against a separate model written from README.md.
  They had every rival, both rules, each head start and either side first, with Undo and reloads at
  random. The map, totals, lit cells, risk marks, lost boulders, forecasts and winners all agreed. No
  rival put off a win or hurried a loss, which was checked up to three pushes ahead. Two more games
  timed out waiting: one was the bug above, and the other's position wasn't recorded.
- Killing the browser just after a push, a reply, an Undo and a new game. Each came back.
- Leaving the page and coming back, or freezing its tab, while a rival thinks, with and without a
  second tab playing on.
- A worker that's missing or never arrives, and Undo, Hint and New game during a search.
- Saves that are empty, have the largest and smallest seeds, or have 50,000 pushes.
- Holding Enter on Undo and on New game, shortcuts after a focused button has gone, a drag that ends
  off the canvas, touch, and screens of 390x800, 844x390 and 320x568.

Sound, screen readers, real phones and other browsers weren't tried.
