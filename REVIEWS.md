# Reviews

## 2027-01-08, at 07ecfc7

One bug was found. The page was built with `stet build` and played in headless Chromium, on four cores.

### Bug: Haumea keeps a person waiting for up to a minute and a half

**Input.** This is a Classic game against Haumea, whose pushes in it are its own. Paste this into the
console of a browser that has no saved game, and push B2 → B3.

```js
const cell = n => n == "N" ? 0 : n == "S" ? 31 : 1 + (n[1] - 1) * 6 + "ABCDEF".indexOf(n[0])
const pushes = `B3-B2 E3-E2 C3-D3 F3-A3 B2-C2 B4-A4 B2-B1 D2-C2
  D3-D2 D3-D2 B1-B2 E4-E5 C4-C3 F2-F1 C3-B3 A3-A2`
  .split(/\s+/).map(push => push.split("-").map(cell)).map(([from, to]) => ({ from, to }))
localStorage.game = JSON.stringify({ setup: { seed: 20237, rival: "haumea", rules: "classic" }, pushes })
location.reload()
```

**The right answer** is each reply within a few seconds. The Rough ticket (3bd958e) asks for that, and
README.md gave about 1.5 seconds as the slowest search. An ordinary reply took 1 to 2 seconds here.

**What it did.** Haumea's reply leaves Gold with no push, so it pushes three times running. Those
were listed 25, 51 and 87 seconds after B2 → B3, and for nearly all that time the page said
"Haumea is thinking…". The last search took 32 seconds, though its push, C2 → B2, wins at once. With
the worker's script missing, that search froze the whole page for 31 seconds.

Rough has it too. With seed 365771 and these pushes, the first reply took 24 seconds, and the game
ended after 37:

    E4-D4 F3-F4 D4-C4 B3-B4 A3-B3 D3-C3 A2-A1 D4-C4 A1-N C3-C2 N-D1 B2-B1 D1-E1 E2-E1 B1-N C2-C1 B4-B5

It isn't rare. A native build of the search ran 5 to 7 times as fast as the page's. There, a search
took over a second in 23 of 731 games in which Gold played as Pebble does, and in 69 of 747 in which
it played at random.

### For the owner to decide

- **Two boulders starts with 96 ice, and a head start is worth little when Teal pushes first.** Both
  questions in README.md still stand. On each of 25 deals, with either head start and either rules,
  whoever started could fling off a boulder at once, at no cost. Nobody could force a win in three
  pushes.
- **A save that can't be read is passed over without a word.** One that was cut short, or named an
  unknown head start, opened as a new Rough game against Comet. No play led to such a save.
- **A first visit's deal isn't kept until its first push,** so until then a second tab shows another
  deal. README.md says both that it's kept from the first push and that every tab shows the same game.

### What else was tried, with nothing wrong

- 295 whole games on the page, of about 9,500 pushes, against a separate model written from README.md.
  They had every rival, both rules, each head start and either side first, with Undo and reloads at
  random. The map, totals, lit cells, risk marks, lost boulders, forecasts and winners all agreed. No
  rival put off a win or hurried a loss, which was checked up to three pushes ahead. Two more games
  timed out waiting: one was the bug above, and the other's position wasn't recorded.
- Killing the browser just after a push, a reply, an Undo and a new game. Each came back.
- Leaving the page and coming back, or freezing its tab, while a rival thinks, with and without a
  second tab playing on.
- A worker that's missing or never arrives, and Undo, Hint and New game during a search.
- Saves that are empty, have the largest and smallest seeds, or have 50,000 pushes.
- Holding Enter on Undo and on New game, shortcuts after a focused button has gone, a drag that ends
  off the canvas, touch, and screens of 390x800, 844x390 and 320x568.

Sound, screen readers, real phones and other browsers weren't tried.

## 2027-01-08, at 8148ae6

A second look, at what the review above left out. One more bug was found, which needs a failed worker
and a second tab. The code hasn't changed since that review, so its bug is still open. The page was
built with `stet release` and played in headless Chromium, on four cores.

### Bug: with no worker, a forgotten tab wipes out a new game or an Undo

**Input.**

1. Serve site/dist with assets/worker-jobs-*.js answering 404.
2. Paste the Classic save from the review above. Leave that tab open, and open the page in another.
3. In the new tab, push B2 → B3. While Haumea thinks, press N, and start a game with A friend and
   Two boulders. The page is frozen, so the dialog opens only once Haumea has replied.

**The right answer** is that the new game stays, and the hidden tab follows it. README.md says that
the game is kept in the browser, that every tab shows the same game, and that the page plays on if its
worker fails. The ticket says that a game keeps its head start through a second tab.

**What it did.** The new game started. Then, 6 to 8 seconds later and with nothing touched, the old
game against Haumea took its place, at 18 pushes and a total of 111. There was no notice, and a reload
gave the old game too, so the new one was lost. That happened in 4 tries of 4. With U in place of N,
the Undo was made, and was reversed 5 seconds later.

It takes a long search, or a slow tab. With Haumea's ordinary searches it didn't happen in 14 tries,
but it did on a game's first reply once the other tab was slowed to a quarter of its speed. So a
faster search would make it rarer, and wouldn't end it. It was never seen with a working worker.

### For the owner to decide

- **In a high-contrast theme, the map doesn't show whose boulder is whose.** With forced colors, light
  or dark, every boulder but the picked one is a bare number, with no color or shape. The key's
  swatches for "only stacks hold" and "nothing holds" are blank too. The planet keeps its colors, but
  shows only one side at a time.
- **An upright tablet or a narrow window can't show planet, map and forecast together.** At 768x1024,
  rows 4 and 5 and the south pole are off the screen, and the forecast starts 229 pixels below it.
  The forecast is also off the screen at 800x600, 683x650 and 390x664. The two sizes that the Rough
  ticket names aren't affected.
- **With reduced motion, a slow double click on the planet can make a push.** The planet cuts to the
  boulder that's picked, and the second click lands on its neighbor. With the clicks 0.4 seconds
  apart, 3 of 49 made a push, such as F3 → E3 on seed 1. None did at 0.25 seconds, or with motion on.

### What else was tried, with nothing wrong

- 92 whole Classic games from old saves, of random pushes against Pebble and Comet, on this build and
  on the one before Rough (8ff4683). Every reply, loss and ending was the same.
- A tab of the build before head starts, left open beside a game that has one. It shows that game
  without its head start, but doesn't overwrite it, and says that it couldn't save.
- Two windows with working workers, with Undo pressed at 50 moments around Comet's reply.
- Undoing a long search six times running. No workers piled up, and the next hint came at once.
- Pointing all over a phone-sized planet, through 14 Rough games. Each of 1,070 lit cells could be reached.
- Storage that's blocked, which gets a notice, and site data cleared during a game, which deals a new one.
- That tones start for a push, each wave and the ending, and not when muted or for an undone wave.
- The names that the page gives a screen reader, shortcuts with Ctrl, Alt, Meta or Caps Lock or behind
  the new game's dialog, and double clicks on the toolbar.
- Windows from 1x1 to 5000x3000, a 24-pixel default font, printing, and five idle minutes, in which
  memory didn't grow.

Nobody listened to the sounds. Real screen readers, real phones and other browsers are still untried.
