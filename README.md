# King of the Spinning Egg

A strategy game on a dwarf planet, drawn on a 2D canvas. Push your boulders toward the poles and the
planet spins faster, stretches, and flings off whatever is left near its tips. The last side with
three boulders aboard wins. Play the page, at one of three strengths, or a friend at the same screen,
by Classic or Rough rules, and with a head start for Gold if the sides are unequal.

Click a boulder and then a lit cell, on the planet or on the flat map. Each lit cell on the map shows
the total that the push would end on, and the boulders that each side would lose. Drag the planet to
look round it. Another click on the same spot of the planet, within half a second of the last, does
nothing. On the map, the arrow keys move and Enter picks. U undoes, H gives a hint, N starts a new
game and ? shows the rules. After a hint on the map, Enter makes its push.

Once a boulder is picked, the map tags each of its shoves, and both map and planet show where the
other boulder would land. On the planet that's a ghost with the cell's name, which hangs over the
horizon if the cell is round the back. The planet turns to a shove as it's made, and to one that's
pointed at on the map or by a hint.

The game is kept in the browser from its first push, or from when you start a new one, even through a
crash. Until a game has first been kept, tabs may show different deals. After that, every tab shows the
same game. A hidden tab is silent, and a save that can't be read gives a new game.

A rival's reply never undoes what a person did, in any tab. A tab looks at the kept game again before
it replies, and follows it if it has moved on. A person's last push, Undo or new game is also kept
under a key of its own, so a reply that's saved too late to have seen it doesn't count.

The planet, the total, the whole map and the forecast are in view together on a phone, a tablet or in
a window, from 360x640 upright and 683x360 on its side. The planet gets the room that the rest leave.

In a high-contrast theme, boulders keep their sides' colors and shapes, and the rest of the map is drawn
in the theme's. Ground where only stacks hold is dotted, and where nothing holds it's hatched. The
picked cell is filled, a lit one has a thick border, and a hint's has a double one.

With reduced motion, the planet doesn't spin, and the picture cuts straight to each pick, push and wave.

    stet run --watch    # serves the page
    stet prove          # proves the claims
    stet test           # runs the tests, which need Node 22.15 or later and Chromium
    stet test --scripts # also runs those in test/
    stet release        # writes the site to site/dist

It's written in Stet, whose pages are experimental. It has been tried only in Chromium.

## The rules

There are two sets. These are **Classic**.

1. **The grid** has a cell on each pole and five rings of six. A cell's distance from the axis is 0
   on a pole, and 1, 3 or 5 on the rings. It's one more in the two columns that run out to the tips.
2. **A push** moves one of your boulders to a neighboring cell that's empty or has one boulder. The
   lower boulder of a stack is pinned. You have to push if you can, and miss your turn if you can't.
3. **The total** is each boulder's weight times its distance, plus the polar ice. Each side starts
   with weights 1, 1, 1, 2, 2, 2 and 3. The ice starts at 90, and each push boils off 1. (A head start,
   below, changes what a game starts with.)
4. **The spin band** comes from the total alone. From 175 up its limit is 6, and the limit falls by
   one with each 25 below that. Below 25, nothing holds.
5. **A wave** takes every loose boulder that's over the limit, and every stack that's more than one
   over it, all together. Only then is the spin worked out again, which may bring another wave.
6. **The winner** is the last side with three aboard. The first wave that puts a side out decides,
   even if a later one takes the winner below three too. If one wave puts both out, it's a draw.

**Rough** is Classic with these changes.

1. **A shove.** A push is a shove when the top boulder of the cell that it enters is the other
   side's and is strictly lighter, and the cell beyond has fewer than two boulders. That boulder is
   knocked to the cell beyond, and the pusher takes its place, even on top of a stack. It isn't
   optional. Any other push is allowed or refused as in Classic.
2. **The cell beyond** is the next in a straight line: on round the ring, or on along the column,
   which ends at a pole. A shove into a pole comes out in the opposite column (A and D, B and E, C
   and F). One from a pole goes on down the column that it enters.
3. **No chains.** The shoved boulder lands on top of any boulder there, and shoves nothing.
4. **One push.** Both boulders move before the spin is worked out, and waves follow as usual. A side
   whose only pushes are shoves doesn't miss its turn.
5. **Fast boil.** A push that starts with the total below 100 boils off 2 ice, or all that's left if
   that's less.

A first visit gets Rough, and a game that was saved before there was a choice is Classic. The new
game's dialog starts on the present game's rules, and Play again keeps them. They stay with a game
through a reload, Undo and a second tab. Rivals and hints play by them, and the quickest win is the
one with the fewest pushes, however much ice those boil off.

**A head start for Gold** goes with any rival, either set of rules and either side pushing first.

| Head start | Teal starts without | Ice | Total |
|-|-|-|-|
| None | | 90 | 184 |
| One boulder | its 3 | 90 | 175 |
| Two boulders | its 3, and the 2 that's nearest the axis | 96 | 175 |

Gold keeps all seven, and each boulder that's left starts where it would have. The missing ones were
never there, so they don't show as lost, beside Teal's score or in orbit. Pushes, waves and winning
are the same, and a side is still out below three. Two boulders has extra ice so that nothing is over
the limit before the first push.

A head start is worth less when Teal pushes first. Both total 175, the very edge of the band, so
whoever starts can pull in their own tip boulder and fling the other's. The figures are under "What's
only tested".

A first visit has None, and so has a game that was saved before there was a choice. A head start is
kept just as the rules are, and the page names it beside them.

**How far the page looks.** Pebble looks one push ahead, Comet three, a hint four and Haumea five. A
search does the first three in full, and then starts again one push deeper each time. It stops short
in just two cases, and neither depends on the clock.

- It has found a win that it can force. Looking further couldn't find a quicker one.
- It has tried 600,000 pushes in all, which it checks whenever a line has three or more to go. It then
  gives up the depth that it's on, and makes the best push of the depth before.

No reply or hint should take over five seconds. A worker gets one second to start, and if it hasn't,
the page does that search itself.

## What's proved

**The deal**

- Every new game can be dealt. With no head start, it has seven boulders a side and a total of 184.
  The sides are even: for each gold boulder there's a teal one of the same weight, as far from the axis.
- A head start takes away just Teal's 3, or that and its 2 nearest the axis, and none of Gold's. Every
  other boulder starts where it would have, none is over the limit, and the ice and the total are as
  in the table above.

**Pushes**

- A push is allowed exactly when it moves a top boulder of the side whose turn it is, to a neighboring
  cell that has room or has a boulder to shove.
- A push is a shove exactly when Rough's first rule says so, and never under Classic. A shove moves
  just two boulders, each to a neighboring cell, and any other push moves just one.
- No push moves a pinned boulder. A shoved boulder is always the other side's, and lighter.
- Before anything flies off, a push changes the total by each moved weight times its change in
  distance, less the ice that boils off. That's 1 ice, or under Rough 2 if the total was below 100,
  and never more than is left.
- The sides take turns, and one misses its turn exactly when it has no push. The side whose turn it is
  always has one, and the game lists all of its allowed pushes and no others.

**Spin and waves**

- The total is the ice plus each boulder's weight times its distance. It alone sets the band, and a
  lower total never spins slower.
- A loose boulder holds up to the limit, and a stack exactly one step further. So nothing flies off
  while something as far out holds, except that a stack can outlast a loose boulder.
- A wave takes just the boulders that couldn't hold before any of them left. Waves follow one another
  until everything holds, and always come to an end.
- A boulder counts as at risk exactly when the next band would fling it off.

**Winning**

- Play goes on exactly while both sides have three aboard. A winner had three after a wave that left
  the other side with fewer, and a draw needs one wave to have put both out.
- No turn adds a boulder. Each uses up some of the ice, and a game is over by the time that's gone, so
  none goes on forever.

**Rivals and hints** both come from one search.

- While a game is on, the search always finds an allowed push, unless it runs out of stack.
- With at most seven boulders a side, it never tries more than 680,000 pushes. How many seconds that
  takes is only measured.
- It looks as far as it's asked, unless it has found a forced win or tried its 600,000 pushes. Even
  then it looks at least three ahead.
- As far as it looks, it takes the quickest win that it can force. It avoids a forced loss if it can,
  and otherwise puts it off for longest. Both are counted in pushes, under either set of rules.
- Its push scores as well as the best that trying every push that far ahead would find, with every
  wave followed to its end. The scores that it gives a draw or an unfinished game aren't proved to be
  good ones.

**Saves and Undo**

- A game's save reads back as the same game, with the same turns. One that reads but has a push
  against the rules is played up to that push, and doesn't crash the page.
- Undo gives back exactly the position before a person's last push, so it never hands the turn to
  the page. If no person has pushed, it changes nothing.
- A game keeps its rules and its head start through every turn, a save and Undo.

**Where the proofs stop.** They cover the game, and not the page around it. What the page shows, what
a click or a key does, and keeping a save in the browser are only tested. The proofs also take as
given the grid's distances, neighbors and straight lines, the bands' numbers, and the counting of a
side's boulders.

## What's only tested

- The numbers themselves: the distances, which cells are neighbors, which is beyond and the limits.
  Random games under both sets of rules, with each head start, are compared with a separate, plain
  model, in their pushes, shoves, boulders, ice, turns and winner, and in which boulders a forecast
  marks.
- That the chosen side pushes first, and that an old save opens on the same deal, with no head
  start, and as Classic if it names no rules. One whole Classic game between two Comets is checked
  against the version before Rough.
- That Comet beats Pebble. The rest was measured by hand. Under Rough, in wins, losses and draws,
  Comet went 142-44-14 against Pebble, and Haumea 25-4-1 against Pebble and 39-16-5 against Comet.
- How long Haumea thinks. It played 1,000 games as JavaScript, under both sets of rules, against a
  Gold that pushed at random or as Pebble does. Of its 14,463 searches, half took under 0.1 seconds,
  and just 6 reached the 600,000, each of which looked four ahead. The 14 slowest were then timed on
  the page, in Chromium on four cores, with and without a worker. They took from 2 seconds up, and
  **the slowest reply took 3.5 seconds.** A worker's script that never arrives adds one more.
  slow/longest_thoughts.mjs times four of them again.
- What a head start is worth was measured by hand too. These are Pebble's wins, losses and draws as
  Gold, in 100 games against Comet.

  | Rules, and who starts | None | One boulder | Two boulders |
  |-|-|-|-|
  | Classic, Gold | 14-83-3 | 33-48-19 | 48-32-20 |
  | Classic, Teal | 9-89-2 | 7-86-7 | 10-85-5 |
  | Rough, Gold | 14-78-8 | 40-48-12 | 68-26-6 |
  | Rough, Teal | 13-79-8 | 31-61-8 | 32-58-10 |

- How the search scores an unfinished game, including boulders of its own that a later wave would take.
- That the page searches when it's its turn, to its rival's depth, or four pushes ahead for a hint.
- That it plays on if its worker fails, or hasn't started in a second, and that a game outlasts a
  crash. That test uses a stand-in, and a real crash has been tried only by hand.
- All that the page shows and does: the map, gauge, forecasts, pointer, keys and hints, when it saves
  and undoes, two tabs on one game, that a late reply undoes nothing, the layout at some 200 sizes,
  forced colors, and keeping the planet still for reduced motion. So is that the dialog and Play again
  pass on a head start, and that its missing boulders don't show as lost. The canvas is checked at a
  few pixels and by its geometry. The sounds aren't tested.

## The code

It's all in site/src. The scripts in test/ and slow/ play the built site in Chromium.

| Files | What they have |
|-|-|
| rule_set, grid, spin, pile, planet, game, ending, gridlock | The rules and their claims |
| opening, head_start, bout, rival, search | The deal and its odds, a game's record, and the page's play |
| proofs/ | Lemmas for the search's claims, and the terms in which its work is counted |
| play, background | The page's state, and its worker |
| app, stage, chart, gauge, scores, commentary, new_game, rules, words, sound | What's shown and heard |
| picture/ | The planet's geometry, motion and paint |
| sketches.tests, visits.tests | Helpers for tests |

The page uses Stet's look, icons, dialog, shortcuts and gestures. It leaves out extra/undo, because a
game is saved as its pushes, and playing fewer of them back gives an Undo that outlasts a reload. It
leaves out gestures' `Taps`, whose double click is shorter than half a second, and ends at two clicks.
