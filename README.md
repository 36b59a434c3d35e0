# King of the Spinning Egg

This is a strategy game for one or two people, played in a browser. Gold and Teal take turns pushing
boulders over a dwarf planet. Moving weight toward the poles makes the planet spin faster, so that it
stretches and flings off whatever is left near its tips. The last side with three boulders aboard
wins. You can play against the page, at one of three strengths, or against a friend at the same screen.

## Running it

You need the Stet toolchain and Node 22.15 or later. Run this in the project's folder, and then open
http://127.0.0.1:8080.

    stet run --watch

Stet's pages are experimental, and this one has been tried only in Chromium.

## Your first push

On a first visit you are Gold, your rival is Comet, and it's your push. The page shows the planet and
a flat map of the same cells. The number on a boulder is its weight, and the small number in a cell's
corner is its distance from the axis. The deal is random, but these steps work on every one.

1. Find the two tips on the map, B3 and E3. One of them has a gold 1. Click it, and the four cells
   around it light up.
2. Point at the lit cell just above it. If your boulder is on E3, the page gives this forecast. If
   it's on B3, the forecast starts with "B3 → B2" instead.

   > E3 → E2 flings off nothing. The total ends on 181, which is Drifting.

3. Click that cell to make the push. The total falls from 184 to 181, because a weight of 1 has come
   two steps nearer the axis, and 1 ice has boiled off. Comet then replies.

Your boulder is now off the tip. Once the total falls below 175, a loose boulder on a tip flies off.

## The rules

There are two sets. These are **Classic**.

1. **The grid** has a cell on each pole and five rings of six. A cell's distance from the axis is 0
   on a pole, and 1, 3 or 5 on the rings. It's one more in the two columns that run out to the tips.
2. **A push** moves one of your boulders to a neighboring cell that's empty or has one boulder. The
   lower boulder of a stack is pinned. You have to push if you can, and miss your turn if you can't.
3. **The total** is each boulder's weight times its distance, plus the polar ice. Each side starts
   with weights 1, 1, 1, 2, 2, 2 and 3. The ice starts at 90, and each push boils off 1. (A head start,
   below, changes what a game starts with.)
4. **The spin band** comes from the total alone. From 175 up its limit is 6, and the limit falls by
   one with each 25 below that. Below 25, nothing holds.
5. **A wave** takes every loose boulder that's over the limit, and every stack that's more than one
   over it, all together. Only then is the spin worked out again, which may bring another wave.
6. **The winner** is the last side with three aboard. The first wave that puts a side out decides,
   even if a later one takes the winner below three too. If one wave puts both out, it's a draw.

**Rough** is Classic with these changes.

1. **A shove.** A push is a shove when the top boulder of the cell that it enters is the other
   side's and is strictly lighter, and the cell beyond has fewer than two boulders. That boulder is
   knocked to the cell beyond, and the pusher takes its place, even on top of a stack. It isn't
   optional. Any other push is allowed or refused as in Classic.
2. **The cell beyond** is the next in a straight line: on round the ring, or on along the column,
   which ends at a pole. A shove into a pole comes out in the opposite column (A and D, B and E, C
   and F). One from a pole goes on down the column that it enters.
3. **No chains.** The shoved boulder lands on top of any boulder there, and shoves nothing.
4. **One push.** Both boulders move before the spin is worked out, and waves follow as usual. A side
   whose only pushes are shoves doesn't miss its turn.
5. **Fast boil.** A push that starts with the total below 100 boils off 2 ice, or all that's left if
   that's less.

**A head start for Gold** goes with any rival, either set of rules and either side pushing first.

| Head start | Teal starts without | Ice | Total |
|-|-|-|-|
| None | | 90 | 184 |
| One boulder | its 3 | 90 | 175 |
| Two boulders | its 3, and the 2 that's nearest the axis | 96 | 175 |

Gold keeps all seven, and each boulder that's left starts where it would have. The missing ones were
never there, so they don't show as lost, beside Teal's score or in orbit. Pushes, waves and winning
are the same, and a side is still out below three. Two boulders has extra ice so that nothing is over
the limit before the first push.

**The rivals** always play Teal. Pebble looks one push ahead, Comet three and Haumea five, and a hint
looks four. They all play by the game's rules, and the quickest win is the one with the fewest pushes,
however much ice those boil off.

A search does the first three pushes in full, and then starts again one push deeper each time. It
stops short in just two cases, and neither depends on the clock.

- It has found a win that it can force. Looking further couldn't find a quicker one.
- It has tried 600,000 pushes in all, which it checks whenever a line has three or more to go. It then
  gives up the depth that it's on, and makes the best push of the depth before.

No reply or hint should take over five seconds. The search runs in a worker, which gets one second to
start. If it hasn't started by then, the page does that search itself.

## Using the page

**Pushing.** Click a boulder and then a lit cell, on the planet or on the map. Each lit cell on the map
shows the total that the push would end on, and the boulders that each side would lose. Drag the
planet to look round it. Another click on the same spot of the planet, within half a second of the
last, does nothing.

**Shoves.** Once a boulder is picked, the map tags each of its shoves, and both map and planet show
where the other boulder would land. On the planet that's a ghost with the cell's name, which hangs over
the horizon if the cell is round the back. The planet turns to a shove as it's made, and to one that's
pointed at on the map or by a hint.

**Keys.** On the map, the arrow keys move and Enter picks. U undoes, H gives a hint, N starts a new
game and ? shows the rules. After a hint on the map, Enter makes its push.

**New games.** A first visit gets Rough, with no head start. The new game's dialog starts on the
present game's rival, rules, head start and first side, and Play again keeps them all. The page names
any head start beside the rules.

**Keeping a game.** The game is kept in the browser from its first push, or from when you start a new
one, even through a crash. Its rules and head start stay with it through a reload, Undo and a second
tab. A game that was saved before there was a choice of those is Classic, with no head start, and a
save that can't be read gives a new game.

**Several tabs.** Until a game has first been kept, tabs may show different deals. After that, every
tab shows the same game, and a hidden one is silent. A rival's reply never undoes a person's push, Undo
or new game, in any tab.

**Screens.** The planet, the total, the whole map and the forecast are in view together on a phone, on
a tablet or in a window, from 360x640 upright and 683x360 on its side. The planet gets the room that
the rest leave.

**Reduced motion.** With this setting, the planet doesn't spin, and the picture cuts straight to each
pick, push and wave.

**High contrast.** In such a theme, boulders keep their sides' colors and shapes, and the rest of the
map is drawn in the theme's. Ground where only stacks hold is dotted, and where nothing holds it's
hatched. The picked cell is filled, a lit one has a thick border, and a hint's has a double one.

## What's proved

**The deal**

- Every new game can be dealt. With no head start, it has seven boulders a side and a total of 184.
  The sides are even: for each gold boulder there's a teal one of the same weight, as far from the axis.
- A head start takes away just Teal's 3, or that and its 2 nearest the axis, and none of Gold's. Every
  other boulder starts where it would have, none is over the limit, and the ice and the total are as
  in the table above.

**Pushes**

- A push is allowed exactly when it moves a top boulder of the side whose turn it is, to a neighboring
  cell that has room or has a boulder to shove.
- A push is a shove exactly when Rough's first rule says so, and never under Classic. A shove moves
  just two boulders, each to a neighboring cell, and any other push moves just one.
- No push moves a pinned boulder. A shoved boulder is always the other side's, and lighter.
- Before anything flies off, a push changes the total by each moved weight times its change in
  distance, less the ice that boils off. That's 1 ice, or under Rough 2 if the total was below 100,
  and never more than is left.
- The sides take turns, and one misses its turn exactly when it has no push. The side whose turn it is
  always has one, and the game lists all of its allowed pushes and no others.

**Spin and waves**

- The total is the ice plus each boulder's weight times its distance. It alone sets the band, and a
  lower total never spins slower.
- A loose boulder holds up to the limit, and a stack exactly one step further. So nothing flies off
  while something as far out holds, except that a stack can outlast a loose boulder.
- A wave takes just the boulders that couldn't hold before any of them left. Waves follow one another
  until everything holds, and always come to an end.
- A boulder counts as at risk exactly when the next band would fling it off.

**Winning**

- Play goes on exactly while both sides have three aboard. A winner had three after a wave that left
  the other side with fewer, and a draw needs one wave to have put both out.
- No turn adds a boulder. Each uses up some of the ice, and a game is over by the time that's gone, so
  none goes on forever.

**Rivals and hints** both come from one search.

- While a game is on, the search always finds an allowed push, unless it runs out of stack.
- With at most seven boulders a side, it never tries more than 680,000 pushes. How many seconds that
  takes is only measured.
- It looks as far as it's asked, unless it has found a forced win or tried its 600,000 pushes. Even
  then it looks at least three ahead.
- As far as it looks, it takes the quickest win that it can force. It avoids a forced loss if it can,
  and otherwise puts it off for longest. Both are counted in pushes, under either set of rules.
- Its push scores as well as the best that trying every push that far ahead would find, with every
  wave followed to its end. The scores that it gives a draw or an unfinished game aren't proved to be
  good ones.

**Saves and Undo**

- A game's save reads back as the same game, with the same turns. One that reads but has a push
  against the rules is played up to that push, and doesn't crash the page.
- Undo gives back exactly the position before a person's last push, so it never hands the turn to
  the page. If no person has pushed, it changes nothing.
- A game keeps its rules and its head start through every turn, a save and Undo.

**Where the proofs stop.** They cover the game, and not the page around it. What the page shows, what
a click or a key does, and keeping a save in the browser are only tested. The proofs also take as
given the grid's distances, neighbors and straight lines, the bands' numbers, and the counting of a
side's boulders.

## What's only tested

- The numbers themselves: the distances, which cells are neighbors, which is beyond and the limits.
  Random games under both sets of rules, with each head start, are compared with a separate, plain
  model, in their pushes, shoves, boulders, ice, turns and winner, and in which boulders a forecast
  marks.
- That the chosen side pushes first, and that an old save opens on the same deal, with no head
  start, and as Classic if it names no rules. One whole Classic game between two Comets is checked
  against the version before Rough.
- That Comet beats Pebble, and how the search scores an unfinished game, including boulders of its own
  that a later wave would take.
- That the page searches when it's its turn, to its rival's depth, or four pushes ahead for a hint.
- That Haumea replies within five seconds in two long games, and that the page plays on if its worker
  fails or is late.
- That a game outlasts a crash. That test uses a stand-in, and a real crash has been tried only by hand.
- All that the page shows and does, including the first push above and everything under "Using the
  page". That covers the map, the gauge, forecasts and hints, when it saves and undoes, the layout at
  some 200 sizes, and that a head start's missing boulders don't show as lost. The canvas is checked at
  a few pixels and by its geometry. The sounds aren't tested.

## The code

    stet prove          # proves the claims
    stet test           # runs the tests, which also need Chromium
    stet test --scripts # also runs the scripts in test/
    stet release        # writes the site to site/dist

These files are in site/src. A view's styles and a subject's tests are beside it, under the same name.

| Files | What they have |
|-|-|
| rule_set, grid, spin, pile, planet, game | The rules and their claims |
| opening, head_start | The deal |
| bout, rival | One game with its record and Undo, and who plays each side |
| search, background | The search for a push, and running it in a worker or on the page |
| proofs/ | Spec functions, lemmas and theorems for game, opening and search |
| play | The game that's on the page, and the rival's reply |
| keeping | Saving the game, and why a reply never undoes what a person did |
| picking, playout | The push that's being considered, and the one that's being shown |
| app, stage, chart, gauge, scores, commentary, ending | The page, and its planet, map and other parts |
| new_game, how_to_play | The two dialogs |
| words, sound | What's said and heard |
| picture/ | The planet's geometry, motion and paint |
| hints.tests, layout.tests | Tests of subjects that span several files |
| visits.tests, sketches.tests, known_games.tests | Helpers that open tabs, write planets as text, and name games |

site/layouts.css names the layouts and says when each applies, and site/style.css has the colors and
the frame. The scripts in test/ and slow/ play the built site in Chromium. Those in slow/ need an idle
machine, so run them by hand, as in `stet build && SITE=site/tmp/site slow/longest_thoughts.mjs`.

The page uses Stet's look, icons, dialog, shortcuts and gestures, and Tailwind only to name its layouts.
It leaves out extra/undo, because a game is saved as its pushes, and playing fewer of them back gives an
Undo that outlasts a reload. It leaves out gestures' `Taps`, whose double click is shorter than half a
second, and ends at two clicks.

## Measurements

These were all made by hand.

**How strong the rivals are.** Under Rough, in wins, losses and draws, Comet went 142-44-14 against
Pebble, and Haumea 25-4-1 against Pebble and 39-16-5 against Comet.

**What a head start is worth.** These are Pebble's wins, losses and draws as Gold, in 100 games against
Comet.

| Rules, and who starts | None | One boulder | Two boulders |
|-|-|-|-|
| Classic, Gold | 14-83-3 | 33-48-19 | 48-32-20 |
| Classic, Teal | 9-89-2 | 7-86-7 | 10-85-5 |
| Rough, Gold | 14-78-8 | 40-48-12 | 68-26-6 |
| Rough, Teal | 13-79-8 | 31-61-8 | 32-58-10 |

A head start is worth less when Teal pushes first. Both total 175, the very edge of the band, so
whoever starts can pull in their own tip boulder and fling the other's.

**How long Haumea thinks.** It played 1,000 games as JavaScript, under both sets of rules, against a
Gold that pushed at random or as Pebble does. Of its 14,463 searches, half took under 0.1 seconds, and
just 6 reached the 600,000, each of which looked four ahead. The 14 slowest were then timed on the
page, in Chromium on four cores, with and without a worker. They took from 2 to 3.5 seconds, and a
worker's script that never arrives adds one more. slow/longest_thoughts.mjs times four of them again.
On a slower day those took from 3 to 5 seconds, and up to 5.7 when the script never arrived.
