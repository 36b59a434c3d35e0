import ./bout { Bout, Record, Setup }
import ./known_games { crossroads }
import ./rule_set { RuleSet }
import ./sketches { game_of, push_of, sketch, turn_of }

fn chosen_turn(game: Game, depth: Int, seed: Int) -> Turn {
  push = best_push(game, depth, seed) else panic("the search found no push")
  game.turn(push) else panic("the search chose a push that isn't allowed")
}

test "it finds the one push that sheds the other side's boulder" (seed: Int) {
  // The total is 181, and only the 3 moving two steps in takes it below 175.
  game = game_of("A2:g3 A5:g1 C5:g1 B3:t1 C1:t1 D1:t1 F1:t1", 161)
  expect best_push(game, 1, seed) == push_of("A2-A1")
}

test "it turns that push down if a later wave costs it more" (seed: Int) {
  game = game_of("A2:g3 A5:g1 C5:g1 D3:g1 F3:g1 A3:g1 B3:t3 E3:t3 C1:t1 D1:t1 F1:t1", 116)
  tempting = turn_of(game, "A2-A1")
  expect tempting.waves[0].after.aboard(:gold) == 6
  expect (tempting.losses(:gold), tempting.losses(:teal)) == (3, 2)
  expect chosen_turn(game, 1, seed).losses(:gold) == 0
}

test "it gives up a boulder of its own to win" (seed: Int) {
  game = game_of("A2:g3 A5:g1 C5:g1 E3:g1 B3:t1 C1:t1 D1:t1", 156)
  turn = chosen_turn(game, 2, seed)
  expect turn.after.standing == :won(:gold) and turn.losses(:gold) == 1
  expect best_push(turn.after, 2, seed) is none
}

// Tries everything, and prunes nothing.
fn minimax(game: Game, side: Side, depth: Int) -> Int {
  if depth == 0 or game.mover() is none { return appraise(game, side) }
  turns = game.pushes().filter_map(push => game.turn(push))
  scores = turns.map(turn => minimax(turn.after, side, depth - 1))
  (if game.mover() == side { scores.max() } else { scores.min() }) else panic("nobody can push")
}

fn is_as_good_as_minimax(game: Game, depth: Int) -> Bool {
  turn = chosen_turn(game, depth, 0)
  minimax(turn.after, turn.side, depth - 1) == minimax(game, turn.side, depth)
}

test "pruning never loses the best push" {
  set_time_limit(120s)
  var game = opening.deal(each(0..3), :gold, each(RuleSet.classic, RuleSet.rough))
  while game.mover() is not none {
    expect is_as_good_as_minimax(game, if game.planet.ice % 8 == 0 { 3 } else { 2 })
    game = chosen_turn(game, 1, 0).after
  }
}

test "the search allows for a side that misses its turn" {
  expect is_as_good_as_minimax(game_of("A1:t1g1 B2:t1g1 C1:t1 D1:g1", each(90, 95, 200)), 3)
}

fn match_between(gold_depth: Int, teal_depth: Int, seed: Int, rules: RuleSet) -> Game {
  var game = opening.deal(seed, if seed % 2 == 0 { :gold } else { :teal }, rules)
  while game.mover() is some(side) {
    depth = if side == :gold { gold_depth } else { teal_depth }
    game = chosen_turn(game, depth, seed + game.planet.ice).after
  }

  game
}

// These were played by the search as it was before there were two sets of rules.
test "under Classic, two searches play the game that they always did" {
  set_time_limit(120s)
  pushes = "B3-B2 E3-E4 D3-D2 A3-A4 C3-C2 F3-F4 B4-B5 E2-E1 C2-C1 F4-F5 C2-C1 F4-F5 B5-S E1-N S-C5 "
    + "F5-S C5-S E4-E5 B2-B1 E5-F5 D2-D1 N-B1 D1-N A4-A5 S-B5 A5-S N-E1 F5-A5 E1-D1 B1-N C1-D1 N-C1 "
    + "D1-N C1-N C1-D1 S-F5 D1-C1 F5-S C1-D1 S-F5 D1-C1 F5-S C1-D1 A5-F5 D1-C1"
  var game = opening.deal(2, :gold, :classic)
  for number, push in pushes.words().list() {
    turn = chosen_turn(game, 3, 2 + number)
    expect turn.push == push_of(push)
    game = turn.after
  }

  expect sketch(game.planet.patches) == "N:g2t2 F5:t1t1 S:t2t1" and game.planet.ice == 45
}

test "looking further ahead wins most games" {
  set_time_limit(120s)
  rules = each(RuleSet.classic, RuleSet.rough)
  expect [0, 1, 2, 3, 4, 5].count(seed => match_between(3, 1, seed, rules).standing == :won(:gold))
    >= 4
}

// The fewest pushes in which a side can force a win, up to a limit. It uses no scores.
fn pushes_to_win(game: Game, side: Side, limit: Int) -> Int? {
  if game.standing == :won(side) { return 0 }
  if limit == 0 or game.mover() is none { return none }
  turns = game.pushes().filter_map(push => game.turn(push))
  wins = turns.filter_map(turn => pushes_to_win(turn.after, side, limit - 1))
  if game.mover() == side { return 1 + try wins.min() }
  if wins.size == turns.size { 1 + try wins.max() } else { none }
}

// Checks that each push has these outcomes, and gives the outcome of the one that's chosen.
fn chosen_outcome(game: Game, winner: Side, outcomes: [Int], seed: Int) -> Int? {
  turns = game.pushes().filter_map(push => game.turn(push))
  expect outcomes.all(it => turns.any(turn => pushes_to_win(turn.after, winner, 3) == it))
  pushes_to_win(chosen_turn(game, 4, seed).after, winner, 3)
}

test "it wins at once, though a slower win is sure too" (seed: Int) {
  game = game_of("C2:g1 D2:g2g2 A4:t1 F4:t2 E5:t3 F5:g2", 70)
  expect chosen_outcome(game, :gold, [0, 2, 3], seed) == 0
}

test "when every push loses, it holds out for as long as it can" (seed: Int) {
  game = game_of("C2:g2 D2:g2t2 A4:t2t1 D4:t3 E5:g2", 70)
  expect chosen_outcome(game, :teal, [0, 1, 3], seed) == 3
}

// In these two, the ending that takes fewer pushes boils off at least as much ice.
test "under Rough, the quickest win is the one with the fewest pushes" {
  game = game_of("B2:g2g1 D2:g2t3 A4:t2g3 C5:t2 S:g1", 66, rules: :rough)
  expect chosen_outcome(game, :gold, [2, 3], each(0..4)) == 2
}

test "under Rough, the slowest loss is the one with the most pushes" {
  game = game_of("A1:t2 B1:g2 E4:t2g1 F4:t3t1 C5:g2 S:t2", 68, rules: :rough)
  expect chosen_outcome(game, :teal, [0, 1, 2], each(0..4)) == 2
}

test "every rival, and a hint, wins at once by a shove" (seed: Int) {
  game = game_of("N:g3 A1:t2 A5:g2 C5:t1 D5:g1 S:t2", 70, rules: :rough)
  for depth in [1, 3, 4, 5] {
    expect chosen_turn(game, depth, seed).after.standing == :won(:gold)
  }
}

fn game_after(seed: Int, rules: RuleSet, pushes: Str) -> Game {
  record = Record { setup: Setup { seed, rules }, pushes: pushes.words().list().map(push_of) }
  Bout.replay(record).game
}

test "with Gold stuck, it wins with its third push under Classic and its second under Rough" {
  set_time_limit(120s)
  classic = "B3-B2 E3-E2 C3-D3 F3-A3 B2-C2 B4-A4 B2-B1 D2-C2 D3-D2 D3-D2 B1-B2 E4-E5 C4-C3 F2-F1 "
    + "C3-B3 A3-A2 B2-B3"
  rough = "E4-D4 F3-F4 D4-C4 B3-B4 A3-B3 D3-C3 A2-A1 D4-C4 A1-N C3-C2 N-D1 B2-B1 D1-E1 E2-E1 B1-N "
    + "C2-C1 B4-B5"
  (start, total, replies) = each(
    (game_after(20237, :classic, classic), 122, 3),
    (game_after(365771, :rough, rough), 116, 2),
  )
  expect start.planet.total() == total
  var game = start
  for number in 0..replies {
    expect game.mover() == :teal
    turn = chosen_turn(game, 5, number)
    if game.planet.total() == 116 and number == 0 {
      expect ["C2-B2", "C2-C3"].map(push_of).has(turn.push)
    }

    game = turn.after
  }

  expect game.standing == :won(:teal)
}

test "at the crossroads, the push shows how far the search looked" {
  set_time_limit(120s)
  game = game_after(1, :classic, crossroads)
  expect [1, 2, 3, 4, 5, 6].filter_map(depth => best_push(game, depth, 12))
    == ["A2-A1", "B4-A4", "B4-B5", "A2-F2", "A2-A3", "B3-B4"].map(push_of)
}

// The best push here is different at each depth.
test "with too small an allowance, it makes the push of the last search that it finished" {
  set_time_limit(120s)
  game = game_after(1, :classic, crossroads)
  (allowance, depth, push) =
    each((0, 3, "B4-B5"), (2_000, 3, "B4-B5"), (7_000, 4, "A2-F2"), (full_allowance, 5, "A2-A3"))
  expect deepen(game, 5, 12, allowance).map(it => (it.depth, it.push)) == (depth, push_of(push))
}

test "in one of its longest searches, Haumea uses up its allowance and looks four ahead" {
  set_time_limit(300s)
  pushes =
    "B2-B1 E3-D3 B3-A3 F3-F4 B4-B3 E2-F2 A3-A2 A3-A2 B1-C1 C2-C1 D3-D2 E4-E5 D2-D1 E5-S C4-C5"
  game = game_after(705, :rough, pushes)
  expect game.planet.total() == 113

  // The page's seed is the deal's, plus the pushes so far.
  choice = deepen(game, 5, 705 + 15, full_allowance) else panic("the game is on")
  expect (choice.depth, choice.push) == (4, push_of("D1-N")) and not is_win(game, choice)
}

fn worth_with(piles: Str) -> Int {
  appraise(game_of("A1:g1 C1:g1 D1:g1 A5:t1 C5:t1 D5:t1 {piles}", 200), :gold)
}

test "it values a boulder above any place, and then inner cells, stacks and pins" {
  expect worth_with("") == 0
  expect worth_with("B3:g1 E3:g1") > worth_with("N:g1")
  expect worth_with("A2:g1") > worth_with("B2:g1")
  expect worth_with("A2:g1g1") > worth_with("A2:g1 C2:g1")
  expect worth_with("A2:t1g1") > 0 > worth_with("A2:g1t1")
}
