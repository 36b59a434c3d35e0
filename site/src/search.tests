import ./opening
import ./sketches { game_of, push_of, turn_of }

fn chosen_turn(game: Game, depth: Int, seed: Int) -> Turn {
  push = best_push(game, depth, seed) else panic("the search found no push")
  game.turn(push) else panic("the search chose a push that isn't allowed")
}

test "it finds the one push that sheds the other side's boulder" (seed: Int) {
  // The total is 181, and only the 3 moving two steps in takes it below 175.
  game = game_of("A2:g3 A5:g1 C5:g1 B3:t1 C1:t1 D1:t1 F1:t1", 161)
  expect best_push(game, 1, seed) == push_of("A2-A1")
}

test "it turns that push down if a later wave costs it more" (seed: Int) {
  game = game_of("A2:g3 A5:g1 C5:g1 D3:g1 F3:g1 A3:g1 B3:t3 E3:t3 C1:t1 D1:t1 F1:t1", 116)
  tempting = turn_of(game, "A2-A1")
  expect tempting.waves[0].after.aboard(:gold) == 6
  expect (tempting.losses(:gold), tempting.losses(:teal)) == (3, 2)
  expect chosen_turn(game, 1, seed).losses(:gold) == 0
}

test "it gives up a boulder of its own to win" (seed: Int) {
  game = game_of("A2:g3 A5:g1 C5:g1 E3:g1 B3:t1 C1:t1 D1:t1", 156)
  turn = chosen_turn(game, 2, seed)
  expect turn.after.standing == :won(:gold) and turn.losses(:gold) == 1
  expect best_push(turn.after, 2, seed) is none
}

// Tries everything, and prunes nothing.
fn minimax(game: Game, side: Side, depth: Int) -> Int {
  if depth == 0 or game.mover() is none { return appraise(game, side) }
  turns = game.pushes().filter_map(push => game.turn(push))
  scores = turns.map(turn => minimax(turn.after, side, depth - 1))
  (if game.mover() == side { scores.max() } else { scores.min() }) else panic("nobody can push")
}

fn is_as_good_as_minimax(game: Game, depth: Int) -> Bool {
  turn = chosen_turn(game, depth, 0)
  minimax(turn.after, turn.side, depth - 1) == minimax(game, turn.side, depth)
}

test "pruning never loses the best push" {
  set_time_limit(120s)
  var game = opening.deal(each(0..3), :gold)
  while game.mover() is not none {
    expect is_as_good_as_minimax(game, if game.planet.ice % 8 == 0 { 3 } else { 2 })
    game = chosen_turn(game, 1, 0).after
  }
}

test "the search allows for a side that misses its turn" {
  expect is_as_good_as_minimax(game_of("A1:t1g1 B2:t1g1 C1:t1 D1:g1", each(90, 95, 200)), 3)
}

fn match_between(gold_depth: Int, teal_depth: Int, seed: Int) -> Game {
  var game = opening.deal(seed, if seed % 2 == 0 { :gold } else { :teal })
  while game.mover() is some(side) {
    depth = if side == :gold { gold_depth } else { teal_depth }
    game = chosen_turn(game, depth, seed + game.planet.ice).after
  }

  game
}

test "looking further ahead wins most games" {
  set_time_limit(120s)
  expect [0, 1, 2, 3, 4, 5].count(seed => match_between(3, 1, seed).standing == :won(:gold)) >= 4
}
