import random
import ./grid
import ./opening
import ./sketches { game_of, push_of, sketch, turn_of }

test "sides take turns, and can't push out of turn" {
  game = game_of("A1:g1 B1:g1 C1:g1 A5:t1 B5:t1 C5:t1", 200)
  expect game.turn(push_of("A5-S")) is none
  expect turn_of(game, "A1-N").after.standing == :to_push(:teal)
}

test "a side whose boulders are all pinned misses its turn" {
  game = game_of("A1:t1g1 B1:t1g1 C1:t1 D1:g1", 200)
  expect turn_of(game, "D1-C1").after.standing == :to_push(:gold)
}

test "a side that starts with all its boulders pinned misses the first turn" {
  expect game_of("N:g3t3 A1:g3t3 A3:g3t3", 91, first: :gold).standing == :to_push(:teal)
}

test "a side that falls below three loses, even by its own push" {
  game = game_of("A1:g1 C1:g1 B3:g1 A5:t1 C5:t1 D5:t1", 164)
  over = turn_of(game, "A1-N").after
  expect over.standing == :won(:teal)
  expect over.pushes().is_empty() and over.turn(push_of("A5-S")) is none
}

test "the last side with three wins, though a later wave takes it below three too" {
  game = game_of("A1:g1 C1:g1 A3:g1 B3:t3 E3:t3 A5:t1", 131)
  turn = turn_of(game, "A1-N")
  expect turn.waves.map(wave => sketch(wave.flung)) == ["B3:t3 E3:t3", "A3:g1"]
  expect turn.after.standing == :won(:gold)
  expect (turn.losses(:gold), turn.losses(:teal)) == (1, 2)
}

test "it's a draw if one wave takes both sides below three" {
  game = game_of("A1:g1 C1:g1 B3:g1 E3:t1 A5:t1 C5:t1", 159)
  expect turn_of(game, "A1-N").after.standing == :drawn
}

// A plain model of the physics, which shares no code with the real one.
data Rock { id: Int, cell: Int, weight: Int }

fn model_distance(cell: Int) -> Int { Int("01211213433435655653433431211210"[cell] - '0') }

fn model_settle(take rocks: List<Rock>, ice: Int) -> List<Rock> {
  total = ice + rocks.sum(rock => rock.weight * model_distance(rock.cell))
  kept = rocks.filter(rock => {
    grip = rocks.count(other => other.cell == rock.cell) - 1
    total >= 25 and model_distance(rock.cell) - grip < total / 25
  })

  if kept.size == rocks.size { rocks } else { model_settle(kept, ice) }
}

fn rocks_on(planet: Planet) -> List<Rock> {
  rocks = planet.patches.flat_map(patch => {
    patch.pile.boulders().map(it => Rock { id: it.id, cell: patch.cell, weight: it.weight })
  })

  rocks.sorted_by(rock => rock.id)
}

test "random games match a plain model, offer every allowed push, and never get stuck" (seed: Int) {
  every_push = grid.cells.flat_map(from => grid.cells.map(to => Push { from, to }))
  var rng = random.new(seed), game = opening.deal(seed, :gold)
  var rocks = rocks_on(game.planet), ice = 90
  while game.mover() is some(side) {
    expect game.pushes() == every_push.filter(it => game.planet.allows(side, it))
    push = rng.choice(game.pushes()) else panic("the side to push is stuck")
    moved = game.planet.pile(push.from).top()?.id
    for edit rock in rocks {
      if rock.id == moved { rock.cell = push.to }
    }

    ice -= 1
    rocks = model_settle(rocks, ice)
    game = game.turn(push)?.after else panic("an offered push was refused")
    expect rocks_on(game.planet) == rocks
  }
}
