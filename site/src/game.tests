import random
import ./grid
import ./opening
import ./sketches { game_of, push_of, sketch, turn_of }

test "sides take turns, and can't push out of turn" {
  game = game_of("A1:g1 B1:g1 C1:g1 A5:t1 B5:t1 C5:t1", 200)
  expect game.turn(push_of("A5-S")) is none
  expect turn_of(game, "A1-N").after.standing == :to_push(:teal)
}

test "a side whose boulders are all pinned misses its turn" {
  game = game_of("A1:t1g1 B1:t1g1 C1:t1 D1:g1", 200)
  expect turn_of(game, "D1-C1").after.standing == :to_push(:gold)
}

test "a side that starts with all its boulders pinned misses the first turn" {
  expect game_of("N:g3t3 A1:g3t3 A3:g3t3", 91, first: :gold).standing == :to_push(:teal)
}

test "a side that falls below three loses, even by its own push" {
  game = game_of("A1:g1 C1:g1 B3:g1 A5:t1 C5:t1 D5:t1", 164)
  over = turn_of(game, "A1-N").after
  expect over.standing == :won(:teal)
  expect over.pushes().is_empty() and over.turn(push_of("A5-S")) is none
}

test "the last side with three wins, though a later wave takes it below three too" {
  game = game_of("A1:g1 C1:g1 A3:g1 B3:t3 E3:t3 A5:t1", 131)
  turn = turn_of(game, "A1-N")
  expect turn.waves.map(wave => sketch(wave.flung)) == ["B3:t3 E3:t3", "A3:g1"]
  expect turn.after.standing == :won(:gold)
  expect (turn.losses(:gold), turn.losses(:teal)) == (1, 2)
}

test "it's a draw if one wave takes both sides below three" {
  game = game_of("A1:g1 C1:g1 B3:g1 E3:t1 A5:t1 C5:t1", 159)
  expect turn_of(game, "A1-N").after.standing == :drawn
}

// A plain model of the rules, which shares no code with the real ones. A rock's level is 1 if it's
// the top of a stack.
data Rock { id: Int, side: Side, weight: Int, cell: Int, level: Int }
data Model { rocks: List<Rock>, ice: Int, standing: Standing }

fn model_distance(cell: Int) -> Int { Int("01211213433435655653433431211210"[cell] - '0') }

fn model_neighbors(cell: Int) -> List<Int> {
  if cell == 0 { return [1, 2, 3, 4, 5, 6] }
  if cell == 31 { return [25, 26, 27, 28, 29, 30] }
  west = if cell % 6 == 1 { cell + 5 } else { cell - 1 }
  east = if cell % 6 == 0 { cell - 5 } else { cell + 1 }
  [max(cell - 6, 0), west, east, min(cell + 6, 31)]
}

fn Model.height(self, cell: Int) -> Int { @rocks.count(rock => rock.cell == cell) }

fn Model.pushes(self, side: Side) -> List<Push> {
  @rocks
    .filter(rock => rock.side == side and rock.level == @height(rock.cell) - 1)
    .flat_map(rock => model_neighbors(rock.cell).map(to => Push { from: rock.cell, to }))
    .filter(push => @height(push.to) < 2)
    .sorted_by(push => (push.from, push.to))
}

fn Model.play(edit self, side: Side, push: Push) {
  (top, landing) = (@height(push.from) - 1, @height(push.to))
  for edit rock in @rocks {
    if rock.cell == push.from and rock.level == top { (rock.cell, rock.level) = (push.to, landing) }
  }

  @ice -= 1
  @settle()
  waiting = if side == :gold { Side.teal } else { Side.gold }
  if @standing is :to_push(_) and not @pushes(waiting).is_empty() { @standing = :to_push(waiting) }
}

fn Model.settle(edit self) {
  total = @ice + @rocks.sum(rock => rock.weight * model_distance(rock.cell))
  kept = @rocks.filter(rock => {
    grip = @height(rock.cell) - 1
    total >= 25 and model_distance(rock.cell) - grip < total / 25
  })

  if kept.size == @rocks.size { return }
  @rocks = kept
  still_in = Side.all.filter(side => @rocks.count(rock => rock.side == side) >= 3)
  if @standing is :to_push(_) and still_in.size < 2 {
    @standing = if still_in is [winner] { :won(winner) } else { :drawn }
  }

  @settle()
}

fn model_of(game: Game) -> Model {
  var rocks = List<Rock>()
  for patch in game.planet.patches {
    for level, it in patch.pile.boulders() {
      rocks.push(Rock { id: it.id, side: it.side, weight: it.weight, cell: patch.cell, level })
    }
  }

  Model { rocks: rocks.sorted_by(rock => rock.id), ice: game.planet.ice, standing: game.standing }
}

// Plays a random game beside the model, and returns its turns. A turn is hardly ever missed unless
// Gold pins whenever it can.
fn play_beside_model(seed: Int, first: Side, gold_pins: Bool) -> List<Turn> {
  every_push = grid.cells.flat_map(from => grid.cells.map(to => Push { from, to }))
  var rng = random.new(seed), game = opening.deal(seed, first), turns = List<Turn>()
  var model = Model { rocks: model_of(game).rocks, ice: 90, standing: :to_push(first) }
  while game.mover() is some(side) {
    pushes = game.pushes()
    expect pushes == model.pushes(side)
    expect pushes == every_push.filter(it => game.planet.allows(side, it))
    pins = pushes.filter(it => side == :gold and game.planet.pile(it.to).top()?.side == :teal)
    choices = if gold_pins and not pins.is_empty() { pins } else { pushes }
    push = rng.choice(choices) else panic("the side to push is stuck")
    turn = game.turn(push) else panic("an offered push was refused")
    game = turn.after
    turns.push(turn)
    before = model.rocks
    model.play(side, push)
    expect model_of(game) == model
    for rock in before {
      boulder = Boulder { id: rock.id, side: rock.side, weight: rock.weight }
      expect turn.flings(boulder) == model.rocks.all(kept => kept.id != rock.id)
    }
  }

  turns
}

test "random games match a plain model in their pushes, boulders, turns and winner" (
  seed: Int,
  first: Side,
  gold_pins: Bool,
) {
  expect play_beside_model(seed, first, gold_pins).size <= 90
}

test "the model agrees on a missed turn, and on each kind of ending" {
  set_time_limit(120s)
  turns = List.filled_by(200, seed => seed).flat_map(seed => play_beside_model(seed, :gold, true))
  expect turns.any(turn => turn.after.mover() == turn.side)
  for standing in [Standing.won(:gold), :won(:teal), :drawn] {
    expect turns.any(turn => turn.after.standing == standing)
  }

  expect turns.any(it => it.after.standing is :won(side) and it.after.planet.aboard(side) < 3)
}
