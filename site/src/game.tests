import random
import ./grid
import ./head_start { HeadStart }
import ./opening
import ./rule_set { RuleSet }
import ./sketches { cell_named, game_of, push_of, sketch, turn_of }

test "sides take turns, and can't push out of turn" {
  game = game_of("A1:g1 B1:g1 C1:g1 A5:t1 B5:t1 C5:t1", 200)
  expect game.turn(push_of("A5-S")) is none
  expect turn_of(game, "A1-N").after.standing == :to_push(:teal)
}

test "a side whose boulders are all pinned misses its turn" {
  game = game_of("A1:t1g1 B1:t1g1 C1:t1 D1:g1", 200)
  expect turn_of(game, "D1-C1").after.standing == :to_push(:gold)
}

test "a side that starts with all its boulders pinned misses the first turn" {
  expect game_of("N:g3t3 A1:g3t3 A3:g3t3", 91, first: :gold).standing == :to_push(:teal)
}

test "a side that falls below three loses, even by its own push" {
  game = game_of("A1:g1 C1:g1 B3:g1 A5:t1 C5:t1 D5:t1", 164)
  over = turn_of(game, "A1-N").after
  expect over.standing == :won(:teal)
  expect over.pushes().is_empty() and over.turn(push_of("A5-S")) is none
}

test "the last side with three wins, though a later wave takes it below three too" {
  game = game_of("A1:g1 C1:g1 A3:g1 B3:t3 E3:t3 A5:t1", 131)
  turn = turn_of(game, "A1-N")
  expect turn.waves.map(wave => sketch(wave.flung)) == ["B3:t3 E3:t3", "A3:g1"]
  expect turn.after.standing == :won(:gold)
  expect (turn.losses(:gold), turn.losses(:teal)) == (1, 2)
}

test "it's a draw if one wave takes both sides below three" {
  game = game_of("A1:g1 C1:g1 B3:g1 E3:t1 A5:t1 C5:t1", 159)
  expect turn_of(game, "A1-N").after.standing == :drawn
}

fn rough(text: Str, ice: Size) -> Game { game_of(text, ice, rules: :rough) }

fn pile_after(turn: Turn, name: Str) -> Text {
  sketch([turn.after.planet.patches[cell_named(name)]])
}

test "a heavier boulder shoves under Rough, and stacks under Classic" {
  shove = turn_of(opening.deal(1, :gold, :rough), "A2-B2")
  expect ["A2", "B2", "C2"].map(name => pile_after(shove, name)) == ["", "B2:g3", "C2:g2t2"]
  expect shove.after.planet.total() == 184
  stack = turn_of(opening.deal(1, :gold, :classic), "A2-B2")
  expect pile_after(stack, "B2") == "B2:t2g3" and stack.after.planet.total() == 186
}

test "an equal weight stacks, and a shove goes on along a column" {
  game = opening.deal(1, :gold, :rough)
  stack = turn_of(game, "C2-B2")
  expect pile_after(stack, "B2") == "B2:t2g2" and stack.after.planet.total() == 185
  shove = turn_of(game, "A2-A3")
  expect pile_after(shove, "A4") == "A4:t1" and shove.after.planet.total() == 187
}

test "a stack's top is shoved over the pole, by a push that Classic refuses" {
  piles = "N:g1t2 A1:g3 A5:g2 C5:t1 S:t2"
  after = turn_of(rough(piles, 70), "A1-N").after.planet
  expect sketch(after.patches) == "N:g1g3 D1:t2 A5:g2 C5:t1 S:t2"
  expect (after.ice, after.total()) == (68, 73)
  expect game_of(piles, 70).turn(push_of("A1-N")) is none
}

test "with a stack beyond, a push is refused or stacks, as in Classic" {
  expect rough("N:g1t2 A1:g3 D1:t1t1 A5:g2 S:t2", 70).turn(push_of("A1-N")) is none
  stack = turn_of(rough("N:t2 A1:g3 D1:t1t1 A5:g2 S:g1", 70), "A1-N")
  expect pile_after(stack, "N") == "N:t2g3" and stack.shove is none
  expect stack.after.planet.total() == 72
}

test "a boulder that's shoved from a pole's side can fly off, and lose the game" {
  turn = turn_of(rough("N:g3 A1:t2 A5:g2 C5:t1 D5:g1 S:t2", 70), "N-A1")
  expect turn.shove?.landing == cell_named("A2")
  expect turn.waves.map(wave => sketch(wave.flung)) == ["A2:t2"]
  expect turn.after.standing == :won(:gold) and turn.after.planet.total() == 75
}

test "ice boils at 2 once a push starts below 100, and only under Rough" {
  piles = "N:g3 A1:t2 A5:g2 C5:t1 D5:g1 S:t2"
  expect rough(piles, 94).planet.total() == 100
  first = turn_of(rough(piles, 94), "A5-F5").after
  expect (first.planet.ice, first.planet.total()) == (93, 99)
  second = turn_of(first, "C5-S").after
  expect (second.planet.ice, second.planet.total()) == (91, 96)
  expect turn_of(turn_of(game_of(piles, 94), "A5-F5").after, "C5-S").after.planet.ice == 92
}

test "a shoved boulder shoves nothing, though it's the heavier" {
  turn = turn_of(rough("A1:g3 B1:t2 C1:g1 A5:g1 C5:t1 S:t1", 200), "A1-B1")
  expect sketch(turn.after.planet.patches) == "B1:g3 C1:g1t2 A5:g1 C5:t1 S:t1"
}

test "a side whose only pushes are shoves doesn't miss its turn" {
  piles = "N:g1g1 A1:t3 B1:t1g2 F1:t1g2 A2:g2g3 S:g1"
  game = turn_of(rough(piles, 60), "S-A5").after
  expect game.mover() == :teal and game.pushes() == ["A1-N", "A1-B1", "A1-F1"].map(push_of)
  expect game.pushes().all(push => game.turn(push)?.shove is not none)
  expect turn_of(game_of(piles, 60), "S-A5").after.mover() == :gold
}

test "with One boulder, the first push inward flings off both tips" {
  game = opening.deal(1, :gold, each(RuleSet.classic, RuleSet.rough), head_start: :one_boulder)
  turn = turn_of(game, "A2-A1")
  expect turn.waves.map(wave => sketch(wave.flung)) == ["B3:t1 E3:g1"]
  after = turn.after.planet
  expect (after.total(), after.aboard(:gold), after.aboard(:teal)) == (156, 6, 5)
}

test "with One boulder, a push still shoves under Rough, and stacks under Classic" {
  shove = turn_of(opening.deal(1, :gold, :rough, head_start: :one_boulder), "A2-B2")
  expect ["B2", "C2"].map(name => pile_after(shove, name)) == ["B2:g3", "C2:g2t2"]
  expect shove.after.planet.total() == 175 and shove.waves.is_empty()
  stack = turn_of(opening.deal(1, :gold, :classic, head_start: :one_boulder), "A2-B2")
  expect pile_after(stack, "B2") == "B2:t2g3" and stack.after.planet.total() == 177
}

// A plain model of the rules, which shares no code with the real ones. A rock's level is 1 if it's
// the top of a stack.
data Rock { id: Int, side: Side, weight: Int, cell: Int, level: Int }
data Model { rocks: List<Rock>, ice: Int, standing: Standing, is_rough: Bool }

fn model_distance(cell: Int) -> Int { Int("01211213433435655653433431211210"[cell] - '0') }

fn model_neighbors(cell: Int) -> List<Int> {
  if cell == 0 { return [1, 2, 3, 4, 5, 6] }
  if cell == 31 { return [25, 26, 27, 28, 29, 30] }
  west = if cell % 6 == 1 { cell + 5 } else { cell - 1 }
  east = if cell % 6 == 0 { cell - 5 } else { cell + 1 }
  [max(cell - 6, 0), west, east, min(cell + 6, 31)]
}

// A line goes on to the neighbor that faces the one it came from.
fn model_beyond(push: Push) -> Int {
  around = model_neighbors(push.to)
  came = around.find(push.from) else panic("a push is between neighbors")
  around[if around.size == 6 { (came + 3) % 6 } else { 3 - came }]
}

fn Model.give(edit self, head_start: HeadStart) {
  if head_start != :even {
    @rocks.retain(rock => rock.side == :gold or rock.weight != 3)
  }

  if head_start == :two_boulders {
    twos = @rocks.filter(rock => rock.side == :teal and rock.weight == 2)
    nearest = twos.min_by(rock => model_distance(rock.cell))
    @rocks.retain(rock => rock != nearest)
  }

  while @total() < 175 { @ice += 1 }
}

fn Model.height(self, cell: Int) -> Int { @rocks.count(rock => rock.cell == cell) }

fn Model.top(self, cell: Int) -> Rock? {
  @rocks.filter(rock => rock.cell == cell).max_by(rock => rock.level)
}

fn Model.shoved(self, push: Push) -> Rock? {
  (pusher, other) = (try @top(push.from), try @top(push.to))
  gives_way = other.side != pusher.side and other.weight < pusher.weight
  if @is_rough and gives_way and @height(model_beyond(push)) < 2 { other } else { none }
}

fn Model.pushes(self, side: Side) -> List<Push> {
  @rocks
    .filter(rock => rock.side == side and rock.level == @height(rock.cell) - 1)
    .flat_map(rock => model_neighbors(rock.cell).map(to => Push { from: rock.cell, to }))
    .filter(push => @height(push.to) < 2 or @shoved(push) is not none)
    .sorted_by(push => (push.from, push.to))
}

fn Model.play(edit self, side: Side, push: Push) {
  boiled = if @is_rough and @total() < 100 { min(@ice, 2) } else { 1 }
  (top, shoved) = (@height(push.from) - 1, @shoved(push))
  landing = shoved?.level else @height(push.to)
  (beyond, height_beyond) = (model_beyond(push), @height(model_beyond(push)))
  for edit rock in @rocks {
    if rock.id == shoved?.id { (rock.cell, rock.level) = (beyond, height_beyond) }
    if rock.cell == push.from and rock.level == top { (rock.cell, rock.level) = (push.to, landing) }
  }

  @ice -= boiled
  @settle()
  waiting = if side == :gold { Side.teal } else { Side.gold }
  if @standing is :to_push(_) and not @pushes(waiting).is_empty() { @standing = :to_push(waiting) }
}

fn Model.total(self) -> Int {
  @ice + @rocks.sum(rock => rock.weight * model_distance(rock.cell))
}

fn Model.settle(edit self) {
  total = @total()
  kept = @rocks.filter(rock => {
    grip = @height(rock.cell) - 1
    total >= 25 and model_distance(rock.cell) - grip < total / 25
  })

  if kept.size == @rocks.size { return }
  @rocks = kept
  still_in = Side.all.filter(side => @rocks.count(rock => rock.side == side) >= 3)
  if @standing is :to_push(_) and still_in.size < 2 {
    @standing = if still_in is [winner] { :won(winner) } else { :drawn }
  }

  @settle()
}

fn model_of(game: Game) -> Model {
  var rocks = List<Rock>()
  for patch in game.planet.patches {
    for level, it in patch.pile.boulders() {
      rocks.push(Rock { id: it.id, side: it.side, weight: it.weight, cell: patch.cell, level })
    }
  }

  Model {
    rocks: rocks.sorted_by(rock => rock.id),
    ice: game.planet.ice,
    standing: game.standing,
    is_rough: game.planet.rules == :rough,
  }
}

// Plays a random game beside the model, and returns its turns. A turn is hardly ever missed unless
// Gold pins whenever it can.
fn play_beside_model(
  seed: Int,
  first: Side,
  gold_pins: Bool,
  rules: RuleSet,
  head_start: HeadStart = :even,
) -> List<Turn> {
  every_push = grid.cells.flat_map(from => grid.cells.map(to => Push { from, to }))
  var rng = random.new(seed), turns = List<Turn>()
  var game = opening.deal(seed, first, rules, head_start: head_start)
  var model = Model {
    rocks: model_of(opening.deal(seed, first, rules)).rocks,
    ice: 90,
    standing: :to_push(first),
    is_rough: rules == :rough,
  }

  model.give(head_start)
  expect model_of(game) == model
  while game.mover() is some(side) {
    pushes = game.pushes()
    expect pushes == model.pushes(side)
    expect pushes == every_push.filter(it => game.planet.allows(side, it))
    pins = pushes.filter(it => side == :gold and game.planet.pile(it.to).top()?.side == :teal)
    choices = if gold_pins and not pins.is_empty() { pins } else { pushes }
    push = rng.choice(choices) else panic("the side to push is stuck")
    turn = game.turn(push) else panic("an offered push was refused")
    game = turn.after
    turns.push(turn)
    before = model.rocks
    expect turn.shove?.boulder.id == model.shoved(push)?.id
    expect turn.shove is none or turn.shove?.landing == model_beyond(push)
    model.play(side, push)
    expect model_of(game) == model
    for rock in before {
      boulder = Boulder { id: rock.id, side: rock.side, weight: rock.weight }
      expect turn.flings(boulder) == model.rocks.all(kept => kept.id != rock.id)
    }
  }

  turns
}

test "random games match a plain model in their pushes, boulders, turns and winner" (
  seed: Int,
  first: Side,
  gold_pins: Bool,
) {
  for rules in RuleSet.all {
    expect play_beside_model(seed, first, gold_pins, rules).size <= 90
  }
}

test "so do random games with a head start" (
  seed: Int,
  first: Side,
  gold_pins: Bool,
  rules: RuleSet,
) {
  expect play_beside_model(seed, first, gold_pins, rules, head_start: :one_boulder).size <= 90
  expect play_beside_model(seed, first, gold_pins, rules, head_start: :two_boulders).size <= 96
}

test "the model agrees on a missed turn, and on each kind of ending" {
  set_time_limit(120s)
  rules = each(RuleSet.classic, RuleSet.rough)
  turns =
    List.filled_by(200, seed => seed).flat_map(seed => play_beside_model(seed, :gold, true, rules))
  expect turns.any(turn => turn.shove is not none) == (rules == :rough)
  expect turns.any(turn => turn.after.mover() == turn.side)
  for standing in [Standing.won(:gold), :won(:teal), :drawn] {
    expect turns.any(turn => turn.after.standing == standing)
  }

  expect turns.any(it => it.after.standing is :won(side) and it.after.planet.aboard(side) < 3)
}
