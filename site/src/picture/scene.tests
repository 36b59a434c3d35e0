import random
import ../rule_set { RuleSet }
import ../sketches { cell_named, planet_of, short_name, turn_of }

fn run(edit scene: Scene, planet: Planet) {
  for _ in 0..100 { scene.advance(0.1, planet) }
}

// The same boulders with so little ice that some fly off.
fn thawed(planet: Planet) -> Planet {
  Planet.of(planet.patches.map(patch => patch.pile), 80, planet.rules)?.shed()
    else panic("the piles are the same")
}

test "boulders come to rest on their cells, or in the ring, and come back for a new game" (
  seed: Int,
) {
  first = opening.deal(seed, :gold, :classic).planet
  var scene = Scene {}
  for (planet, flung) in [
    (first, 0),
    (thawed(first), 2),
    (opening.deal(7, :gold, :classic).planet, 0),
  ] {
    run(edit scene, planet)
    expect scene.rocks.count(rock => rock.place is :flying(_, _)) == flung
    for rock in scene.rocks {
      if rock.place is :aboard(cell, ground, _) {
        expect planet.pile(cell).top() == rock.boulder and ground.dot(middle(cell)) > 0.999
      } else {
        expect rock.point(scene.globe(800.0, 500.0), 0.0).length() > 1.9
      }
    }
  }
}

test "a boulder that was never dealt isn't in the picture, whatever game came before" (
  seed: Int,
  head_starts: List<HeadStart>,
) {
  var scene = Scene { is_calm: true }
  for head_start in head_starts {
    planet = opening.deal(seed, :gold, :classic, head_start: head_start).planet
    scene.set_head_start(head_start)
    scene.advance(0.1, planet)
    sprites = scene.sprites(scene.globe(800.0, 500.0), planet)
    expect sprites.size == 14 - Int(head_start) and sprites.all(sprite => sprite.cell is not none)

    // The page sets it for each frame, which mustn't disturb a boulder.
    before = scene.rocks
    scene.set_head_start(head_start)
    expect scene.rocks == before
  }
}

test "a faster band turns faster and stretches further" {
  var slow = Scene {}, fast = Scene {}
  run(edit slow, opening.deal(1, :gold, :classic).planet)
  run(edit fast, thawed(opening.deal(1, :gold, :classic).planet))
  expect fast.spun > slow.spun > 0.0 and fast.stretch > slow.stretch
}

test "a calm scene doesn't spin, drift or tremble, but still stretches and sheds" {
  first = opening.deal(1, :gold, :classic).planet
  var scene = Scene { is_calm: true }
  run(edit scene, first)
  before = scene.sprites(scene.globe(800.0, 500.0), first).map(sprite => sprite.tumble)
  run(edit scene, first)
  expect scene.sprites(scene.globe(800.0, 500.0), first).map(sprite => sprite.tumble) == before
  run(edit scene, thawed(first))
  expect scene.globe(800.0, 500.0).turn == 0.0 and scene.ring_angle() == 0.0
  expect scene.stretch > 0.0 and scene.rocks.count(rock => rock.place is :flying(_, _)) == 2
}

// Where the ground and each boulder are drawn, with each one's size, tumble and trail.
fn measures(scene: Scene, planet: Planet) -> List<F64> {
  globe = scene.globe(800.0, 500.0)
  sprites = scene.sprites(globe, planet).sorted_by(sprite => sprite.boulder.id)
  [globe.turn, globe.tilt, globe.stretch, scene.ring_angle()]
    + sprites.flat_map(it => [it.at.x, it.at.y, it.radius, it.tumble, F64(it.trail.size)])
}

test "whatever happens in a game, a calm scene has come to rest by the next frame" (
  seed: Int,
  gazes: List<Gaze>,
  rules: RuleSet,
) {
  var rng = random.new(seed), game = opening.deal(seed, :gold, rules)
  var scene = Scene { is_calm: true }
  while rng.choice(game.pushes()) is some(push) and game.turn(push) is some(turn) {
    for planet in [turn.pushed] + turn.waves.map(wave => wave.after) {
      gaze = rng.choice(gazes) else :watching
      scene.advance(0.016, planet, gaze: gaze)
      first = measures(scene, planet)
      scene.advance(0.25, planet, gaze: gaze)
      for number, later in measures(scene, planet) { expect (later - first[number]).abs() < 1e-9 }
      for rock in scene.rocks {
        if rock.place is :aboard(cell, ground, _) {
          expect planet.pile(cell).boulders().has(rock.boulder) and ground.dot(middle(cell)) > 0.999
        }
      }
    }

    game = turn.after
  }
}

// Every step between neighbors, in a scene that has come to face the first of them.
fn for_each_step(check: fn(Cell, Cell, Scene)) {
  planet = opening.deal(1, :gold, :rough).planet
  for from in grid.cells {
    var scene = Scene { is_calm: true }
    scene.advance(0.1, planet, gaze: :facing(from))
    for to in grid.neighbors[from] {
      for stretch in [0.0, 0.35, 0.7] { check(from, to, Scene { ..scene, stretch }) }
    }
  }
}

test "a shove's ghost is on the canvas and clear of the shoved boulder, even round the back" {
  (width, height) = each((782.0, 548.0), (368.0, 170.0))
  boulder = Boulder { id: 0, side: :teal, weight: 2 }
  for_each_step((from, to, scene) => {
    globe = scene.globe(width, height)
    shove = Shove { boulder, landing: grid.beyond(from, to) }
    it = ghost(globe, shove, planet_of("{short_name(shove.landing)}:g3t2"))
    expect it.radius < it.at.x < width - it.radius and it.radius < it.at.y < height - it.radius
    start = globe.spot(middle(to))
    expect (it.at.x - start.x).hypot(it.at.y - start.y) > 2.0 * it.radius
  })
}

test "from above any cell, all its neighbors can be seen, and so can the whole of a shove" {
  for_each_step((_, to, scene) => {
    expect middle(to).dot(scene.globe(800.0, 500.0).front()) > 0.0
  })
}

test "both boulders of a shove that's round the back roll only once they're in view" {
  game = opening.deal(1, :gold, :rough)
  turn = turn_of(game, "A2-B2")
  var scene = Scene { is_calm: true }
  scene.advance(0.1, game.planet, gaze: :facing(cell_named("E2")))
  scene.is_calm = false
  var frames_rolling = 0
  for _ in 0..60 {
    scene.advance(1.0 / 60.0, turn.pushed, gaze: :facing(turn.push.to))
    front = scene.globe(800.0, 500.0).front()
    rolling = scene.rocks.count(rock => {
      rock.place is :aboard(cell, ground, _)
        and 0.7 < ground.dot(middle(cell)) < 0.99
        and ground.dot(front) > 0.3
    })

    frames_rolling += Int(rolling == 2)
  }

  expect frames_rolling >= 10
  expect scene.rocks.all(
    rock => rock.place is :aboard(cell, ground, _) and ground.dot(middle(cell)) > 0.999
  )
}
