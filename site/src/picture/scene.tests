import random

fn run(edit scene: Scene, planet: Planet) {
  for _ in 0..100 { scene.advance(0.1, planet) }
}

// The same boulders with so little ice that some fly off.
fn thawed(planet: Planet) -> Planet {
  Planet.of(planet.patches.map(patch => patch.pile), 80, planet.rules)?.shed()
    else panic("the piles are the same")
}

test "boulders come to rest on their cells, or in the ring, and come back for a new game" (
  seed: Int,
) {
  first = opening.deal(seed, :gold, :classic).planet
  var scene = Scene {}
  for (planet, flung) in [
    (first, 0),
    (thawed(first), 2),
    (opening.deal(7, :gold, :classic).planet, 0),
  ] {
    run(edit scene, planet)
    expect scene.rocks.count(rock => rock.place is :flying(_, _)) == flung
    for rock in scene.rocks {
      if rock.place is :aboard(cell, ground, _) {
        expect planet.pile(cell).top() == rock.boulder and ground.dot(middle(cell)) > 0.999
      } else {
        expect rock.point(scene.globe(800.0, 500.0), 0.0).length() > 1.9
      }
    }
  }
}

test "a faster band turns faster and stretches further" {
  var slow = Scene {}, fast = Scene {}
  run(edit slow, opening.deal(1, :gold, :classic).planet)
  run(edit fast, thawed(opening.deal(1, :gold, :classic).planet))
  expect fast.spun > slow.spun > 0.0 and fast.stretch > slow.stretch
}

test "a calm scene doesn't spin, drift or tremble, but still stretches and sheds" {
  first = opening.deal(1, :gold, :classic).planet
  var scene = Scene { is_calm: true }
  run(edit scene, first)
  before = scene.sprites(scene.globe(800.0, 500.0), first).map(sprite => sprite.tumble)
  run(edit scene, first)
  expect scene.sprites(scene.globe(800.0, 500.0), first).map(sprite => sprite.tumble) == before
  run(edit scene, thawed(first))
  expect scene.globe(800.0, 500.0).turn == 0.0 and scene.ring_angle() == 0.0
  expect scene.stretch > 0.0 and scene.rocks.count(rock => rock.place is :flying(_, _)) == 2
}

// Where the ground and each boulder are drawn, with each one's size, tumble and trail.
fn measures(scene: Scene, planet: Planet) -> List<F64> {
  globe = scene.globe(800.0, 500.0)
  sprites = scene.sprites(globe, planet).sorted_by(sprite => sprite.boulder.id)
  [globe.turn, globe.tilt, globe.stretch, scene.ring_angle()]
    + sprites.flat_map(it => [it.at.x, it.at.y, it.radius, it.tumble, F64(it.trail.size)])
}

test "whatever happens in a game, a calm scene has come to rest by the next frame" (
  seed: Int,
  gazes: List<Gaze>,
) {
  var rng = random.new(seed), game = opening.deal(seed, :gold, :classic)
  var scene = Scene { is_calm: true }
  while rng.choice(game.pushes()) is some(push) and game.turn(push) is some(turn) {
    for planet in [turn.pushed] + turn.waves.map(wave => wave.after) {
      gaze = rng.choice(gazes) else :watching
      scene.advance(0.016, planet, gaze: gaze)
      first = measures(scene, planet)
      scene.advance(0.25, planet, gaze: gaze)
      for number, later in measures(scene, planet) { expect (later - first[number]).abs() < 1e-9 }
      for rock in scene.rocks {
        if rock.place is :aboard(cell, ground, _) {
          expect planet.pile(cell).boulders().has(rock.boulder) and ground.dot(middle(cell)) > 0.999
        }
      }
    }

    game = turn.after
  }
}
