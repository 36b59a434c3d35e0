// The picture's motion. A scene is never told what happened. It just eases toward whichever planet
// it's shown, so it can't fall out of step with the game.
import ../grid { Cell }
import ../opening
import ../pile { Boulder, Side }
import ../planet { Planet }
import ../spin { Band }
import ./globe { Globe, Spot, middle }
import ./rock { Rock, easing }

const resting_tilt = 0.34

// `spun` is how far the planet has turned, and `orbit` is how far the viewer has gone round it.
pub data Scene {
  seconds: F64 = 0.0,
  spun: F64 = 0.0,
  orbit: F64 = 0.0,
  tilt: F64 = resting_tilt,
  stretch: F64 = 0.0,
  rocks: List<Rock> = Side.all.flat_map(opening.boulders_of).map(boulder => Rock.in_ring(boulder)),
}

// A boulder as it appears on the canvas. One that's near is painted over the planet.
pub data Sprite {
  boulder: Boulder,
  at: Spot,
  radius: F64,
  is_near: Bool,
  cell: Cell? = none,
  tumble: F64 = 0.0,
  trail: List<Spot> = [],
}

pub fn Scene.globe(self, width: F64, height: F64) -> Globe {
  Globe { width, height, turn: @spun - @orbit, tilt: @tilt, stretch: @stretch }
}

// The ring drifts at its own pace, so this is its angle as seen from the ground.
pub fn Scene.ring_angle(self) -> F64 { 0.12 * @seconds - @spun }

pub fn Scene.advance(edit self, seconds: F64, planet: Planet) {
  @seconds += seconds
  @stretch += (F64(Int(planet.band())) / F64(Band.all.size - 1) - @stretch) * easing(seconds, 4.0)
  @spun += (0.3 + 2.4 * @stretch) * seconds
  ring_angle = @ring_angle()
  for edit rock in @rocks {
    match planet.patches.first_where(patch => patch.pile.boulders().has(rock.boulder)) {
      some(home) => rock.roll_toward(home, seconds)
      none => rock.fly(seconds, ring_angle)
    }
  }
}

// The boulders, from the furthest to the nearest.
pub fn Scene.sprites(self, globe: Globe, planet: Planet) -> List<Sprite> {
  @rocks.map(rock => @sprite(rock, globe, planet)).sorted_by(sprite => sprite.at.depth)
}

fn Scene.sprite(self, rock: Rock, globe: Globe, planet: Planet) -> Sprite {
  point = rock.point(globe, @ring_angle())
  var sprite = Sprite {
    boulder: rock.boulder,
    at: globe.project(point),
    radius: rock.radius() * globe.scale(),
    is_near: globe.is_near(point),
  }

  match rock.place {
    :aboard(cell, _, _) => {
      sprite.cell = cell
      if planet.is_at_risk(cell) { sprite.tumble = 0.09 * (19.0 * @seconds + F64(cell)).sin() }

      // Seen from straight above, the top of a stack would hide the boulder that it pins.
      if planet.pile(cell) is :stack(_, over) {
        shift = 0.6 * sprite.radius * max(middle(cell).dot(globe.front()), 0.0)
        sprite.at.y += if (over == rock.boulder) == (point.y > -0.2) { -shift } else { shift }
      }
    }
    :flying(_, seconds) => {
      sprite.tumble = 9.0 * easing(seconds, 0.7)
      length = (12.0 * (3.0 - seconds)).to_int_clamped(0, 24)
      sprite.trail = List.filled_by(length, step => {
        globe.project(rock.point(globe, @ring_angle(), ago: 0.012 * F64(step)))
      })
    }
  }

  sprite
}
