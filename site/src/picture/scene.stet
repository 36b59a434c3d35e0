// The picture's motion. A scene is never told what happened. It just eases toward whichever planet
// it's shown, so it can't fall out of step with the game.
import math { pi, tau }
import ../grid { Cell }
import ../head_start { HeadStart }
import ../opening
import ../pile { Boulder, Side }
import ../planet { Planet, Shove }
import ../spin { Band }
import ./globe { Globe, Spot, middle }
import ./rock { Rock, easing, settling_seconds }

const resting_tilt = 0.34
const steepest_tilt = 1.2

// The viewer watches the planet spin, or rides round with it so that it keeps still to be clicked.
pub type Gaze = watching | riding | facing(Cell)

// `spun` is how far the planet has turned, and `orbit` is how far the viewer has gone round it.
// A calm scene shows no motion, and cuts straight to each new picture.
pub data Scene {
  is_calm: Bool = false,
  is_game_over: Bool = false,
  seconds: F64 = 0.0,
  spun: F64 = 0.0,
  orbit: F64 = 0.0,
  tilt: F64 = resting_tilt,
  stretch: F64 = 0.0,
  rocks: List<Rock> = rocks_for(:even, []),
}

// A boulder that's already in the picture stays where it is, and any other comes from the ring.
fn rocks_for(head_start: HeadStart, present: [Rock]) -> List<Rock> {
  Side.all
    .flat_map(side => opening.boulders_of(side, head_start))
    .map(boulder => present.first_where(rock => rock.boulder == boulder) else Rock.in_ring(boulder))
}

// The planet can't tell a boulder that was never dealt from one that has flown off to the ring.
pub fn Scene.set_head_start(edit self, head_start: HeadStart) {
  @rocks = rocks_for(head_start, @rocks)
}

// A boulder as it appears on the canvas. One that's near is painted over the planet.
pub data Sprite {
  boulder: Boulder,
  at: Spot,
  radius: F64,
  is_near: Bool,
  cell: Cell? = none,
  tumble: F64 = 0.0,
  trail: List<Spot> = [],
}

pub fn Sprite.is_behind(self, globe: Globe) -> Bool {
  not @is_near and globe.cell_under(@at.x, @at.y) is not none
}

pub fn Scene.globe(self, width: F64, height: F64) -> Globe {
  Globe { width, height, turn: @spun - @orbit, tilt: @tilt, stretch: @stretch }
}

// The ring drifts at its own pace, so this is its angle as seen from the ground.
pub fn Scene.ring_angle(self) -> F64 { 0.12 * @seconds - @spun }

pub fn Scene.advance(edit self, seconds: F64, planet: Planet, gaze: Gaze = :watching) {
  if @is_calm {
    // A boulder leaves the ground in one step, and comes to rest in the next.
    for _ in 0..2 { @ease(settling_seconds, planet, gaze) }
  } else {
    @ease(seconds, planet, gaze)
  }
}

fn Scene.ease(edit self, seconds: F64, planet: Planet, gaze: Gaze) {
  idle_seconds = if @is_calm { 0.0 } else { seconds }
  @seconds += idle_seconds
  @stretch += (F64(Int(planet.band())) / F64(Band.all.size - 1) - @stretch) * easing(seconds, 4.0)
  spin = (0.3 + 2.4 * @stretch) * idle_seconds
  @spun += spin
  if gaze != :watching { @orbit += spin }
  @aim(gaze, seconds)

  // Boulders wait while the planet swings round, or a shove could be over before it came into view.
  is_swinging = gaze is :facing(cell) and @angle_to(cell).abs() > 0.5
  ring_angle = @ring_angle()
  for edit rock in @rocks {
    match planet.patches.first_where(patch => patch.pile.boulders().has(rock.boulder)) {
      some(home) => rock.roll_toward(home, if is_swinging { 0.0 } else { seconds })
      none => rock.fly(seconds, ring_angle)
    }
  }
}

fn Scene.aim(edit self, gaze: Gaze, seconds: F64) {
  match gaze {
    :watching => @tilt += (resting_tilt - @tilt) * easing(seconds, 2.5)
    :riding => return
    :facing(cell) => {
      share = easing(seconds, 8.0)
      @orbit += @angle_to(cell) * share
      goal = (middle(cell).latitude() + 0.1).clamp(-steepest_tilt, steepest_tilt)
      @tilt += (goal - @tilt) * share
    }
  }
}

// How far the viewer has to go to face a cell, by the shorter way round.
fn Scene.angle_to(self, cell: Cell) -> F64 {
  gap = @spun - @orbit + middle(cell).longitude() + pi / 2.0
  gap - tau * (gap / tau).round()
}

pub fn Scene.drag(edit self, right: F64, down: F64) {
  @orbit -= right
  @tilt = (@tilt + down).clamp(-steepest_tilt, steepest_tilt)
}

// A boulder counts as part of its cell, even where it sticks out over another.
pub fn Scene.cell_under(self, globe: Globe, planet: Planet, x: F64, y: F64) -> Cell? {
  ground = globe.cell_under(x, y)
  sprites = @sprites(globe, planet)
  hit = sprites.find_last_where(sprite => {
    is_showing = sprite.cell is not none and (sprite.is_near or ground is none)
    is_showing and (sprite.at.x - x).hypot(sprite.at.y - y) <= sprite.radius
  })

  if hit is some(index) { sprites[index].cell } else { ground }
}

// The boulders, from the furthest to the nearest.
pub fn Scene.sprites(self, globe: Globe, planet: Planet) -> List<Sprite> {
  @rocks.map(rock => @sprite(rock, globe, planet)).sorted_by(sprite => sprite.at.depth)
}

// A shoved boulder where it will land, given the planet just after the shove.
pub fn ghost(globe: Globe, shove: Shove, pushed: Planet) -> Sprite {
  rock = Rock.foreseen(shove.boulder, pushed.patches[shove.landing], globe)
  radius = rock.radius() * globe.scale()
  var at = globe.project(rock.point(globe, 0.0))

  // One that hangs over the horizon would otherwise be cut off by a low canvas.
  at.y = min(max(at.y, 1.1 * radius), globe.height - 1.1 * radius)
  Sprite { boulder: shove.boulder, at, radius, is_near: true }
}

fn Scene.sprite(self, rock: Rock, globe: Globe, planet: Planet) -> Sprite {
  point = rock.point(globe, @ring_angle())
  var sprite = Sprite {
    boulder: rock.boulder,
    at: globe.project(point),
    radius: rock.radius() * globe.scale(),
    is_near: globe.is_near(point),
  }

  match rock.place {
    :aboard(cell, _, _) => {
      sprite.cell = cell
      if not @is_game_over and planet.is_at_risk(cell) {
        sprite.tumble = 0.09 * (19.0 * @seconds + F64(cell)).sin()
      }

      // Seen from straight above, the top of a stack would hide the boulder that it pins.
      if planet.pile(cell) is :stack(_, over) {
        shift = 1.6 * sprite.radius * max(middle(cell).dot(globe.front()) - 0.6, 0.0)
        sprite.at.y += if (over == rock.boulder) == (point.y > -0.2) { -shift } else { shift }
      }
    }
    :flying(_, seconds) => {
      sprite.tumble = 9.0 * easing(seconds, 0.7)
      length = (12.0 * (3.0 - seconds)).to_int_clamped(0, 24)
      sprite.trail = List.filled_by(length, step => {
        globe.project(rock.point(globe, @ring_angle(), ago: 0.012 * F64(step)))
      })
    }
  }

  sprite
}
