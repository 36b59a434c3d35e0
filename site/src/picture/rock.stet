// How a boulder moves in the picture: it rolls between cells, and spirals out to the ring.
import ../grid { Cell }
import ../pile { Boulder }
import ../planet { Patch }
import ./globe { Globe, in_sight, middle }
import ./vector { Vector, direction }

pub const ring_radius = 1.92

// Long enough for any motion to have ended.
pub const settling_seconds = 60.0

// `launch` is the ground that it left, turned so as to keep still with the ring.
pub type Place =
  | aboard(cell: Cell, ground: Vector, lift: F64)
  | flying(launch: Vector, seconds: F64)

pub data Rock { boulder: Boulder, place: Place }

// A boulder that has long been in the ring.
pub fn Rock.in_ring(boulder: Boulder) -> Rock {
  Rock { boulder, place: :flying(direction(0.0, 2.4 * F64(boulder.id)), settling_seconds) }
}

// A boulder as it would rest on a patch. If that's round the back, it hangs over the horizon there.
pub fn Rock.foreseen(boulder: Boulder, home: Patch, globe: Globe) -> Rock {
  (ground, front) = (middle(home.cell), globe.front())
  lift = max(resting_lift(boulder, home), 0.15 - 0.4 * ground.dot(front))
  Rock { boulder, place: :aboard(home.cell, in_sight(ground, front), lift) }
}

// The share of a gap to close in this much time, which gives the same motion at any frame rate.
pub fn easing(seconds: F64, rate: F64) -> F64 { 1.0 - (-rate * seconds).exp() }

fn full_radius(boulder: Boulder) -> F64 { 0.07 + 0.03 * F64(boulder.weight) }

pub fn Rock.radius(self) -> F64 {
  shrinking = if @place is :flying(_, seconds) { 0.6 * easing(seconds, 0.8) } else { 0.0 }
  full_radius(@boulder) * (1.0 - shrinking)
}

// One that's coming back from the ring, or from the far side of the planet, drops from above.
pub fn Rock.roll_toward(edit self, home: Patch, seconds: F64) {
  goal = middle(home.cell)
  (ground, lift) = match @place {
    :aboard(_, near, height) if near.dot(goal) > 0.0 => (near, height)
    else => (goal, 0.8)
  }

  share = easing(seconds, 7.0)
  gap = goal.minus(ground)
  hop = 0.5 * gap.length()
  rise = resting_lift(@boulder, home) + hop - lift
  @place = :aboard(home.cell, ground.plus(gap.times(share)).unit(), lift + rise * share)
}

fn resting_lift(boulder: Boulder, home: Patch) -> F64 {
  below = match home.pile {
    :stack(under, over) if over == boulder => 1.5 * full_radius(under)
    else => 0.0
  }

  below + 0.6 * full_radius(boulder)
}

pub fn Rock.fly(edit self, seconds: F64, ring_angle: F64) {
  @place = match @place {
    :aboard(_, ground, _) => :flying(ground.turned(-ring_angle), 0.0)
    :flying(launch, so_far) => :flying(launch, so_far + seconds)
  }
}

// Where it is, or where its flight had it `ago` seconds earlier.
pub fn Rock.point(self, globe: Globe, ring_angle: F64, ago: F64 = 0.0) -> Vector {
  match @place {
    :aboard(_, ground, lift) => globe.above(ground, lift)
    :flying(launch, seconds) => {
      start = globe.above(launch, 0.6 * full_radius(@boulder))
      spiral(start, max(seconds - ago, 0.0)).turned(ring_angle)
    }
  }
}

fn spiral(start: Vector, seconds: F64) -> Vector {
  first_radius = start.x.hypot(start.z)
  radius = first_radius + (ring_radius - first_radius) * easing(seconds, 3.5)
  angle = start.longitude() + 3.6 * easing(seconds, 0.7)
  height = start.y * (1.0 - easing(seconds, 0.9))
  Vector { x: radius, y: height }.turned(angle)
}
