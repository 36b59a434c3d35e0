// Paints the stars, and the ring of dust that flung boulders join.
import browser
import math { tau }
import random
import ./globe { Globe, Spot }
import ./drawing { Pen, dot }
import ./rock { ring_radius }
import ./vector { direction }

const stars = scatter(1, 150)
const dust = scatter(2, 420)

// Three numbers from 0 to 1.
data Speck { along: F64, across: F64, size: F64 }

fn scatter(seed: Int, count: Size) -> List<Speck> {
  var rng = random.new(seed)
  List.filled_by(count, _ => Speck { along: rng.float(), across: rng.float(), size: rng.float() })
}

// The stars slide past when the viewer goes round the planet, by `orbit` radians so far.
pub fn paint_stars(pen: Pen, globe: Globe, orbit: F64) {
  for star in stars {
    along = star.along + orbit * (0.02 + 0.04 * star.size)
    at = Spot { x: (along - along.floor()) * globe.width, y: star.across * globe.height }
    dot(pen, at, 0.4 + star.size * star.size, "rgb(215 222 255 / {0.25 + 0.6 * star.size})")
  }
}

// The ring is painted in two halves, with the planet between them.
pub fn paint_ring(pen: Pen, globe: Globe, angle: F64, is_near: Bool) {
  pen.fill_style = "rgb(200 190 235 / 0.45)"
  for speck in dust {
    radius = ring_radius + 0.2 * (speck.across - 0.5)
    at = globe.project(direction(0.0, speck.along * tau + angle).times(radius))
    size = 0.7 + 1.3 * speck.size
    if (at.depth > 0.0) == is_near { pen.fill_rect(at.x, at.y, size, size) }
  }
}
