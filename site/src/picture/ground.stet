// Paints the planet itself: rock, craters, ice, the grid and the sunlight.
import browser
import math { tau }
import random
import ../grid { Cell }
import ../planet { Footing, Planet, footing }
import ./globe { Globe, borders, circle, middle }
import ./drawing { Pen, fill, label, outline, stroke }
import ./vector { Vector, direction }

const craters = dig_craters(70)

// A crater's floor is set off from its rim, which leaves a crescent of shadow.
data Crater { rim: List<Vector>, floor: List<Vector> }

fn dig_craters(count: Size) -> List<Crater> {
  var rng = random.new(5)
  List.filled_by(count, _ => {
    center = direction((2.0 * rng.float() - 1.0).asin(), tau * rng.float())
    reach = 0.025 + 0.13 * rng.float() * rng.float()
    floor = circle(center.stepped(tau / 2.0, 0.18 * reach), 0.82 * reach, 18)
    Crater { rim: circle(center, reach, 18), floor }
  })
}

table tint(ground: Footing) -> Str {
  :firm        => "transparent"
  :stacks_only => "rgb(240 90 130 / 0.36)"
  :lost        => "rgb(190 20 55 / 0.66)"
}

pub fn paint(pen: Pen, globe: Globe, planet: Planet) {
  paint_rock(pen, globe)
  for pole in [grid.north_pole, grid.south_pole] { paint_ice(pen, globe, pole, planet.ice) }
  band = planet.band()
  for cell in grid.cells {
    corners = globe.visible_part(borders[cell])
    fill(pen, corners, tint(footing(cell, band)))
    stroke(pen, corners, "rgb(255 250 255 / 0.3)", 1.2)
  }

  paint_light(pen, globe)
  for patch in planet.patches {
    if patch.pile == :empty { paint_name(pen, globe, patch.cell) }
  }
}

fn paint_rock(pen: Pen, globe: Globe) {
  edge = globe.outline()
  for width in [34.0, 24.0, 15.0, 8.0, 3.0] { stroke(pen, edge, "rgb(160 150 255 / 0.045)", width) }
  fill(pen, edge, "#857e9f")
  for crater in craters {
    fill(pen, globe.visible_part(crater.rim), "#6a6386")
    fill(pen, globe.visible_part(crater.floor), "#7d7698")
  }
}

// A ragged cap, which shrinks as the ice boils off.
fn paint_ice(pen: Pen, globe: Globe, pole: Cell, ice: Int) {
  for layer in [1.0, 0.72] {
    edge = List.filled_by(72, corner => {
      bearing = tau * F64(corner) / 72.0
      ripple = 1.0 + 0.08 * (5.0 * bearing + 9.0 * layer).sin() + 0.04 * (13.0 * bearing).sin()
      middle(pole).stepped(bearing, F64(ice) / 140.0 * layer * ripple)
    })

    fill(pen, globe.visible_part(edge), "rgb(232 244 255 / 0.42)")
  }
}

fn paint_light(pen: Pen, globe: Globe) {
  scale = globe.scale()
  (x, y) = (globe.width / 2.0 - 0.45 * scale, globe.height / 2.0 - 0.5 * scale)
  light = pen.create_radial_gradient(x, y, 0, x, y, scale * (0.8 + globe.radii().x))
  light.add_color_stop(0, "rgb(255 244 225 / 0.3)")
  light.add_color_stop(0.4, "rgb(60 45 90 / 0.08)")
  light.add_color_stop(0.72, "rgb(14 10 44 / 0.55)")
  light.add_color_stop(1, "rgb(8 6 30 / 0.8)")
  outline(pen, globe.outline())
  pen.fill_style = light
  pen.fill()
}

// A name fades as it nears the horizon.
fn paint_name(pen: Pen, globe: Globe, cell: Cell) {
  opacity = min(1.5 * (middle(cell).dot(globe.front()) - 0.25), 0.7)
  if opacity <= 0.0 or grid.is_pole(cell) { return }
  size = max(globe.scale() * 0.075, 10.0)
  label(pen, globe.spot(middle(cell)), grid.name(cell), size, "rgb(255 255 255 / {opacity})")
}
