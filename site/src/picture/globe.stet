// Where the planet's ground falls on the canvas. A place on the ground is a direction from the
// center of a ball, which is then stretched into the egg, turned and tilted.
import math { pi, tau }
import ../grid { Cell }
import ./vector { Vector, direction }

const degree = pi / 180.0
const column_width = tau / 6.0

// The latitude of each row's northern edge, and then of the south pole.
const row_edges: List<F64> =
  [90.0, 74.0, 47.0, 16.0, -16.0, -47.0, -74.0, -90.0].map(it => it * degree)

// Each cell's border, in steps that are short enough to look curved.
pub const borders: List<List<Vector>> = grid.cells.map(border)

// A point on the canvas. `depth` grows toward the viewer.
pub data Spot { x: F64, y: F64, depth: F64 = 0.0 }

// `stretch` runs from 0 in the slowest band to 1 in the fastest.
pub data Globe { width: F64, height: F64, turn: F64, tilt: F64, stretch: F64 }

pub fn middle(cell: Cell) -> Vector {
  if cell == grid.north_pole { return Vector { y: 1.0 } }
  if cell == grid.south_pole { return Vector { y: -1.0 } }
  within(cell, 0.5, 0.5)
}

// A place in a cell, as fractions of the way across it and down it.
fn within(cell: Cell, across: F64, down: F64) -> Vector {
  (north, south) = (row_edges[grid.row(cell)], row_edges[grid.row(cell) + 1])
  direction(north + (south - north) * down, (F64(grid.column(cell)) - 1.5 + across) * column_width)
}

fn border(cell: Cell) -> List<Vector> {
  if grid.is_pole(cell) { return circle(middle(cell), row_edges[0] - row_edges[1], 36) }
  steps = List.filled_by(10, step => F64(step) / 10.0)
  steps.map(step => within(cell, step, 0.0))
    + steps.map(step => within(cell, 1.0, step))
    + steps.map(step => within(cell, 1.0 - step, 1.0))
    + steps.map(step => within(cell, 0.0, 1.0 - step))
}

pub fn circle(center: Vector, reach: F64, corners: Size) -> List<Vector> {
  List.filled_by(corners, corner => center.stepped(tau * F64(corner) / F64(corners), reach))
}

fn cell_of(ground: Vector) -> Cell {
  row = row_edges[1..].count(edge => edge > ground.latitude())
  grid.cell_at(row, (ground.longitude() / column_width + 1.5).floor().to_int_clamped(-6, 6))
}

// Pixels for each unit of space. This leaves room for the ring, and for the tips when the planet is
// seen from above.
pub fn Globe.scale(self) -> F64 {
  tip_height = @radii().x * @tilt.sin().abs()
  min(@width / 4.1, @height / max(2.75, 2.0 * tip_height + 0.8))
}

pub fn Globe.radii(self) -> Vector {
  Vector { x: 1.2 + 0.55 * @stretch, y: 1.0 - 0.34 * @stretch, z: 1.02 - 0.08 * @stretch }
}

// The point that's `lift` above a place on the ground.
pub fn Globe.above(self, ground: Vector, lift: F64) -> Vector {
  radii = @radii()
  Vector { x: ground.x * radii.x, y: ground.y * radii.y, z: ground.z * radii.z }.plus(
    ground.times(lift)
  )
}

pub fn Globe.project(self, point: Vector) -> Spot {
  seen = point.turned(@turn).tilted(@tilt).times(@scale())
  Spot { x: @width / 2.0 + seen.x, y: @height / 2.0 - seen.y, depth: seen.z }
}

pub fn Globe.spot(self, ground: Vector) -> Spot { @project(@above(ground, 0.0)) }

// Takes a point from the viewer's space back to the unstretched ball's.
fn Globe.to_ball(self, seen: Vector) -> Vector {
  (point, radii) = (seen.tilted(-@tilt).turned(-@turn), @radii())
  Vector { x: point.x / radii.x, y: point.y / radii.y, z: point.z / radii.z }
}

// The place in the middle of the half that can be seen.
pub fn Globe.front(self) -> Vector { @to_ball(Vector { z: 1.0 }).unit() }

// Whether a point in space is on the viewer's side of the horizon.
pub fn Globe.is_near(self, point: Vector) -> Bool {
  @to_ball(point.turned(@turn).tilted(@tilt)).dot(@front()) > 0.0
}

pub fn Globe.outline(self) -> List<Spot> {
  circle(@front(), pi / 2.0, 96).map(ground => @spot(ground))
}

// The part of a small shape on the ground that can be seen. Corners that are round the back are
// pulled up to the horizon.
pub fn Globe.visible_part(self, shape: [Vector]) -> List<Spot> {
  front = @front()
  if shape.all(corner => corner.dot(front) <= 0.0) { return [] }
  shape.map(corner => @spot(in_sight(corner, front)))
}

// The place itself if it can be seen, or else the nearest one on the horizon.
pub fn in_sight(ground: Vector, front: Vector) -> Vector {
  ground.minus(front.times(min(ground.dot(front), 0.0))).unit()
}

pub fn Globe.cell_under(self, x: F64, y: F64) -> Cell? {
  start = @to_ball(Vector { x: x - @width / 2.0, y: @height / 2.0 - y }.times(1.0 / @scale()))
  front = @front()

  // This is where the line of sight passes closest to the ball's center.
  closest = start.minus(front.times(start.dot(front)))
  inside = 1.0 - closest.dot(closest)
  if inside >= 0.0 { cell_of(closest.plus(front.times(inside.sqrt()))) } else { none }
}
