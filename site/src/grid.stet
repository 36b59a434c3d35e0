// The coarse grid that wraps the planet: a cell on each pole, and five rings of six between them.
// Cells are numbered as a map is read, from the north pole to the south.

pub const columns = 6
pub const cell_count = 32
pub const north_pole: Cell = 0
pub const south_pole: Cell = 31

// The north pole is row 0.
pub const equator_row = 3
pub const last_row = 6

pub const column_names: List<Text> = ["A", "B", "C", "D", "E", "F"]
pub const cells: List<Cell> = List.filled_by(cell_count, number => Cell(number))

// The search asks for these many thousands of times in a turn, so they're worked out in advance.
pub const neighbors: List<List<Cell>> = cells.map(a => cells.filter(b => are_adjacent(a, b)))

pub type Cell = Int where 0 <= it < cell_count
pub type Distance = Int where 0 <= it <= 6

pub fn row(cell: Cell) -> Int { (cell + columns - 1) / columns }

// A pole spans every column, and counts as being in the first.
pub fn column(cell: Cell) -> Int {
  if is_pole(cell) { 0 } else { (cell - 1) % columns }
}

pub fn is_pole(cell: Cell) -> Bool { cell == north_pole or cell == south_pole }

// Columns wrap round the planet, and rows stop at the poles.
pub fn cell_at(row_number: Int, column_number: Int) -> Cell {
  if row_number <= 0 { return north_pole }
  if row_number >= last_row { return south_pole }
  1 + (row_number - 1) * columns + column_number.floor_mod(columns)
}

// Columns B and E run out to the egg's two tips.
pub fn is_tip_column(column_number: Int) -> Bool { column_number == 1 or column_number == 4 }

// How far a cell is from the axis.
pub fn distance(cell: Cell) -> Distance {
  claim (result == 0) == is_pole(cell)

  if is_pole(cell) { return 0 }
  ring = 5 - 2 * (row(cell) - equator_row).abs()
  if is_tip_column(column(cell)) { ring + 1 } else { ring }
}

// Whether two cells share an edge.
pub fn are_adjacent(a: Cell, b: Cell) -> Bool {
  columns_apart = (column(a) - column(b)).abs()
  match (row(a) - row(b)).abs() {
    0 => columns_apart == 1 or columns_apart == columns - 1
    1 => columns_apart == 0 or is_pole(a) or is_pole(b)
    else => false
  }
}

pub proof fn no_neighbor_is_left_out(cell: Cell) {
  claim every other: Cell {
    if are_adjacent(cell, other) { neighbors[cell].has(other) }
  }
}

pub proof fn no_cell_has_more_than_six_neighbors(cell: Cell) { claim neighbors[cell].size <= 6 }

// The next cell in a straight line, after a step between two neighbors.
pub fn beyond(from: Cell, to: Cell) -> Cell {
  claim if are_adjacent(from, to) { are_adjacent(to, result) and result != from and result != to }

  if is_pole(to) { return cell_at(row(from), column(from) + columns / 2) }
  eastward = if is_pole(from) { 0 } else { column(to) - column(from) }
  cell_at(2 * row(to) - row(from), column(to) + eastward)
}

// The cell that's straight through the planet's center from this one.
pub fn opposite(cell: Cell) -> Cell {
  claim result != cell and distance(result) == distance(cell)

  cell_at(last_row - row(cell), column(cell) + columns / 2)
}

pub fn name(cell: Cell) -> Text {
  if cell == north_pole { return "North pole" }
  if cell == south_pole { return "South pole" }
  "{column_names[column(cell)]}{row(cell)}"
}
