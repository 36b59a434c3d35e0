fn neighbor_names(cell: Cell) -> Text { neighbors[cell].map(name).join(" ") }

test "distances grow toward the equator, and are greatest at the two tips" {
  expect cells.map(cell => "{distance(cell)}").join("")
    == "0" + "121121" + "343343" + "565565" + "343343" + "121121" + "0"
}

test "the grid wraps round, and a pole touches its whole ring" {
  expect neighbor_names(cell_at(3, 0)) == "A2 B3 F3 A4"
  expect neighbor_names(cell_at(1, 5)) == "North pole A1 E1 F2"
  expect neighbor_names(north_pole) == "A1 B1 C1 D1 E1 F1"
  expect neighbor_names(south_pole) == "A5 B5 C5 D5 E5 F5"
}

test "a cell is found again from its place, its opposite and its neighbors" {
  for cell in cells {
    expect cell_at(row(cell), column(cell)) == cell
    expect opposite(opposite(cell)) == cell
    expect neighbors[cell].all(other => neighbors[other].has(cell))
  }
}
