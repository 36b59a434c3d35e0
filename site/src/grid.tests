import ./sketches { cell_named }

fn neighbor_names(cell: Cell) -> Text { neighbors[cell].map(name).join(" ") }

test "distances grow toward the equator, and are greatest at the two tips" {
  expect cells.map(cell => "{distance(cell)}").join("")
    == "0" + "121121" + "343343" + "565565" + "343343" + "121121" + "0"
}

test "the grid wraps round, and a pole touches its whole ring" {
  expect neighbor_names(cell_at(3, 0)) == "A2 B3 F3 A4"
  expect neighbor_names(cell_at(1, 5)) == "North pole A1 E1 F2"
  expect neighbor_names(north_pole) == "A1 B1 C1 D1 E1 F1"
  expect neighbor_names(south_pole) == "A5 B5 C5 D5 E5 F5"
}

test "a cell is found again from its place, its opposite and its neighbors" {
  for cell in cells {
    expect cell_at(row(cell), column(cell)) == cell
    expect opposite(opposite(cell)) == cell
    expect neighbors[cell].all(other => neighbors[other].has(cell))
  }
}

test "a straight line goes round a ring, or along a column and over the poles" {
  lines = [
    "A1 B1 C1 D1 E1 F1 A1 B1",
    "A2 B2 C2 D2 E2 F2 A2 B2",
    "A3 B3 C3 D3 E3 F3 A3 B3",
    "A4 B4 C4 D4 E4 F4 A4 B4",
    "A5 B5 C5 D5 E5 F5 A5 B5",
    "N A1 A2 A3 A4 A5 S D5 D4 D3 D2 D1 N A1",
    "N B1 B2 B3 B4 B5 S E5 E4 E3 E2 E1 N B1",
    "N C1 C2 C3 C4 C5 S F5 F4 F3 F2 F1 N C1",
  ]

  for line in lines {
    path = line.words().list().map(cell_named)
    for at in 2..path.size {
      expect beyond(path[at - 2], path[at - 1]) == path[at]
      expect beyond(path[at], path[at - 1]) == path[at - 2]
    }
  }
}
