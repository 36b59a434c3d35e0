test "every cell that can be seen is found under the spot where it's drawn" {
  globe = Globe {
    width: 800.0,
    height: 500.0,
    turn: each(0.0, 1.0, 4.0),
    tilt: each(-0.9, 0.3),
    stretch: each(0.0, 1.0),
  }

  seen = grid.cells.filter(cell => middle(cell).dot(globe.front()) > 0.01)
  expect seen.size >= 10
  for cell in seen {
    spot = globe.spot(middle(cell))
    expect globe.cell_under(spot.x, spot.y) == cell
  }

  expect globe.cell_under(5.0, 5.0) is none
}

test "north is up, east is right, and the tips move apart as the spin rises" {
  slow = Globe { width: 820.0, height: 600.0, turn: 0.0, tilt: 0.0, stretch: 0.0 }
  fast = Globe { ..slow, stretch: 1.0 }
  tip = middle(grid.cell_at(3, 1))
  expect (slow.spot(tip).x.round(), fast.spot(tip).x.round()) == (650.0, 760.0)
  expect slow.cell_under(380.0, 200.0).map(grid.name) == "F2"
  expect slow.cell_under(440.0, 400.0).map(grid.name) == "A4"
  expect slow.visible_part(borders[grid.cell_at(3, 2)]).is_empty()
}
