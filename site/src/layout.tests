// test/layout.mjs checks that the main parts are in view together, at every usual size.
import test_tabs { css }
import ./known_games { won_by_gold }
import ./visits { Device, open_game }

with test_tabs

test "the page fits a small phone" {
  tab = open_game(rival: :haumea, device: Device { size: (340, 700) })
  expect not tab.overflows_horizontally(css("html"))
}

test "naming a head start takes no room from the map, even on a small phone" {
  set_time_limit(120s)
  tab = open_game(device: Device { size: each((340, 700), (667, 375)) })
  top = tab.bounding_box(css(".chart")).y
  for control in ["New game", "Two boulders", "Start"] { tab.click(control) }
  expect tab.is_visible("Head start: two boulders") and not tab.overflows_horizontally(css("html"))
  expect tab.bounding_box(css(".chart")).y <= top
}

test "the ending's banner covers neither the planet nor the map" {
  set_time_limit(120s)
  tab = open_game(pushes: won_by_gold, rival: :haumea)
  for (width, height) in [(1280, 800), (390, 800), (844, 390)] {
    tab.resize(width, height)
    (banner, canvas) = (tab.bounding_box(css(".ending")), tab.bounding_box(css("canvas")))
    expect not banner.overlaps(canvas) and not banner.overlaps(tab.bounding_box(css(".chart")))
    expect canvas.height >= 90.0 and banner.y + banner.height <= F64(height)
  }
}
