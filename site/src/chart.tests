import random
import test_tabs { becomes_true, css, wait }
import ./known_games { crossroads }
import ./visits { forecast_on, open_game, past, square }

with test_tabs

test "the keyboard crosses the map's edge and a pole, and pushes" {
  tab = open_game()
  tab.focus(square("A3"))
  for key in ["left", "enter", "up", "up", "up", "up", "down", "down", "enter"] { tab.press(key) }
  expect tab.name_of(square("F2")) == "F2, distance 3, gold 1"
}

test "after a hint, Enter on the map makes the push that's forecast" {
  tab = open_game(pushes: crossroads)
  for _ in 0..each(1, 2) {
    tab.press_in(square("A3"), "h")
    expect becomes_true(10s, () => forecast_on(tab) == "A2 → F2")
  }

  tab.press("enter")
  wait(3s)
  expect past(tab)[0] == "Teal A2 → F2"
}

test "after any keys on the map, Enter makes just the push that's forecast, or none if none is" {
  set_time_limit(180s)
  tab = open_game()
  tab.focus(square("F3"))
  var rng = random.new(1), pushes = 0
  for _ in 0..24 {
    for key in rng.sample(["up", "down", "left", "right", "escape", "h"], 2) {
      tab.press(key)
      if key == "h" {
        expect becomes_true(10s, () => tab.count(css(".hinted")) == 1)
      }
    }

    forecast = forecast_on(tab)
    tab.press("enter")
    wait(500ms)
    expect past(tab) == [if forecast is some(route) { "Gold {route}" } else { "No pushes yet." }]
    pushes += Int(forecast is not none)
    tab.press("u")
  }

  expect pushes >= 4
}
