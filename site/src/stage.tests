import random
import test_tabs { BrowserTab, TestColor, becomes_true, css, wait }
import ./bout { Bout }
import ./head_start { HeadStart }
import ./known_games { won_by_gold }
import ./rule_set { RuleSet }
import ./sketches { cell_named }
import ./visits {
  advice_on, calm_device, forecast_on, headline, listing_foreseen, open_game, past, record_of,
  square, start_push,
}

with test_tabs

// These measure in pixels from the middle of the canvas.
fn place(tab: BrowserTab, right: F64, down: F64) -> (F64, F64) {
  box = tab.bounding_box(css("canvas"))
  (box.width / 2.0 + right, box.height / 2.0 + down)
}

fn color(tab: BrowserTab, right: F64, down: F64) -> TestColor {
  (x, y) = place(tab, right, down)
  tab.color_at(css("canvas"), x, y)
}

fn point(tab: BrowserTab, right: F64, down: F64) {
  (x, y) = place(tab, right, down)
  tab.point_at(css("canvas"), x, y)
}

fn click(tab: BrowserTab, right: F64, down: F64) {
  point(tab, right, down)
  tab.pointer_down()
  tab.pointer_up()
}

fn face(tab: BrowserTab, name: Str) {
  tab.click(square(name))
  wait(2s)
}

test "the planet turns to the selected boulder, and shows its neighbors as the map does" {
  tab = open_game()
  face(tab, "F3")
  (west, middle, east) = (color(tab, -217.0, 10.0), color(tab, -25.0, 21.0), color(tab, 183.0, 8.0))
  expect west.r > west.b + 80 and middle.r > middle.b + 80
  expect east.g > east.r + 60
}

test "a boulder can be picked and pushed on the planet itself" {
  tab = open_game()
  face(tab, "F3")
  click(tab, 0.0, 21.0)
  expect tab.count(css(".target")) == 0

  // It keeps still for as long as the pointer is on it.
  wait(5s)
  click(tab, 0.0, 21.0)

  // The second half of a double click does nothing.
  click(tab, 0.0, 21.0)
  expect tab.attribute(square("F3"), "aria-pressed") == "true"
  click(tab, 0.0, -84.0)
  wait(1s)
  expect past(tab) == ["Gold F3 → F2"]
}

fn open_calm_game() -> BrowserTab {
  tab = open_game(rules: :rough, device: calm_device)
  wait(250ms)
  tab
}

test "with reduced motion, a slow double click only picks a boulder" {
  (name, right, down) = each(("F3", -150.0, 10.0), ("A2", 150.0, -90.0))
  tab = open_calm_game()
  click(tab, right, down)
  wait(400ms)
  click(tab, right, down)
  wait(1100ms)
  expect past(tab) == ["No pushes yet."] and tab.attribute(square(name), "aria-pressed") == "true"
}

// What clicks can change: the boulder that's picked, and the saved game.
fn choices_on(tab: BrowserTab) -> (List<Text>, Text?) {
  (tab.texts(css(`.square[aria-pressed="true"], .target`)), tab.stored(:unsent, "game"))
}

test "more clicks on one spot, each within half a second, do no more than the first did" {
  set_time_limit(180s)
  tab = open_calm_game()
  tab.set_reduced_motion(each(true, false))
  var rng = random.new(1), effects = 0
  for round in 0..10 {
    // Half of the first clicks can push, and the rest can pick.
    if round % 2 == 0 { tab.click(square("F3")) }
    wait(750ms)
    (right, down) = (360.0 * (rng.float() - 0.5), 240.0 * (rng.float() - 0.5))
    before = choices_on(tab)
    click(tab, right, down)
    first = choices_on(tab)
    effects += Int(first != before)
    for _ in 0..2 {
      // A hand slips a little, and may be slow to let go.
      wait(100ms * (1 + rng.below(5)))
      point(tab, right + 6.0 * rng.float(), down + 6.0 * rng.float())
      tab.pointer_down()
      wait(100ms * rng.below(3))
      tab.pointer_up()
      expect choices_on(tab) == first
    }

    for key in ["u", "escape"] { tab.press(key) }
  }

  expect effects >= 5
}

test "a second click on the same spot counts after half a second" {
  tab = open_calm_game()
  click(tab, -150.0, 10.0)
  wait(550ms)
  expect forecast_on(tab) == "F3 → E3"
  click(tab, -150.0, 10.0)
  wait(1100ms)
  expect past(tab) == ["Gold F3 → E3"]
}

test "a quick click on another spot counts" {
  tab = open_calm_game()
  click(tab, -150.0, 10.0)
  wait(300ms)
  click(tab, 0.0, -84.0)
  wait(1100ms)
  expect past(tab) == ["Gold F3 → F2"]
}

test "a quick click repeats the last from 20 pixels away, but not from 30" {
  (slip, listed, is_picked) =
    each((20.0, "No pushes yet.", "true"), (30.0, "Gold F3 → E3", "false"))
  tab = open_calm_game()
  click(tab, -150.0, 10.0)
  wait(300ms)
  click(tab, -150.0 - slip, 10.0)
  wait(1100ms)
  expect past(tab) == [listed] and tab.attribute(square("F3"), "aria-pressed") == is_picked
}

test "a click on the empty sky lets go of a boulder" {
  tab = open_calm_game()
  tab.click(square("A2"))
  expect tab.count(css(".target")) == 4
  click(tab, -370.0, -240.0)
  wait(1100ms)
  expect tab.count(css(".target")) == 0 and past(tab) == ["No pushes yet."]
}

test "the forecast follows the cell that turns under a resting pointer" {
  tab = open_game()
  face(tab, "E3")
  tab.press("escape")
  tab.click(square("E2"))

  // This is on E2 as the planet starts to turn, and on E1 once it has.
  point(tab, 0.0, -84.0)
  wait(2s)
  expect advice_on(tab).starts_with("E2 → E1 ")
}

test "a click on the planet makes just the push that was forecast, or none if none was" {
  set_time_limit(180s)
  tab = open_game(rules: each(RuleSet.classic, RuleSet.rough))
  var rng = random.new(1), pushes = 0
  for _ in 0..12 {
    tab.click(
      square(rng.choice(["A2", "C2", "E2", "D3", "E3", "F3", "E4"]) else panic("Gold has seven"))
    )

    // The pointer comes to rest at any moment of the planet's turn.
    wait(250ms * rng.below(2))
    point(tab, 360.0 * (rng.float() - 0.5), 280.0 * (rng.float() - 0.5))
    wait(1s)
    (forecast, listed) = (forecast_on(tab), listing_foreseen(tab))
    tab.pointer_down()
    tab.pointer_up()
    wait(1100ms)
    expect past(tab) == [listed]
    pushes += Int(forecast is not none)
    for key in ["u", "escape"] { tab.press(key) }
  }

  expect pushes >= 4
}

test "a pointer that's resting on the planet doesn't take the forecast from a hint" {
  tab = open_game()
  point(tab, 0.0, 21.0)
  tab.press("h")
  expect becomes_true(10s, () => advice_on(tab).contains("→"))
  hint = advice_on(tab)
  wait(2s)
  expect advice_on(tab) == hint
}

test "a drag turns the planet, and pushes nothing" {
  tab = open_game()
  face(tab, "F3")
  point(tab, 0.0, -84.0)
  tab.pointer_down()
  point(tab, -200.0, -84.0)
  tab.pointer_up()
  tab.press("escape")
  expect headline(tab) == "Gold to push"
  click(tab, 0.0, -84.0)
  expect tab.attribute(square("A2"), "aria-pressed") == "true"
}

test "an interrupted touch pushes nothing, and the next touch works" {
  tab = open_game()
  face(tab, "F3")
  (x, y) = place(tab, 0.0, -84.0)
  tab.finger_down(css("canvas"), x, y)
  tab.cancel_touch()
  expect headline(tab) == "Gold to push"
  tab.finger_down(css("canvas"), x, y)
  tab.finger_up()
  wait(1s)
  expect past(tab) == ["Gold F3 → F2"]
}

test "a tip turns red once it's over the limit, and the ground beside it doesn't" {
  tab = open_game(pushes: "E3-E2 D4-D5")
  face(tab, "E4")
  (tip, flank) = (color(tab, 0.0, -110.0), color(tab, 150.0, 40.0))
  expect tip.r > tip.b and flank.r < flank.b
}

fn colors_across(tab: BrowserTab) -> List<TestColor> {
  List.filled_by(15, step => color(tab, 35.0 * F64(step - 7), 10.0))
}

fn keeps_still(tab: BrowserTab) -> Bool {
  wait(6s)
  before = colors_across(tab)
  wait(2s)
  colors_across(tab) == before
}

test "with reduced motion the planet keeps still between pushes, but still shows them" {
  set_time_limit(120s)
  tab = open_game()
  expect not keeps_still(tab)
  tab.set_reduced_motion(true)
  expect keeps_still(tab)

  // The gold boulder on F3 comes to the middle, and leaves bare ground there.
  face(tab, "F3")
  boulder = color(tab, -25.0, 21.0)
  click(tab, 0.0, -84.0)
  wait(2s)
  ground = color(tab, -25.0, 21.0)
  expect boulder.r > boulder.b + 80 and ground.r < ground.b
  expect past(tab) == ["Gold F3 → F2"] and keeps_still(tab)
}

test "with reduced motion the planet doesn't swing round to a boulder that's picked" {
  tab = open_game(device: calm_device)
  face(tab, "F3")
  tab.click(square("C2"))
  wait(300ms)
  first = colors_across(tab)
  wait(1s)
  expect colors_across(tab) == first
}

fn is_teal(it: TestColor) -> Bool { it.g > it.r + 60 }

test "the planet shows where a shoved boulder will land, though that's over the horizon" {
  rules = each(RuleSet.classic, RuleSet.rough)
  tab = open_game(rules: rules)
  face(tab, "A2")
  expect is_teal(color(tab, 200.0, -176.0)) == (rules == :rough)
}

test "the planet turns to a shove that's considered on the map, but not under a pointer" {
  tab = open_game(rules: :rough)
  face(tab, "A2")

  // This is on B2, and the gold 3 is in the middle.
  point(tab, 150.0, 10.0)
  wait(2s)
  expect forecast_on(tab) == "A2 → B2" and not is_teal(color(tab, -12.0, 34.0))
  tab.hover(square("B2"))
  wait(2s)
  expect forecast_on(tab) == "A2 → B2" and is_teal(color(tab, -12.0, 34.0))
}

test "with reduced motion, the picture cuts to a shove with both boulders in their new places" {
  tab = open_game(rules: :rough, device: calm_device)
  start_push(tab, "A2-B2")
  wait(300ms)
  first = colors_across(tab)
  pusher = color(tab, -15.0, 30.0)
  expect pusher.r > pusher.b + 80 and is_teal(color(tab, 196.0, -32.0))
  wait(500ms)
  expect colors_across(tab) == first
}

test "a pinned boulder that would fly off has a cross that can be seen" {
  tab = open_game(pushes: "A2-F2 A3-B3 E2-E3 D4-D5")
  face(tab, "E3")
  cross = TestColor { r: 224, g: 34, b: 76, a: 255 }
  expect color(tab, 7.0, 57.0) != cross
  tab.hover(square("E2"))
  wait(500ms)
  expect color(tab, 7.0, 57.0) == cross
}

test "a boulder that's lost is in orbit, and one that was never dealt isn't" {
  (head_start, missing) = each((HeadStart.one_boulder, 1), (HeadStart.two_boulders, 2))

  // Teal loses a 1, whose orbit is behind the planet, and then the 2 that would cover part of the
  // ring.
  pushes = "E3-E2 B2-B3"
  tab = open_game(pushes: pushes, head_start: head_start, device: calm_device)
  wait(1s)

  // This scene has all fourteen, so it shows where the missing ones would be.
  planet = Bout.replay(record_of(pushes, :friend, head_start: head_start)).game.planet
  var full = Scene { is_calm: true }
  full.advance(0.1, planet)
  box = tab.bounding_box(css("canvas"))
  globe = full.globe(box.width, box.height)
  in_ring = full.sprites(globe, planet)
    .filter(it => it.cell is none and not it.is_behind(globe))
    .sorted_by(it => it.boulder.id)
  expect in_ring.map(it => is_teal(tab.color_at(css("canvas"), it.at.x, it.at.y)))
    == [true] + List.filled(missing, false)
}

test "a boulder that's at risk trembles, but not once the game is over" {
  set_time_limit(120s)
  (pushes, name, trembles) = each(("E3-E2 D4-D5", "A3", true), (won_by_gold, "A2", false))
  planet = Bout.replay(record_of(pushes, :friend)).game.planet
  expect planet.is_at_risk(cell_named(name))

  // Reduced motion opens on a known view, and a pointer that's held down then keeps it still.
  tab = open_game(pushes: pushes, device: calm_device)
  wait(1s)
  point(tab, 0.0, 0.0)
  tab.pointer_down()
  tab.set_reduced_motion(false)
  var still = Scene { is_calm: true }
  still.advance(0.1, planet)
  box = tab.bounding_box(css("canvas"))
  sprite = still.sprites(still.globe(box.width, box.height), planet)
      .first_where(it => it.cell == cell_named(name))
    else panic("a boulder is there")
  var rims = List<List<TestColor>>()
  for _ in 0..3 {
    wait(250ms)
    rims.push(List.filled_by(6, step => {
      (right, down) = (sprite.radius * F64(step).cos(), sprite.radius * F64(step).sin())
      tab.color_at(css("canvas"), sprite.at.x + right, sprite.at.y + down)
    }))
  }

  expect rims.any(rim => rim != rims[0]) == trembles
}
