import random
import test_tabs { becomes_true, css, wait }
import ./known_games { crossroads }
import ./visits {
  Device, advice_on, forecast_on, headline, make_pushes, open_game, open_saved, open_second_tab,
  past, rules_on, scores, square, start_push,
}

with test_tabs

const style_sheet: Str = embed "../style.css"

test "a boulder is picked, pushed and stacked" {
  tab = open_game()
  expect headline(tab) == "Gold to push"
  expect tab.texts(css(".chart .gold")) == ["3", "2", "2", "1", "1", "1", "2"]
  expect tab.name_of(square("E3")) == "E3, distance 6, gold 1, at risk"
  make_pushes(tab, "A2-B2")
  expect tab.name_of(square("A2")) == "A2, distance 3, empty"
  expect tab.name_of(square("B2")) == "B2, distance 4, gold 3 on teal 2"
  expect headline(tab) == "Teal to push"
  tab.click(square("B2"))
  expect tab.count(css(".target")) == 0
}

test "stray clicks push nothing" {
  tab = open_game()
  for clicks in ["B2-B1", "A2-A2", "A2-N"] {
    start_push(tab, clicks)
    expect tab.count(css(".target")) == 0 and headline(tab) == "Gold to push"
  }

  tab.click(square("A2"))
  expect tab.count(css(".target")) == 4
  tab.press("escape")
  expect tab.count(css(".target")) == 0
}

test "a wave is shown after its push, and nobody can move until it's over" {
  tab = open_game(pushes: "E3-E2")
  start_push(tab, "D4-D5")
  expect headline(tab) == "Over the limit…" and scores(tab) == "Gold 7 aboard, Teal 7 aboard"
  start_push(tab, "A2-A1")
  wait(1100ms)
  expect headline(tab) == "Turning! The spin flings off 1 teal"
  wait(1s)
  expect headline(tab) == "Gold to push" and scores(tab) == "Gold 7 aboard, Teal 6 aboard"
  expect tab.texts(css(".chart .stacks_only")) == ["6", "6"]
}

test "the keyboard crosses the map's edge and a pole, and pushes" {
  tab = open_game()
  tab.focus(square("A3"))
  for key in ["left", "enter", "up", "up", "up", "up", "down", "down", "enter"] { tab.press(key) }
  expect tab.name_of(square("F2")) == "F2, distance 3, gold 1"
}

test "a reload in the middle of a wave loses nothing" {
  tab = open_game(pushes: "E3-E2")
  start_push(tab, "D4-D5")
  tab.reload()
  expect headline(tab) == "Gold to push" and scores(tab) == "Gold 7 aboard, Teal 6 aboard"
}

// A test can't kill the browser, so this does what that would, and undoes the writes to `:local`.
test "a browser that's killed loses no push" {
  tab = open_game(pushes: "E2-E1")
  on_disk = tab.stored(:local, "game")
  make_pushes(tab, "A3-B3 C2-C3")
  tab.store(:local, "game", on_disk, is_heard: false)
  tab.reload()
  expect past(tab) == ["Gold C2 → C3", "Teal A3 → B3", "Gold E2 → E1"]
}

test "with storage full, the page says so and plays on" {
  tab = open_game(pushes: "E2-E1")
  tab.set_storage_full(true)
  make_pushes(tab, "A3-B3")
  expect tab.has_text(css("body"), "couldn't be saved")
  tab.set_storage_full(false)
  make_pushes(tab, "C2-C3")
  tab.reload()
  expect past(tab) == ["Gold C2 → C3", "Teal A3 → B3", "Gold E2 → E1"]
}

test "a second tab follows the same game" {
  set_time_limit(120s)
  tab = open_game()
  other = open_second_tab()
  other.click(square("C2"))
  make_pushes(tab, "A2-A1")
  expect headline(other) == "Teal to push" and other.count(css(".target")) == 0
}

test "a Rough game outlasts a reload, shows in a second tab, and its shove can be undone" {
  set_time_limit(120s)
  tab = open_game(rules: :rough)
  dealt = tab.texts(css(".square"))
  start_push(tab, "A2-B2")
  tab.reload()
  other = open_second_tab()
  for it in [tab, other] {
    expect rules_on(it) == "Rough rules" and it.name_of(square("B2")) == "B2, distance 4, gold 3"
    expect it.name_of(square("C2")) == "C2, distance 3, teal 2 on gold 2"
    expect it.texts(css(".total")) == ["Total 184 = boulders 95 + ice 89"]
  }

  other.click("Undo")
  for it in [tab, other] {
    expect rules_on(it) == "Rough rules" and it.texts(css(".square")) == dealt
    expect it.texts(css(".total")) == ["Total 184 = boulders 94 + ice 90"]
  }
}

test "a saved game is kept up to its first impossible push" {
  tab = open_game(pushes: "A2-A1 A1-N D4-D5")
  expect headline(tab) == "Teal to push"
}

test "a save that can't be read gives a new game" {
  tab = open_saved(none)
  tab.store(each(:local, :unsent), "game", `{"pushes": [{"from": 99, "to": 1}]}`)
  tab.reload()
  expect tab.count(css(".chart .stone")) == 14
}

test "the page takes its turn, and sheds a boulder that was left on a tip" {
  tab = open_game(pushes: "A2-B2 B3-A3", rival: :pebble)
  expect headline(tab) == "Your push"
  make_pushes(tab, "B2-B1")
  expect headline(tab) == "Pebble is thinking…"
  tab.click(square("D4"))
  expect tab.count(css(".target")) == 0
  expect becomes_true(10s, () => headline(tab) == "Your push")
  expect scores(tab) == "You 6 aboard, Pebble 7 aboard"
}

test "Undo takes back the page's reply too, and stops one that's on its way" {
  set_time_limit(120s)
  tab = open_game(rival: :comet)
  for pause in [0ms, 500ms, 5s] {
    start_push(tab, "A2-A1")
    wait(pause)
    tab.click("Undo")
    wait(3s)
    expect headline(tab) == "Your push" and past(tab) == ["No pushes yet."]
  }

  tab.reload()
  expect tab.is_disabled("Undo")
}

test "between friends, Undo takes back one push, even in the middle of its wave" {
  tab = open_game(pushes: "E3-E2")
  start_push(tab, "D4-D5")
  wait(1100ms)
  tab.click("Undo")
  expect headline(tab) == "Teal to push" and scores(tab) == "Gold 7 aboard, Teal 7 aboard"
}

test "a hint points out a push, and doesn't make it" {
  tab = open_game()
  tab.click("Hint")
  expect becomes_true(10s, () => tab.count(css(".target.hinted")) == 1)
  expect headline(tab) == "Gold to push" and tab.is_focused("Hint")
  tab.click(css(".hinted"))
  wait(500ms)
  expect headline(tab) == "Teal to push" and tab.count(css(".hinted")) == 0
}

test "after a hint, Enter on the map makes the push that's forecast" {
  tab = open_game(pushes: crossroads)
  for _ in 0..each(1, 2) {
    tab.press_in(square("A3"), "h")
    expect becomes_true(10s, () => forecast_on(tab) == "A2 → F2")
  }

  tab.press("enter")
  wait(3s)
  expect past(tab)[0] == "Teal A2 → F2"
}

test "after any keys on the map, Enter makes just the push that's forecast, or none if none is" {
  set_time_limit(180s)
  tab = open_game()
  tab.focus(square("F3"))
  var rng = random.new(1), pushes = 0
  for _ in 0..24 {
    for key in rng.sample(["up", "down", "left", "right", "escape", "h"], 2) {
      tab.press(key)
      if key == "h" {
        expect becomes_true(10s, () => tab.count(css(".hinted")) == 1)
      }
    }

    forecast = forecast_on(tab)
    tab.press("enter")
    wait(500ms)
    expect past(tab) == [if forecast is some(route) { "Gold {route}" } else { "No pushes yet." }]
    pushes += Int(forecast is not none)
    tab.press("u")
  }

  expect pushes >= 4
}

test "the shortcuts work, but not from behind the rules" {
  tab = open_game(pushes: "E3-E2")
  tab.press("?")
  expect tab.is_visible("How to play")
  tab.press("u")
  tab.click("Got it")
  expect headline(tab) == "Teal to push" and not tab.is_visible("How to play")
  tab.press("u")
  expect headline(tab) == "Gold to push"
}

test "U takes back one push, even if it's held a little too long" {
  tab = open_game(pushes: "E2-E1 A3-B3 C2-C3")
  tab.key_down("u")
  for _ in 0..3 { tab.key_repeat("u") }
  expect past(tab) == ["Teal A3 → B3", "Gold E2 → E1"]
}

test "holding any shortcut does no more than pressing it" {
  set_time_limit(120s)
  key = commands[each(0..commands.size)].keys
  tab = open_game(pushes: "E2-E1 A3-B3 C2-C3")
  before = tab.screen()
  tab.key_down(key)
  expect becomes_true(10s, () => tab.screen() != before)
  pressed = tab.screen()
  for _ in 0..3 { tab.key_repeat(key) }
  wait(1s)
  expect tab.screen() == pressed
}

test "muting is remembered" {
  tab = open_game()
  tab.click("Mute")
  tab.reload()
  expect tab.is_visible("Unmute")
}

test "the page fits a small phone" {
  tab = open_game(rival: :haumea, device: Device { size: (340, 700) })
  expect not tab.overflows_horizontally(css("html"))
}

// Stet draws its notices outside `main`, in colors of their own. A test can read only a canvas's
// colors, so this one reads the rules.
test "no background of the page's gets behind a notice's text" {
  for rule in style_sheet.split('}') {
    (before, some(body)) = rule.cut_last('{') else continue
    if not body.contains("background") { continue }
    selector = before.lines().last() else panic("a rule has a selector")
    expect [".", ":root", "main"].any(start => selector.trim().starts_with(start))
  }
}

test "random use never breaks the page" {
  set_time_limit(180s)
  expect open_game(rival: :pebble).run_random_steps(60) succeeds
}

test "a wave that's undone before it starts is never shown" {
  tab = open_game(pushes: "E3-E2")
  start_push(tab, "D4-D5")
  tab.click("Undo")
  wait(1500ms)
  expect headline(tab) == "Teal to push"
}

test "a hint doesn't outlast the position that it was for" {
  tab = open_game(pushes: "E3-E2")
  tab.click("Hint")
  tab.click("Undo")
  wait(2s)
  expect tab.count(css(".hinted")) == 0
}

test "How to play explains both sets of rules" {
  tab = open_game()
  tab.click("Rules")
  expect tab.texts(css(".rules h3")).starts_with(["Classic", "Rough"])
  expect tab.has_text(css(".rules"), "knocks it to the cell beyond")
  expect tab.has_text(css(".rules"), "below 100 boils off 2 ice")
}

test "How to play explains a head start" {
  tab = open_game()
  tab.click("Rules")
  expect tab.has_text(css(".rules"), "With One boulder, Teal starts without its 3.")
  expect tab.has_text(css(".rules"), "also without the 2 that’s nearest the axis")
}

test "a push can be undone while it rolls, and is listed once it has stopped" {
  tab = open_game()
  start_push(tab, "C2-C1")
  expect headline(tab) == "Rolling…" and past(tab) == ["No pushes yet."]
  expect tab.is_disabled("Hint") and tab.is_enabled("Undo")
  wait(1s)
  expect headline(tab) == "Teal to push" and past(tab) == ["Gold C2 → C1"]
  expect advice_on(tab).starts_with("Pick a teal boulder.")
}

test "muting one tab mutes another" {
  tab = open_game()
  other = open_second_tab()
  expect other.is_visible("Mute")
  tab.click("Mute")
  expect other.is_visible("Unmute")
}
