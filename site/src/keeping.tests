import test_tabs { BrowserTab, becomes_true, css, wait }
import ./known_games { crossroads }
import ./visits {
  headline, make_pushes, open_game, open_saved, open_second_tab, past, push_number, record_of,
  rules_on, scores, square, start_push,
}

with test_tabs

test "a reload in the middle of a wave loses nothing" {
  tab = open_game(pushes: "E3-E2")
  start_push(tab, "D4-D5")
  tab.reload()
  expect headline(tab) == "Gold to push" and scores(tab) == "Gold 7 aboard, Teal 6 aboard"
}

// A test can't kill the browser, so this does what that would, and undoes the writes to `:local`.
test "a browser that's killed loses no push" {
  tab = open_game(pushes: "E2-E1")
  on_disk = tab.stored(:local, "game")
  make_pushes(tab, "A3-B3 C2-C3")
  tab.store(:local, "game", on_disk, is_heard: false)
  tab.reload()
  expect past(tab) == ["Gold C2 → C3", "Teal A3 → B3", "Gold E2 → E1"]
}

test "a saved game is kept up to its first impossible push" {
  tab = open_game(pushes: "A2-A1 A1-N D4-D5")
  expect headline(tab) == "Teal to push"
}

test "a save that can't be read gives a new game" {
  tab = open_saved(none)
  tab.store(each(:local, :unsent), "game", `{"pushes": [{"from": 99, "to": 1}]}`)
  tab.reload()
  expect tab.count(css(".chart .stone")) == 14
}

test "with storage full, the page says so and plays on" {
  tab = open_game(pushes: "E2-E1")
  tab.set_storage_full(true)
  make_pushes(tab, "A3-B3")
  expect tab.has_text(css("body"), "couldn't be saved")
  tab.set_storage_full(false)
  make_pushes(tab, "C2-C3")
  tab.reload()
  expect past(tab) == ["Gold C2 → C3", "Teal A3 → B3", "Gold E2 → E1"]
}

test "a rival plays on while nothing can be saved" {
  tab = open_game(rival: :pebble)
  if each(false, true) {
    start_push(tab, "C2-C1")
    _ = push_number(tab, 2)
    tab.click("Undo")
  }

  tab.set_storage_full(true)
  start_push(tab, "A2-A1")
  expect push_number(tab, 2).starts_with("Pebble") and past(tab)[1] == "You A2 → A1"
}

test "a second tab follows the same game" {
  set_time_limit(120s)
  tab = open_game()
  other = open_second_tab()
  other.click(square("C2"))
  make_pushes(tab, "A2-A1")
  expect headline(other) == "Teal to push" and other.count(css(".target")) == 0
}

test "a Rough game outlasts a reload, shows in a second tab, and its shove can be undone" {
  set_time_limit(120s)
  tab = open_game(rules: :rough)
  dealt = tab.texts(css(".square"))
  start_push(tab, "A2-B2")
  tab.reload()
  other = open_second_tab()
  for it in [tab, other] {
    expect rules_on(it) == "Rough rules" and it.name_of(square("B2")) == "B2, distance 4, gold 3"
    expect it.name_of(square("C2")) == "C2, distance 3, teal 2 on gold 2"
    expect it.texts(css(".total")) == ["Total 184 = boulders 95 + ice 89"]
  }

  other.click("Undo")
  for it in [tab, other] {
    expect rules_on(it) == "Rough rules" and it.texts(css(".square")) == dealt
    expect it.texts(css(".total")) == ["Total 184 = boulders 94 + ice 90"]
  }
}

test "two tabs that are both thinking make just one reply" {
  set_time_limit(120s)
  tab = open_game(pushes: crossroads, rival: :comet)
  other = open_second_tab()
  expect headline(tab) == "Comet is thinking…" and headline(other) == "Comet is thinking…"
  wait(5s)
  expect past(tab).size == 12 and past(other) == past(tab)
  expect headline(tab) == "Your push" and headline(other) == "Your push"
}

const pebble_setup =
  `"setup":{"seed":1,"rival":"pebble","first":"gold","rules":"classic","head_start":"even"}`

const first_act = `{"number":1,"record":{` + pebble_setup + `,"pushes":[{"from":9,"to":3}]}}`

const first_reply =
  `{` + pebble_setup + `,"pushes":[{"from":9,"to":3},{"from":13,"to":7}],"answers_act":1}`

test "a push is kept as an act, and the reply with that act's number" {
  tab = open_game(rival: :pebble)
  start_push(tab, "C2-C1")
  expect push_number(tab, 2) == "Pebble A3 → A2"
  expect tab.stored(:unsent, "game") == first_reply and tab.stored(:unsent, "act") == first_act
}

test "a page opens on a kept reply, unless there has been a later act" {
  undo = `{"number":2,"record":{` + pebble_setup + `,"pushes":[]}}`
  (act, pushes) = each((first_act, "Pebble A3 → A2, You C2 → C1"), (undo, "No pushes yet."))
  tab = open_saved(none)
  tab.store(:unsent, "game", first_reply, is_heard: false)
  tab.store(:unsent, "act", act, is_heard: false)
  tab.reload()
  expect past(tab).join(", ") == pushes and headline(tab) == "Your push"
}

test "a rival's reply is dropped if another tab has undone the push, though this one hasn't heard" {
  tab = open_game(rival: :comet)
  start_push(tab, "E3-E2")
  expect becomes_true(10s, () => headline(tab) == "Comet is thinking…")
  undone = json.encode(record_of("", :comet))
  tab.store(:unsent, "game", undone, is_heard: false)
  wait(3s)
  expect tab.stored(:unsent, "game") == undone
  for it in [tab, open_second_tab()] {
    expect past(it) == ["No pushes yet."] and headline(it) == "Your push"
  }
}

// What a person can do to leave a position in which Pebble is to push, or has just pushed.
type Leaving = undo | new_game | another_push

fn leave(tab: BrowserTab, way: Leaving) {
  match way {
    :undo => tab.click("Undo")
    :new_game => for control in ["New game", "Two boulders", "Start"] { tab.click(control) }
    :another_push => {
      tab.click("Undo")
      start_push(tab, "C2-C1")
    }
  }

  wait(3s)
}

// A browser has no lock on its storage, so a slow tab's save can land at any time after it looked.
test "whatever a person does outlasts a reply that's saved after it" {
  set_time_limit(180s)
  tab = open_game(rival: :pebble)
  start_push(tab, "A2-A1")
  _ = push_number(tab, 2)
  reply = tab.stored(:unsent, "game")
  leave(tab, Leaving.all[each(0..Leaving.all.size)])
  shown = tab.screen()
  tab.store(:unsent, "game", reply)
  wait(3s)
  expect tab.screen() == shown
  tab.reload()
  expect tab.screen() == shown
}

test "whatever a person does in another tab outlasts a reply, whenever it goes unheard" {
  set_time_limit(180s)
  tab = open_game(rival: :pebble)
  start_push(tab, "A2-A1")
  wait(each(0ms, 600ms, 805ms))
  (record, pushes) = each(
    (record_of("", :friend, head_start: :two_boulders), "No pushes yet."),
    (record_of("C2-C1 C3-C2", :pebble), "Pebble C3 → C2, You C2 → C1"),
  )
  tab.store(:unsent, "game", json.encode(record), is_heard: false)
  wait(3s)
  expect tab.stored(:unsent, "game") == json.encode(record)
  expect past(tab).map(line => line.cut_text(" flung").0).join(", ") == pushes
}
