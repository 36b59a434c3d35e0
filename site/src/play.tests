import json
import random
import tasks
import test_tabs { BrowserTab, becomes_true, css, wait }
import ./background { Background }
import ./known_games { crossroads, one_push_from_gold_stuck }
import ./rival { Rival }
import ./search
import ./sketches { push_of, short_name }
import ./visits {
  advice_on, headline, open_game, open_saved, open_second_tab, past, push_number, record_of,
  start_push,
}
import ./words

test "at the crossroads, the push shows how far the search looked" {
  set_time_limit(120s)
  game = Bout.replay(record_of(crossroads, :friend)).game
  expect [1, 2, 3, 4, 5, 6].filter_map(depth => search.best_push(game, depth, 12))
    == ["A2-A1", "B4-A4", "B4-B5", "A2-F2", "A2-A3", "B3-B4"].map(push_of)
}

test "each rival looks as far ahead as it says" with test_tabs {
  set_time_limit(120s)
  (rival, answer) = each(
    (Rival.pebble, "Pebble A2 → A1"),
    (Rival.comet, "Comet B4 → B5"),
    (Rival.haumea, "Haumea A2 → A3"),
  )
  expect push_number(open_game(pushes: crossroads, rival: rival), 12) == answer
}

test "a hint looks four pushes ahead" with test_tabs {
  tab = open_game(pushes: crossroads)
  tab.click("Hint")
  expect becomes_true(10s, () => tab.count(css(".hinted")) == 1)
  expect advice_on(tab).starts_with("A2 → F2 ")
}

test "the hint's key doesn't hand a person the page's boulder" with test_tabs {
  tab = open_game(pushes: crossroads, rival: :comet)
  tab.press("h")
  wait(100ms)
  expect headline(tab) == "Comet is thinking…" and tab.count(css(".target")) == 0
  expect becomes_true(10s, () => headline(tab) == "Your push")
  tab.press("h")
  expect becomes_true(10s, () => tab.count(css(".target.hinted")) == 1)
}

test "the page goes on pushing while a person has no push, until it wins" with test_tabs {
  tab = open_game(pushes: one_push_from_gold_stuck, rival: :comet)
  expect becomes_true(15s, () => headline(tab) == "Comet is King of the Egg!")
  expect tab.texts(css(".ending p")) == ["You fell below three boulders first, so Comet wins."]
  expect tab.count(css(".past .gold")) == 7 and tab.count(css(".past .teal")) == 9
}

test "two tabs that are both thinking make just one reply" with test_tabs {
  set_time_limit(120s)
  tab = open_game(pushes: crossroads, rival: :comet)
  other = open_second_tab()
  expect headline(tab) == "Comet is thinking…" and headline(other) == "Comet is thinking…"
  wait(5s)
  expect past(tab).size == 12 and past(other) == past(tab)
  expect headline(tab) == "Your push" and headline(other) == "Your push"
}

test "a rival's reply is dropped if another tab has undone the push, though this one hasn't heard"
    with test_tabs {
  tab = open_game(rival: :comet)
  start_push(tab, "E3-E2")
  expect becomes_true(10s, () => headline(tab) == "Comet is thinking…")
  undone = json.encode(record_of("", :comet))
  tab.store(:unsent, "game", undone, is_heard: false)
  wait(3s)
  expect tab.stored(:unsent, "game") == undone
  for it in [tab, open_second_tab()] {
    expect past(it) == ["No pushes yet."] and headline(it) == "Your push"
  }
}

// What a person can do to leave a position in which Pebble is to push, or has just pushed.
type Leaving = undo | new_game | another_push

fn leave(tab: BrowserTab, way: Leaving) {
  match way {
    :undo => tab.click("Undo")
    :new_game => for control in ["New game", "Two boulders", "Start"] { tab.click(control) }
    :another_push => {
      tab.click("Undo")
      start_push(tab, "C2-C1")
    }
  }

  wait(3s)
}

// A browser has no lock on its storage, so a slow tab's save can land at any time after it looked.
test "whatever a person does outlasts a reply that's saved after it" with test_tabs {
  set_time_limit(180s)
  tab = open_game(rival: :pebble)
  start_push(tab, "A2-A1")
  _ = push_number(tab, 2)
  reply = tab.stored(:unsent, "game")
  leave(tab, Leaving.all[each(0..Leaving.all.size)])
  shown = tab.screen()
  tab.store(:unsent, "game", reply)
  wait(3s)
  expect tab.screen() == shown
  tab.reload()
  expect tab.screen() == shown
}

test "whatever a person does in another tab outlasts a reply, whenever it goes unheard"
    with test_tabs {
  set_time_limit(180s)
  tab = open_game(rival: :pebble)
  start_push(tab, "A2-A1")
  wait(each(0ms, 600ms, 805ms))
  (record, pushes) = each(
    (record_of("", :friend, head_start: :two_boulders), "No pushes yet."),
    (record_of("C2-C1 C3-C2", :pebble), "Pebble C3 → C2, You C2 → C1"),
  )
  tab.store(:unsent, "game", json.encode(record), is_heard: false)
  wait(3s)
  expect tab.stored(:unsent, "game") == json.encode(record)
  expect past(tab).map(line => line.cut_text(" flung").0).join(", ") == pushes
}

test "a rival plays on while nothing can be saved" with test_tabs {
  tab = open_game(rival: :pebble)
  if each(false, true) {
    start_push(tab, "C2-C1")
    _ = push_number(tab, 2)
    tab.click("Undo")
  }

  tab.set_storage_full(true)
  start_push(tab, "A2-A1")
  expect push_number(tab, 2).starts_with("Pebble") and past(tab)[1] == "You A2 → A1"
}

test "a tab in the background doesn't reply in the middle of a person's wave" with test_tabs {
  set_time_limit(120s)
  tab = open_game(pushes: "E4-E5 B2-B1 E5-S B1-C1", rival: :pebble)
  open_second_tab().hide()
  start_push(tab, "A2-A1")
  wait(1500ms)
  expect headline(tab) == "Brisk! The spin flings off 2 gold and 2 teal"
}

// A random game against Pebble, up to a push of Gold's that has a wave, and a reply that has too.
fn game_ending_in_waves(seed: Int) -> Bout {
  var rng = random.new(seed)
  loop {
    var played = Bout(Setup { seed, rival: :pebble })
    while rng.choice(played.game.pushes()) is some(push) {
      reply =
        search.best_push(played.game, 1, seed + played.turns.size) else panic("the game is on")
      expect played.play(if played.is_pages_turn() { reply } else { push })
      if played.turns is [.., mine, its] and mine.side == :gold and its.side == :teal {
        if not mine.waves.is_empty() and not its.waves.is_empty() { return played }
      }
    }
  }
}

test "each tab shows every wave once and in order, whichever tab made the push" with test_tabs {
  set_time_limit(300s)
  played = game_ending_in_waves(each(0..3))
  [.., mine, its] = played.turns else panic("both sides have pushed")
  waves = (mine.waves + its.waves).map(words.wave)
  tabs = [open_saved(json.encode(played.undone().record())), open_second_tab()]
  for tab in tabs { tab.set_frame_rate(1) }
  start_push(tabs[1], "{short_name(mine.push.from)}-{short_name(mine.push.to)}")
  var seen = List.filled(2, List<Text>())
  for _ in 0..2 * (waves.size + 3) {
    wait(500ms)
    for number, tab in tabs {
      line = headline(tab)
      if seen[number].last() != line { seen[number].push(line) }
    }
  }

  for lines in seen {
    expect lines.filter(line => line.contains("flings")) == waves
  }
}

// A worker that starts, and then fails to search.
data FailingWorker {}

FailingWorker is Background {
  fn start(self) -> Background.start { :ready }

  fn best_push(self, _record: Record, _depth: Int, _seed: Int) -> Background.best_push {
    :unavailable
  }
}

test "if its worker fails, the page finds the same reply"
    with test_tabs, Background = FailingWorker {} {
  tab = open_game(pushes: crossroads, rival: :comet)
  expect push_number(tab, 12) == "Comet B4 → B5"
  expect Background.best_push.calls.size == 1
}

data StalledWorker {}

StalledWorker is Background {
  fn start(self) -> Background.start {
    _ = tasks.Notify().wait()
    :unavailable
  }

  fn best_push(self, _record: Record, _depth: Int, _seed: Int) -> Background.best_push {
    _ = tasks.Notify().wait()
    :unavailable
  }
}

test "the page replies though its worker's script never arrives"
    with test_tabs, Background = StalledWorker {} {
  tab = open_game(pushes: crossroads, rival: :comet)
  expect push_number(tab, 12) == "Comet B4 → B5"
}

test "nothing that searches waits long for a worker" with test_tabs, Background = StalledWorker {} {
  set_time_limit(120s)
  rival = Rival.all[each(0..Rival.all.size)]
  tab = open_game(pushes: crossroads, rival: rival)
  asked = Clock.now()
  tab.press("h")
  expect becomes_true(10s, () => past(tab).size == 12 or tab.count(css(".hinted")) == 1)
  expect Clock.now() - asked < 10s
}

// Under Classic, Comet would answer A3 → F3 here, and a hint C3 → C2.
test "a rival and a hint play by the game's rules" with test_tabs {
  set_time_limit(120s)
  pushes = "E3-E2 D4-D5 A2-A1 D5-E5 A1-F1"
  if each(true, false) {
    tab = open_game(pushes: pushes, rival: :comet, rules: :rough)
    expect push_number(tab, 6) == "Comet E5 → E4 shoved gold 2 to E3 flung 1 gold"
  } else {
    tab = open_game(pushes: pushes, rules: :rough)
    tab.click("Hint")
    expect becomes_true(10s, () => advice_on(tab).starts_with("E5 → E4 shoves gold 2 to E3, "))
  }
}

const pebble_setup =
  `"setup":{"seed":1,"rival":"pebble","first":"gold","rules":"classic","head_start":"even"}`

const first_act = `{"number":1,"record":{` + pebble_setup + `,"pushes":[{"from":9,"to":3}]}}`

const first_reply =
  `{` + pebble_setup + `,"pushes":[{"from":9,"to":3},{"from":13,"to":7}],"answers_act":1}`

test "a push is kept as an act, and the reply with that act's number" with test_tabs {
  tab = open_game(rival: :pebble)
  start_push(tab, "C2-C1")
  expect push_number(tab, 2) == "Pebble A3 → A2"
  expect tab.stored(:unsent, "game") == first_reply and tab.stored(:unsent, "act") == first_act
}

test "a page opens on a kept reply, unless there has been a later act" with test_tabs {
  undo = `{"number":2,"record":{` + pebble_setup + `,"pushes":[]}}`
  (act, pushes) = each((first_act, "Pebble A3 → A2, You C2 → C1"), (undo, "No pushes yet."))
  tab = open_saved(none)
  tab.store(:unsent, "game", first_reply, is_heard: false)
  tab.store(:unsent, "act", act, is_heard: false)
  tab.reload()
  expect past(tab).join(", ") == pushes and headline(tab) == "Your push"
}
