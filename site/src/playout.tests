import json
import random
import test_tabs { css, wait }
import ./bout { Bout, Setup }
import ./search
import ./sketches { short_name }
import ./visits {
  advice_on, headline, open_game, open_saved, open_second_tab, past, scores, start_push,
}
import ./words

with test_tabs

test "a push can be undone while it rolls, and is listed once it has stopped" {
  tab = open_game()
  start_push(tab, "C2-C1")
  expect headline(tab) == "Rolling…" and past(tab) == ["No pushes yet."]
  expect tab.is_disabled("Hint") and tab.is_enabled("Undo")
  wait(1s)
  expect headline(tab) == "Teal to push" and past(tab) == ["Gold C2 → C1"]
  expect advice_on(tab).starts_with("Pick a teal boulder.")
}

test "a wave is shown after its push, and nobody can move until it's over" {
  tab = open_game(pushes: "E3-E2")
  start_push(tab, "D4-D5")
  expect headline(tab) == "Over the limit…" and scores(tab) == "Gold 7 aboard, Teal 7 aboard"
  start_push(tab, "A2-A1")
  wait(1100ms)
  expect headline(tab) == "Turning! The spin flings off 1 teal"
  wait(1s)
  expect headline(tab) == "Gold to push" and scores(tab) == "Gold 7 aboard, Teal 6 aboard"
  expect tab.texts(css(".chart .stacks_only")) == ["6", "6"]
}

test "a wave that's undone before it starts is never shown" {
  tab = open_game(pushes: "E3-E2")
  start_push(tab, "D4-D5")
  tab.click("Undo")
  wait(1500ms)
  expect headline(tab) == "Teal to push"
}

test "a tab in the background doesn't reply in the middle of a person's wave" {
  set_time_limit(120s)
  tab = open_game(pushes: "E4-E5 B2-B1 E5-S B1-C1", rival: :pebble)
  open_second_tab().hide()
  start_push(tab, "A2-A1")
  wait(1500ms)
  expect headline(tab) == "Brisk! The spin flings off 2 gold and 2 teal"
}

// A random game against Pebble, up to a push of Gold's that has a wave, and a reply that has too.
fn game_ending_in_waves(seed: Int) -> Bout {
  var rng = random.new(seed)
  loop {
    var played = Bout(Setup { seed, rival: :pebble })
    while rng.choice(played.game.pushes()) is some(push) {
      reply =
        search.best_push(played.game, 1, seed + played.turns.size) else panic("the game is on")
      expect played.play(if played.is_pages_turn() { reply } else { push })
      if played.turns is [.., mine, its] and mine.side == :gold and its.side == :teal {
        if not mine.waves.is_empty() and not its.waves.is_empty() { return played }
      }
    }
  }
}

test "each tab shows every wave once and in order, whichever tab made the push" {
  set_time_limit(300s)
  played = game_ending_in_waves(each(0..3))
  [.., mine, its] = played.turns else panic("both sides have pushed")
  waves = (mine.waves + its.waves).map(words.wave)
  tabs = [open_saved(json.encode(played.undone().record())), open_second_tab()]
  for tab in tabs { tab.set_frame_rate(1) }
  start_push(tabs[1], "{short_name(mine.push.from)}-{short_name(mine.push.to)}")
  var seen = List.filled(2, List<Text>())
  for _ in 0..2 * (waves.size + 3) {
    wait(500ms)
    for number, tab in tabs {
      line = headline(tab)
      if seen[number].last() != line { seen[number].push(line) }
    }
  }

  for lines in seen {
    expect lines.filter(line => line.contains("flings")) == waves
  }
}
