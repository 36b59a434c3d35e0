import test_tabs { becomes_true, css, wait }
import ./known_games { crossroads, one_push_from_gold_stuck }
import ./rival { Rival }
import ./visits {
  advice_on, headline, make_pushes, open_game, past, push_number, scores, square, start_push,
}

with test_tabs

test "the page takes its turn, and sheds a boulder that was left on a tip" {
  tab = open_game(pushes: "A2-B2 B3-A3", rival: :pebble)
  expect headline(tab) == "Your push"
  make_pushes(tab, "B2-B1")
  expect headline(tab) == "Pebble is thinking…"
  tab.click(square("D4"))
  expect tab.count(css(".target")) == 0
  expect becomes_true(10s, () => headline(tab) == "Your push")
  expect scores(tab) == "You 6 aboard, Pebble 7 aboard"
}

test "each rival looks as far ahead as it says" {
  set_time_limit(120s)
  (rival, answer) = each(
    (Rival.pebble, "Pebble A2 → A1"),
    (Rival.comet, "Comet B4 → B5"),
    (Rival.haumea, "Haumea A2 → A3"),
  )
  expect push_number(open_game(pushes: crossroads, rival: rival), 12) == answer
}

// Under Classic, Comet would answer A3 → F3 here, and a hint C3 → C2.
test "a rival and a hint play by the game's rules" {
  set_time_limit(120s)
  pushes = "E3-E2 D4-D5 A2-A1 D5-E5 A1-F1"
  if each(true, false) {
    tab = open_game(pushes: pushes, rival: :comet, rules: :rough)
    expect push_number(tab, 6) == "Comet E5 → E4 shoved gold 2 to E3 flung 1 gold"
  } else {
    tab = open_game(pushes: pushes, rules: :rough)
    tab.click("Hint")
    expect becomes_true(10s, () => advice_on(tab).starts_with("E5 → E4 shoves gold 2 to E3, "))
  }
}

test "the page goes on pushing while a person has no push, until it wins" {
  tab = open_game(pushes: one_push_from_gold_stuck, rival: :comet)
  expect becomes_true(15s, () => headline(tab) == "Comet is King of the Egg!")
  expect tab.texts(css(".ending p")) == ["You fell below three boulders first, so Comet wins."]
  expect tab.count(css(".past .gold")) == 7 and tab.count(css(".past .teal")) == 9
}

test "Undo takes back the page's reply too, and stops one that's on its way" {
  set_time_limit(120s)
  tab = open_game(rival: :comet)
  for pause in [0ms, 500ms, 5s] {
    start_push(tab, "A2-A1")
    wait(pause)
    tab.click("Undo")
    wait(3s)
    expect headline(tab) == "Your push" and past(tab) == ["No pushes yet."]
  }

  tab.reload()
  expect tab.is_disabled("Undo")
}

test "between friends, Undo takes back one push, even in the middle of its wave" {
  tab = open_game(pushes: "E3-E2")
  start_push(tab, "D4-D5")
  wait(1100ms)
  tab.click("Undo")
  expect headline(tab) == "Teal to push" and scores(tab) == "Gold 7 aboard, Teal 7 aboard"
}
