import test_tabs { becomes_true, css, role }
import ./visits { headline, open_game, open_saved, past, rules_on, scores, start_push }

with test_tabs

test "a new game can have another rival, who pushes first" {
  tab = open_game(pushes: "E3-E2")
  start_push(tab, "D4-D5")
  for control in ["New game", "Haumea", "Teal pushes first", "Start"] { tab.click(control) }
  expect headline(tab) == "Haumea is thinking…"
  expect becomes_true(10s, () => headline(tab) == "Your push")
  expect past(tab).size == 1 and tab.is_disabled("Undo")
  expect scores(tab) == "You 7 aboard, Haumea 7 aboard"
}

test "the keyboard starts on the rival that's chosen" {
  set_time_limit(120s)
  rival = Rival.all[each(0..Rival.all.size)]
  tab = open_game(rival: rival)
  tab.press("n")
  expect tab.is_checked(role(:radio, rival.title)) and tab.is_focused(role(:radio, rival.title))
}

test "Cancel leaves the game as it was" {
  tab = open_game(pushes: "E3-E2")
  for control in ["New game", "Pebble", "Rough", "Cancel"] { tab.click(control) }
  expect rules_on(tab) == "Classic rules"
  expect headline(tab) == "Teal to push" and past(tab) == ["Gold E3 → E2"]
}

test "each new game has its own deal, which outlasts a reload" {
  tab = open_game(pushes: "E3-E2")
  for _ in 0..2 {
    before = tab.texts(css(".chart .square"))
    for control in ["New game", "Start"] { tab.click(control) }
    dealt = tab.texts(css(".chart .square"))
    tab.reload()
    expect dealt != before and tab.texts(css(".chart .square")) == dealt
  }
}

test "a first visit gets Rough, and a game that was saved earlier is Classic" {
  expect rules_on(open_saved(none)) == "Rough rules"
  tab = open_saved(`{"setup":{"seed":1,"rival":"friend"},"pushes":[{"from":7,"to":8}]}`)
  expect rules_on(tab) == "Classic rules" and tab.has_text(css(".total"), "Total 186 ")
}

test "the dialog starts on the present rules, and can start a game with the others" {
  set_time_limit(120s)
  (present, other) = each((RuleSet.classic, RuleSet.rough), (RuleSet.rough, RuleSet.classic))
  tab = open_game(rules: present)
  tab.click("New game")
  expect tab.is_checked(role(:radio, present.title))
    and not tab.is_checked(role(:radio, other.title))
  expect RuleSet.all.all(rules => tab.is_visible(rules.blurb))
  for control in [other.title, "Start"] { tab.click(control) }
  expect rules_on(tab) == "{other.title} rules"
  tab.reload()
  expect rules_on(tab) == "{other.title} rules"
}
