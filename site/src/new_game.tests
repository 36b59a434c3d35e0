import test_tabs { becomes_true, css, role, wait }
import ./known_games { drawn, one_push_from_a_draw, one_push_from_golds_win, won_by_gold }
import ./visits {
  advice_on, headline, open_game, open_saved, past, rules_on, scores, square, start_push,
}

with test_tabs

test "a new game can have another rival, who pushes first" {
  tab = open_game(pushes: "E3-E2")
  start_push(tab, "D4-D5")
  for control in ["New game", "Haumea", "Teal pushes first", "Start"] { tab.click(control) }
  expect headline(tab) == "Haumea is thinking…"
  expect becomes_true(10s, () => headline(tab) == "Your push")
  expect past(tab).size == 1 and tab.is_disabled("Undo")
  expect scores(tab) == "You 7 aboard, Haumea 7 aboard"
}

test "the keyboard starts on the rival that's chosen" {
  set_time_limit(120s)
  rival = Rival.all[each(0..Rival.all.size)]
  tab = open_game(rival: rival)
  tab.press("n")
  expect tab.is_checked(role(:radio, rival.title)) and tab.is_focused(role(:radio, rival.title))
}

test "Cancel leaves the game as it was" {
  tab = open_game(pushes: "E3-E2")
  for control in ["New game", "Pebble", "Rough", "Cancel"] { tab.click(control) }
  expect rules_on(tab) == "Classic rules"
  expect headline(tab) == "Teal to push" and past(tab) == ["Gold E3 → E2"]
}

test "a game is won by a chain of waves, and another can begin" {
  tab = open_game(pushes: one_push_from_golds_win)
  tab.click(square("D4"))
  tab.hover(square("D3"))

  // That leaves 2 × 1 + 3 × 3 + 2 × 3 + 2 × 3 of boulders, and 84 of ice.
  expect advice_on(tab)
    == "D4 → D3 flings off 2 teal in 2 waves. The total ends on 107, which is Whirling. Gold wins."
  expect tab.count(css(".doomed")) == 2 and tab.has_text(square("B4"), "×")
  tab.click(square("D3"))
  wait(1500ms)
  expect scores(tab) == "Gold 3 aboard, Teal 3 aboard" and not tab.is_visible("Play again")
  wait(2s)
  expect headline(tab) == "Gold is King of the Egg!" and tab.is_disabled("Hint")
  expect tab.is_visible("Teal fell below three boulders first, so Gold wins.")
  expect tab.count(css(".pips .teal.gone")) == 5 and tab.count(css(".chart .lost")) == 6
  tab.click("Play again")
  expect headline(tab) == "Gold to push" and scores(tab) == "Gold 7 aboard, Teal 7 aboard"
}

test "a drawn game says why" {
  tab = open_game(pushes: drawn)
  expect headline(tab) == "It’s a draw"
  expect tab.has_text(css(".ending"), "One wave took both sides below three")
}

test "each new game has its own deal, which outlasts a reload" {
  tab = open_game(pushes: "E3-E2")
  for _ in 0..2 {
    before = tab.texts(css(".chart .square"))
    for control in ["New game", "Start"] { tab.click(control) }
    dealt = tab.texts(css(".chart .square"))
    tab.reload()
    expect dealt != before and tab.texts(css(".chart .square")) == dealt
  }
}

test "a person who beats the page is told so, and plays the same rival again" {
  tab = open_game(pushes: won_by_gold, rival: :haumea)
  expect headline(tab) == "You are King of the Egg!"
  expect tab.texts(css(".ending p")) == ["You win, as Haumea fell below three boulders first."]
  tab.click("Play again")
  expect headline(tab) == "Your push" and scores(tab) == "You 7 aboard, Haumea 7 aboard"
}

test "a first visit gets Rough, and a game that was saved earlier is Classic" {
  expect rules_on(open_saved(none)) == "Rough rules"
  tab = open_saved(`{"setup":{"seed":1,"rival":"friend"},"pushes":[{"from":7,"to":8}]}`)
  expect rules_on(tab) == "Classic rules" and tab.has_text(css(".total"), "Total 186 ")
}

test "the dialog starts on the present rules, and can start a game with the others" {
  set_time_limit(120s)
  (present, other) = each((RuleSet.classic, RuleSet.rough), (RuleSet.rough, RuleSet.classic))
  tab = open_game(rules: present)
  tab.click("New game")
  expect tab.is_checked(role(:radio, present.title))
    and not tab.is_checked(role(:radio, other.title))
  expect RuleSet.all.all(rules => tab.is_visible(rules.blurb))
  for control in [other.title, "Start"] { tab.click(control) }
  expect rules_on(tab) == "{other.title} rules"
  tab.reload()
  expect rules_on(tab) == "{other.title} rules"
}

test "Play again keeps the rules" {
  rules = each(RuleSet.classic, RuleSet.rough)
  tab = open_game(pushes: won_by_gold, rules: rules)
  tab.click("Play again")
  expect rules_on(tab) == "{rules.title} rules" and past(tab) == ["No pushes yet."]
}

test "the ending's banner covers neither the planet nor the map" {
  set_time_limit(120s)
  tab = open_game(pushes: won_by_gold, rival: :haumea)
  for (width, height) in [(1280, 800), (390, 800), (844, 390)] {
    tab.resize(width, height)
    (banner, canvas) = (tab.bounding_box(css(".ending")), tab.bounding_box(css("canvas")))
    expect not banner.overlaps(canvas) and not banner.overlaps(tab.bounding_box(css(".chart")))
    expect canvas.height >= 90.0 and banner.y + banner.height <= F64(height)
  }
}

test "a game that's over warns of no next band, until it's undone" {
  tab = open_game(pushes: won_by_gold, rules: each(RuleSet.classic, RuleSet.rough))
  expect tab.count(css(".risk, .margin, .boil")) == 0
  expect tab.name_of(square("A2")) == "A2, distance 3, gold 3"
  tab.click("Undo")
  expect tab.count(css(".chart .risk")) > 0 and tab.has_text(css(".margin"), "less to reach")
}

test "a draw is forecast, and ends with no crown" {
  tab = open_game(pushes: one_push_from_a_draw)
  tab.click(square("F4"))
  tab.hover(square("F3"))
  expect advice_on(tab)
    == "F4 → F3 flings off 1 gold and 3 teal in 2 waves. The total ends on 100, which is Whirling. "
      + "It’s a draw."
  tab.click(square("F3"))
  wait(4s)
  expect tab.count(css(".ending")) == 1 and tab.count(css(".crown")) == 0
  expect advice_on(tab) == "The game is over. Play again, or undo to try another ending."
}

test "Play again keeps the side that pushes first" {
  tab = open_game(pushes: "B4-B5 A2-A1 B2-B3 E4-E3", first: :teal)
  expect headline(tab) == "Teal is King of the Egg!" and tab.count(css(".crown.teal")) == 1
  tab.click("Play again")
  expect headline(tab) == "Teal to push" and past(tab) == ["No pushes yet."]
  tab.click("New game")
  expect tab.is_checked("Teal pushes first")
}
