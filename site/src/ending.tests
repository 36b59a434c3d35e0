import test_tabs { css, wait }
import ./known_games { drawn, one_push_from_a_draw, one_push_from_golds_win, won_by_gold }
import ./rule_set { RuleSet }
import ./visits { advice_on, headline, open_game, past, rules_on, scores, square }

with test_tabs

test "a game is won by a chain of waves, and another can begin" {
  tab = open_game(pushes: one_push_from_golds_win)
  tab.click(square("D4"))
  tab.hover(square("D3"))

  // That leaves 2 × 1 + 3 × 3 + 2 × 3 + 2 × 3 of boulders, and 84 of ice.
  expect advice_on(tab)
    == "D4 → D3 flings off 2 teal in 2 waves. The total ends on 107, which is Whirling. Gold wins."
  expect tab.count(css(".doomed")) == 2 and tab.has_text(square("B4"), "×")
  tab.click(square("D3"))
  wait(1500ms)
  expect scores(tab) == "Gold 3 aboard, Teal 3 aboard" and not tab.is_visible("Play again")
  wait(2s)
  expect headline(tab) == "Gold is King of the Egg!" and tab.is_disabled("Hint")
  expect tab.is_visible("Teal fell below three boulders first, so Gold wins.")
  expect tab.count(css(".pips .teal.gone")) == 5 and tab.count(css(".chart .lost")) == 6
  tab.click("Play again")
  expect headline(tab) == "Gold to push" and scores(tab) == "Gold 7 aboard, Teal 7 aboard"
}

test "a person who beats the page is told so, and plays the same rival again" {
  tab = open_game(pushes: won_by_gold, rival: :haumea)
  expect headline(tab) == "You are King of the Egg!"
  expect tab.texts(css(".ending p")) == ["You win, as Haumea fell below three boulders first."]
  tab.click("Play again")
  expect headline(tab) == "Your push" and scores(tab) == "You 7 aboard, Haumea 7 aboard"
}

test "a drawn game says why" {
  tab = open_game(pushes: drawn)
  expect headline(tab) == "It’s a draw"
  expect tab.has_text(css(".ending"), "One wave took both sides below three")
}

test "a draw is forecast, and ends with no crown" {
  tab = open_game(pushes: one_push_from_a_draw)
  tab.click(square("F4"))
  tab.hover(square("F3"))
  expect advice_on(tab)
    == "F4 → F3 flings off 1 gold and 3 teal in 2 waves. The total ends on 100, which is Whirling. "
      + "It’s a draw."
  tab.click(square("F3"))
  wait(4s)
  expect tab.count(css(".ending")) == 1 and tab.count(css(".crown")) == 0
  expect advice_on(tab) == "The game is over. Play again, or undo to try another ending."
}

test "a game that's over warns of no next band, until it's undone" {
  tab = open_game(pushes: won_by_gold, rules: each(RuleSet.classic, RuleSet.rough))
  expect tab.count(css(".risk, .margin, .boil")) == 0
  expect tab.name_of(square("A2")) == "A2, distance 3, gold 3"
  tab.click("Undo")
  expect tab.count(css(".chart .risk")) > 0 and tab.has_text(css(".margin"), "less to reach")
}

test "Play again keeps the rules" {
  rules = each(RuleSet.classic, RuleSet.rough)
  tab = open_game(pushes: won_by_gold, rules: rules)
  tab.click("Play again")
  expect rules_on(tab) == "{rules.title} rules" and past(tab) == ["No pushes yet."]
}

test "Play again keeps the side that pushes first" {
  tab = open_game(pushes: "B4-B5 A2-A1 B2-B3 E4-E3", first: :teal)
  expect headline(tab) == "Teal is King of the Egg!" and tab.count(css(".crown.teal")) == 1
  tab.click("Play again")
  expect headline(tab) == "Teal to push" and past(tab) == ["No pushes yet."]
  tab.click("New game")
  expect tab.is_checked("Teal pushes first")
}
