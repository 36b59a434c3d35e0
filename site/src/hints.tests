import test_tabs { becomes_true, css, wait }
import ./known_games { crossroads }
import ./visits { advice_on, headline, open_game }

with test_tabs

test "a hint points out a push, and doesn't make it" {
  tab = open_game()
  tab.click("Hint")
  expect becomes_true(10s, () => tab.count(css(".target.hinted")) == 1)
  expect headline(tab) == "Gold to push" and tab.is_focused("Hint")
  tab.click(css(".hinted"))
  wait(500ms)
  expect headline(tab) == "Teal to push" and tab.count(css(".hinted")) == 0
}

test "a hint looks four pushes ahead" {
  tab = open_game(pushes: crossroads)
  tab.click("Hint")
  expect becomes_true(10s, () => tab.count(css(".hinted")) == 1)
  expect advice_on(tab).starts_with("A2 → F2 ")
}

test "a hint doesn't outlast the position that it was for" {
  tab = open_game(pushes: "E3-E2")
  tab.click("Hint")
  tab.click("Undo")
  wait(2s)
  expect tab.count(css(".hinted")) == 0
}

test "the hint's key doesn't hand a person the page's boulder" {
  tab = open_game(pushes: crossroads, rival: :comet)
  tab.press("h")
  wait(100ms)
  expect headline(tab) == "Comet is thinking…" and tab.count(css(".target")) == 0
  expect becomes_true(10s, () => headline(tab) == "Your push")
  tab.press("h")
  expect becomes_true(10s, () => tab.count(css(".target.hinted")) == 1)
}
