import test_tabs { css }
import ./visits { headline, make_pushes, open_game, square, start_push }

with test_tabs

test "a boulder is picked, pushed and stacked" {
  tab = open_game()
  expect headline(tab) == "Gold to push"
  expect tab.texts(css(".chart .gold")) == ["3", "2", "2", "1", "1", "1", "2"]
  expect tab.name_of(square("E3")) == "E3, distance 6, gold 1, at risk"
  make_pushes(tab, "A2-B2")
  expect tab.name_of(square("A2")) == "A2, distance 3, empty"
  expect tab.name_of(square("B2")) == "B2, distance 4, gold 3 on teal 2"
  expect headline(tab) == "Teal to push"
  tab.click(square("B2"))
  expect tab.count(css(".target")) == 0
}

test "stray clicks push nothing" {
  tab = open_game()
  for clicks in ["B2-B1", "A2-A2", "A2-N"] {
    start_push(tab, clicks)
    expect tab.count(css(".target")) == 0 and headline(tab) == "Gold to push"
  }

  tab.click(square("A2"))
  expect tab.count(css(".target")) == 4
  tab.press("escape")
  expect tab.count(css(".target")) == 0
}
