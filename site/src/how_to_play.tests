import test_tabs { css }
import ./visits { open_game }

with test_tabs

test "How to play explains both sets of rules" {
  tab = open_game()
  tab.click("Rules")
  expect tab.texts(css(".rules h3")).starts_with(["Classic", "Rough"])
  expect tab.has_text(css(".rules"), "knocks it to the cell beyond")
  expect tab.has_text(css(".rules"), "below 100 boils off 2 ice")
}

test "How to play explains a head start" {
  tab = open_game()
  tab.click("Rules")
  expect tab.has_text(css(".rules"), "With One boulder, Teal starts without its 3.")
  expect tab.has_text(css(".rules"), "also without the 2 that’s nearest the axis")
}
