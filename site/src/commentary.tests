import test_tabs { css, wait }
import ./visits { advice_on, open_game, past, square }

with test_tabs

test "each push is forecast, and is listed once it has played out" {
  tab = open_game(pushes: "E3-E2")
  tab.click(square("D4"))

  // These are D3, C4, E4 and D5.
  expect tab.texts(css(".outcome")) == ["186", "180", "183", "−1 168"]
  expect tab.texts(css(".outcome .teal")) == ["−1"]
  tab.hover(square("C4"))
  expect advice_on(tab) == "D4 → C4 flings off nothing. The total ends on 180, which is Drifting."
  tab.focus(square("D5"))
  expect advice_on(tab) == "D4 → D5 flings off 1 teal. The total ends on 168, which is Turning."
  tab.press("enter")
  expect past(tab) == ["Gold E3 → E2"]
  wait(3s)
  expect past(tab) == ["Teal D4 → D5 flung 1 teal", "Gold E3 → E2"]
}

test "a missed turn is explained" {
  tab = open_game(
    pushes: "D3-C3 F4-F3 E4-F4 B4-B5 F4-F5 A3-A2 C3-B3 B5-C5 F5-S B2-C2 S-D5 F3-A3 D5-S C5-S"
  )
  expect advice_on(tab) == "Gold has no boulder that can move, so Teal pushes again."
}
