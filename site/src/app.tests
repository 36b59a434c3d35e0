import test_tabs { becomes_true, css, wait }
import ./visits { advice_on, headline, open_game, open_saved, past, push_number, scores, square }

with test_tabs

const style_sheet: Str = embed "../style.css"

test "a first visit can make README.md's first push" {
  tab = open_saved(none)
  expect scores(tab) == "You 7 aboard, Comet 7 aboard" and headline(tab) == "Your push"
  column = if tab.name_of(square("E3")).contains("gold 1") { "E" } else { "B" }
  tab.click(square("{column}3"))
  expect tab.count(css(".target")) == 4 and tab.has_text(css(".total"), "Total 184 ")
  tab.hover(square("{column}2"))
  expect advice_on(tab)
    == "{column}3 → {column}2 flings off nothing. The total ends on 181, which is Drifting."
  tab.click(square("{column}2"))
  expect tab.has_text(css(".total"), "Total 181 ") and push_number(tab, 2).starts_with("Comet ")
}

test "the shortcuts work, but not from behind the rules" {
  tab = open_game(pushes: "E3-E2")
  tab.press("?")
  expect tab.is_visible("How to play")
  tab.press("u")
  tab.click("Got it")
  expect headline(tab) == "Teal to push" and not tab.is_visible("How to play")
  tab.press("u")
  expect headline(tab) == "Gold to push"
}

test "U takes back one push, even if it's held a little too long" {
  tab = open_game(pushes: "E2-E1 A3-B3 C2-C3")
  tab.key_down("u")
  for _ in 0..3 { tab.key_repeat("u") }
  expect past(tab) == ["Teal A3 → B3", "Gold E2 → E1"]
}

test "holding any shortcut does no more than pressing it" {
  set_time_limit(120s)
  key = commands[each(0..commands.size)].keys
  tab = open_game(pushes: "E2-E1 A3-B3 C2-C3")
  before = tab.screen()
  tab.key_down(key)
  expect becomes_true(10s, () => tab.screen() != before)
  pressed = tab.screen()
  for _ in 0..3 { tab.key_repeat(key) }
  wait(1s)
  expect tab.screen() == pressed
}

// Stet draws its notices outside `main`, in colors of their own. A test can read only a canvas's
// colors, so this one reads the rules.
test "no background of the page's gets behind a notice's text" {
  for rule in style_sheet.split('}') {
    (before, some(body)) = rule.cut_last('{') else continue
    if not body.contains("background") { continue }
    selector = before.lines().last() else panic("a rule has a selector")
    expect [".", ":root", "main"].any(start => selector.trim().starts_with(start))
  }
}

test "random use never breaks the page" {
  set_time_limit(180s)
  expect open_game(rival: :pebble).run_random_steps(60) succeeds
}
