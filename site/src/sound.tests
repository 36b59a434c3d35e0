import test_tabs
import ./visits { open_game, open_second_tab }

with test_tabs

test "muting is remembered" {
  tab = open_game()
  tab.click("Mute")
  tab.reload()
  expect tab.is_visible("Unmute")
}

test "muting one tab mutes another" {
  tab = open_game()
  other = open_second_tab()
  expect other.is_visible("Mute")
  tab.click("Mute")
  expect other.is_visible("Unmute")
}
