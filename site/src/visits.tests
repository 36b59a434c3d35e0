// Steps that the page tests share. They play on the planet that seed 1 deals:
//
//         A   B   C   D   E   F
//     2   g3  t2  g2      g2
//     3   t1  t1  t1  g1  g1  g1
//     4       t2      t3  g2  t2
import json
import test_tabs { BrowserTab, becomes_true, css, open_blank_tab, wait }
import ./bout { Record, Setup }
import ./head_start { HeadStart }
import ./pile { Side }
import ./rival { Rival }
import ./rule_set { RuleSet }
import ./sketches { cell_named, push_of }

// What a tab opens on. It's otherwise 1280 by 800, with a mouse.
pub data Device {
  size: (Int, Int)? = none,
  has_touch_screen: Bool = false,
  reduces_motion: Bool = false,
}

pub const calm_device = Device { reduces_motion: true }

// A saved game that has these pushes, such as "A2-A1 D4-D5".
pub fn record_of(
  pushes: Str,
  rival: Rival,
  rules: RuleSet = :classic,
  head_start: HeadStart = :even,
  first: Side = :gold,
) -> Record {
  setup = Setup { seed: 1, rival, first, rules, head_start }
  Record { setup, pushes: pushes.words().list().map(push_of) }
}

pub fn open_game(
  pushes: Str = "",
  rival: Rival = :friend,
  rules: RuleSet = :classic,
  head_start: HeadStart = :even,
  first: Side = :gold,
  device: Device = Device {},
) -> BrowserTab {
  record = record_of(pushes, rival, rules: rules, head_start: head_start, first: first)
  open_saved(json.encode(record), device: device)
}

// This saves where earlier versions did, since a blank tab can't write to `:unsent`.
pub fn open_saved(text: Str?, device: Device = Device {}) -> BrowserTab {
  tab = open_blank_tab()
  tab.store(:local, "game", text)
  load_page(tab, device)
  tab
}

// It shares the first tab's storage.
pub fn open_second_tab() -> BrowserTab {
  tab = open_blank_tab()
  load_page(tab, Device {})
  tab
}

// Every frame has to be painted, so a test is quicker with few.
fn load_page(tab: BrowserTab, device: Device) {
  if device.size is some((width, height)) { tab.resize(width, height) }
  if device.has_touch_screen { tab.add_touch_screen() }
  if device.reduces_motion { tab.set_reduced_motion(true) }
  tab.set_frame_rate(4)
  tab.visit("/")
}

pub fn square(name: Str) -> Text { css("#cell-{cell_named(name)}") }

pub fn start_push(tab: BrowserTab, push: Str) {
  for name in push.split('-') { tab.click(square(name)) }
}

// Waits long enough for a push that flings nothing off.
pub fn make_pushes(tab: BrowserTab, pushes: Str) {
  for push in pushes.words() {
    start_push(tab, push)
    wait(450ms)
  }
}

pub fn headline(tab: BrowserTab) -> Text { tab.texts(css(".scores h2")).join("") }

pub fn rules_on(tab: BrowserTab) -> Text { tab.texts(css(".rule-set")).join("") }

pub fn scores(tab: BrowserTab) -> Text { tab.texts(css(".score")).join(", ") }

pub fn past(tab: BrowserTab) -> List<Text> { tab.texts(css(".past li")) }

// Waits until the page lists this many pushes, and gives the latest.
pub fn push_number(tab: BrowserTab, number: Int) -> Text {
  expect becomes_true(10s, () => past(tab).size == number)
  past(tab)[0]
}

pub fn advice_on(tab: BrowserTab) -> Text { tab.texts(css(".advice")).join("") }

// The push that the advice describes, such as "A2 → A1".
pub fn forecast_on(tab: BrowserTab) -> Text? {
  advice = advice_on(tab)
  if advice.contains("→") { advice.cut_text(" flings off ").0.cut_text(" shoves ").0 } else { none }
}

// What the list should say after Gold's first push, if that's the one that's forecast.
pub fn listing_foreseen(tab: BrowserTab) -> Text {
  if forecast_on(tab) is none { return "No pushes yet." }
  push = advice_on(tab).cut_text(" flings off ").0
  "Gold {push.replace(" shoves ", " shoved ").replace(", and", "")}"
}
