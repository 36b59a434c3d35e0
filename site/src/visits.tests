// Steps that the page tests share. They play on the planet that seed 1 deals:
//
//         A   B   C   D   E   F
//     2   g3  t2  g2      g2
//     3   t1  t1  t1  g1  g1  g1
//     4       t2      t3  g2  t2
import json
import test_tabs { BrowserTab, css, open_blank_tab, wait }
import ./bout { Record, Setup }
import ./head_start { HeadStart }
import ./pile { Side }
import ./rival { Rival }
import ./rule_set { RuleSet }
import ./sketches { cell_named, push_of }

// After these pushes, Teal's best one is different at each depth from 1 to 6.
pub const crossroads = "E2-E1 A3-B3 C2-C3 B2-A2 E1-N D4-D3 F3-F4 A2-F2 A2-A1 F2-A2 N-D1"

// A saved game that has these pushes, such as "A2-A1 D4-D5".
pub fn record_of(
  pushes: Str,
  rival: Rival,
  rules: RuleSet = :classic,
  head_start: HeadStart = :even,
  first: Side = :gold,
) -> Record {
  setup = Setup { seed: 1, rival, first, rules, head_start }
  Record { setup, pushes: pushes.words().list().map(push_of) }
}

pub fn open_game(
  pushes: Str = "",
  rival: Rival = :friend,
  rules: RuleSet = :classic,
  head_start: HeadStart = :even,
  first: Side = :gold,
) -> BrowserTab {
  open_saved(
    json.encode(record_of(pushes, rival, rules: rules, head_start: head_start, first: first))
  )
}

// This saves where earlier versions did, since a blank tab can't write to `:unsent`.
pub fn open_saved(text: Str?) -> BrowserTab {
  tab = open_blank_tab()
  tab.store(:local, "game", text)
  tab.set_frame_rate(4)
  tab.visit("/")
  tab
}

pub fn square(name: Str) -> Text { css("#cell-{cell_named(name)}") }

pub fn start_push(tab: BrowserTab, push: Str) {
  for name in push.split('-') { tab.click(square(name)) }
}

// Waits long enough for a push that flings nothing off.
pub fn make_pushes(tab: BrowserTab, pushes: Str) {
  for push in pushes.words() {
    start_push(tab, push)
    wait(450ms)
  }
}

pub fn headline(tab: BrowserTab) -> Text { tab.texts(css(".scores h2")).join("") }

pub fn rules_on(tab: BrowserTab) -> Text { tab.texts(css(".rule-set")).join("") }

pub fn scores(tab: BrowserTab) -> Text { tab.texts(css(".score")).join(", ") }

pub fn past(tab: BrowserTab) -> List<Text> { tab.texts(css(".past li")) }

pub fn advice_on(tab: BrowserTab) -> Text { tab.texts(css(".advice")).join("") }

// The push that the advice describes, such as "A2 → A1".
pub fn forecast_on(tab: BrowserTab) -> Text? {
  advice = advice_on(tab)
  if advice.contains("→") { advice.cut_text(" flings off ").0.cut_text(" shoves ").0 } else { none }
}

// What the list should say after Gold's first push, if that's the one that's forecast.
pub fn listing_foreseen(tab: BrowserTab) -> Text {
  if forecast_on(tab) is none { return "No pushes yet." }
  push = advice_on(tab).cut_text(" flings off ").0
  "Gold {push.replace(" shoves ", " shoved ").replace(", and", "")}"
}
