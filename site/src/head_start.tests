import test_tabs { BrowserTab, becomes_true, css, role, wait }
import ./visits {
  Device, headline, open_game, open_saved, open_second_tab, past, scores, square, start_push,
}

with test_tabs

fn total_on(tab: BrowserTab) -> Text { tab.texts(css(".total")).join("") }

fn terms_on(tab: BrowserTab) -> List<Text> { tab.texts(css(".terms p")) }

// Gives the title of the head start that the dialog opens on.
fn chosen_in_dialog(tab: BrowserTab) -> Text {
  tab.click("New game")
  checked = HeadStart.all.filter(it => tab.is_checked(role(:radio, it.title)))
  tab.click("Cancel")
  checked.map(it => it.title).join(", ")
}

test "with One boulder, D4 is empty, and no boulder shows as lost" {
  tab = open_game(head_start: :one_boulder)
  expect tab.name_of(square("D4")) == "D4, distance 3, empty"
  expect tab.texts(css(".chart .teal")) == ["2", "1", "1", "1", "2", "2"]
  expect scores(tab) == "Gold 7 aboard, Teal 6 aboard"
  expect (tab.count(css(".pips .gold")), tab.count(css(".pips .teal"))) == (7, 6)
  expect tab.count(css(".gone")) == 0
  expect total_on(tab) == "Total 175 = boulders 85 + ice 90"
  expect tab.texts(css(`.band[aria-current="true"] b`)) == ["Drifting"]
}

test "with Two boulders, Gold still starts with all seven, and a boulder that's lost shows" {
  tab = open_game(head_start: :two_boulders)
  expect scores(tab) == "Gold 7 aboard, Teal 5 aboard" and tab.count(css(".gone")) == 0
  expect total_on(tab) == "Total 175 = boulders 79 + ice 96"
  start_push(tab, "E3-E2")
  wait(3s)
  expect scores(tab) == "Gold 7 aboard, Teal 4 aboard"
  expect tab.count(css(".pips .teal")) == 5 and tab.count(css(".gone")) == 1
}

test "a head start outlasts a reload, shows in a second tab, and is there after Undo" {
  set_time_limit(120s)
  tab = open_game(head_start: :one_boulder)
  dealt = tab.texts(css(".square"))
  start_push(tab, "E4-D4")
  tab.reload()
  other = open_second_tab()
  for it in [tab, other] {
    expect it.name_of(square("D4")) == "D4, distance 3, gold 2"
    expect past(it) == ["Gold E4 → D4 flung 1 gold and 1 teal"]
    expect ["B3", "E3"].all(name => it.name_of(square(name)).ends_with("empty"))
    expect total_on(it) == "Total 160 = boulders 71 + ice 89"
    expect chosen_in_dialog(it) == "One boulder"
    expect terms_on(it) == ["Classic rules", "Head start: one boulder"]
  }

  other.click("Undo")
  for it in [tab, other] {
    expect it.texts(css(".square")) == dealt and it.name_of(square("D4")) == "D4, distance 3, empty"
    expect total_on(it) == "Total 175 = boulders 85 + ice 90" and it.count(css(".gone")) == 0
    expect terms_on(it) == ["Classic rules", "Head start: one boulder"]
  }
}

test "a first visit and an old save have no head start" {
  expect chosen_in_dialog(open_saved(none)) == "None"
  tab = open_saved(`{"setup":{"seed":1,"rival":"friend","rules":"rough"},"pushes":[]}`)
  expect tab.name_of(square("D4")) == "D4, distance 3, teal 3"
  expect total_on(tab) == "Total 184 = boulders 94 + ice 90" and chosen_in_dialog(tab) == "None"
  expect terms_on(tab) == ["Rough rules"]
}

test "the dialog starts a game with each head start, and then opens on it" {
  set_time_limit(120s)
  tab = open_game()
  for (title, teal) in [("Two boulders", 5), ("One boulder", 6), ("None", 7)] {
    for control in ["New game", title, "Start"] { tab.click(control) }
    expect scores(tab) == "Gold 7 aboard, Teal {teal} aboard" and chosen_in_dialog(tab) == title
  }
}

test "Play again keeps the head start" {
  tab = open_game(pushes: "E2-E1 B4-B3", head_start: :one_boulder)
  tab.click("Play again")
  expect scores(tab) == "Gold 7 aboard, Teal 6 aboard" and past(tab) == ["No pushes yet."]
}

test "the page gives a head start too, and can push first" {
  tab = open_game()
  for control in ["New game", "Comet", "Rough", "Two boulders", "Teal pushes first", "Start"] {
    tab.click(control)
  }

  expect scores(tab) == "You 7 aboard, Comet 5 aboard" and headline(tab) == "Comet is thinking…"
  expect terms_on(tab) == ["Rough rules", "Head start: two boulders"]
  expect becomes_true(10s, () => headline(tab) == "Your push")
  expect past(tab).size == 1 and past(tab)[0].starts_with("Comet ")
}

test "the dialog explains the head start that's chosen, and has Start in view on a phone" {
  set_time_limit(120s)
  tab = open_saved(none, device: Device { size: (390, 800), has_touch_screen: true })
  tab.click("New game")
  for choice in HeadStart.all {
    tab.click(choice.title)
    expect tab.texts(css(".head-start-blurb")) == [choice.blurb]
    (frame, footer) = (tab.bounding_box(css("dialog")), tab.bounding_box(css("dialog footer")))
    expect footer.y + footer.height <= frame.y + frame.height <= 800.0
  }
}
