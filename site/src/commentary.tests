import random
import test_tabs { becomes_true, css, wait }
import ./known_games { gold_is_stuck }
import ./opening
import ./rival { Rival }
import ./rule_set { RuleSet }
import ./sketches { short_name }
import ./visits { advice_on, headline, open_game, past, square }

with test_tabs

test "each push is forecast, and is listed once it has played out" {
  tab = open_game(pushes: "E3-E2")
  tab.click(square("D4"))

  // These are D3, C4, E4 and D5.
  expect tab.texts(css(".outcome")) == ["186", "180", "183", "−1 168"]
  expect tab.texts(css(".outcome .teal")) == ["−1"]
  tab.hover(square("C4"))
  expect advice_on(tab) == "D4 → C4 flings off nothing. The total ends on 180, which is Drifting."
  tab.focus(square("D5"))
  expect advice_on(tab) == "D4 → D5 flings off 1 teal. The total ends on 168, which is Turning."
  tab.press("enter")
  expect past(tab) == ["Gold E3 → E2"]
  wait(3s)
  expect past(tab) == ["Teal D4 → D5 flung 1 teal", "Gold E3 → E2"]
}

test "a missed turn is explained" {
  tab = open_game(pushes: gold_is_stuck)
  expect advice_on(tab) == "Gold has no boulder that can move, so Teal pushes again."
}

test "against the page, a missed turn names the players" {
  (pushes, line) = each(
    (gold_is_stuck, "You have no boulder that can move, so Comet pushes again."),
    (
      "F3-A3 B3-B2 E4-F4 B2-A2 C2-B2 B4-B3 D3-D4 A2-A1 A2-A1",
      "You push again, as Comet has no boulder that can move.",
    ),
  )
  expect advice_on(open_game(pushes: pushes, rival: :comet)) == line
}

test "a forecast names the winner as the ending would" {
  set_time_limit(120s)
  teal_wins = "C2-C1 B2-B1 C1-N C3-C2 N-D1 D4-D5 E4-E5 B1-B2 E5-S D5-S"
  (pushes, from, to, rival, verdict) = each(
    (teal_wins, "A2", "B2", Rival.comet, ". Comet wins."),
    (teal_wins, "A2", "B2", Rival.friend, ". Teal wins."),
    ("E2-F2 D4-D5 D3-D2 A3-B3 C2-C1 B4-B3", "A2", "A3", Rival.comet, ". You win."),
  )
  tab = open_game(pushes: pushes, rival: rival)
  tab.click(square(from))
  tab.focus(square(to))
  expect advice_on(tab).ends_with(verdict)
}

test "a shove is marked and told of before it's made, and listed afterward" {
  tab = open_game(rules: :rough)
  tab.click(square("A2"))
  expect advice_on(tab) == "Push it to a lit cell. B2 shoves teal 2 to C2. A3 shoves teal 1 to A4."
  expect tab.count(css(".shove")) == 2 and ["B2", "A3"].all(it => tab.has_text(square(it), "shove"))
  expect tab.texts(css(".square.landing .arriving .teal")) == ["2", "1"]
  expect tab.name_of(square("B2")) == "B2, distance 4, teal 2, a push here shoves teal 2 to C2"
  expect tab.name_of(square("C2")) == "C2, distance 3, gold 2, where teal 2 would land"
  expect tab.name_of(square("A4")) == "A4, distance 3, empty, where teal 1 would land"
  tab.focus(square("B2"))
  expect advice_on(tab)
    == "A2 → B2 shoves teal 2 to C2, and flings off nothing. The total ends on 184, which is Drifting."
  expect tab.name_of(css(".forecast")).starts_with("C2")
  tab.press("enter")
  wait(2s)
  expect past(tab) == ["Gold A2 → B2 shoved teal 2 to C2"]
  expect tab.count(css(".reached")) == 2 and tab.count(css(".shove, .square.landing")) == 0
}

test "a push that only stacks isn't marked as a shove" {
  (rules, from) = each((RuleSet.classic, "A2"), (RuleSet.rough, "D3"))
  tab = open_game(rules: rules)
  tab.click(square(from))
  expect tab.count(css(".target")) == 4 and tab.count(css(".shove, .square.landing")) == 0
  expect not advice_on(tab).contains("shove")
}

test "a shoved boulder that would fly off is crossed, and is listed as lost" {
  tab = open_game(pushes: "E3-E2 D4-D5 A2-A1 D5-C5 A1-B1 C5-D5", rules: :rough)
  tab.click(square("B1"))
  tab.focus(square("B2"))

  // From 161, the 3 and the 2 each go two steps out and one ice goes. Then the 2 leaves from 6.
  expect advice_on(tab)
    == "B1 → B2 shoves teal 2 to B3, and flings off 1 teal. The total ends on 158, which is Turning."
  expect tab.count(css(".doomed")) == 1 and tab.has_text(square("B2"), "×")
  tab.press("enter")
  wait(3s)
  expect past(tab)[0] == "Gold B1 → B2 shoved teal 2 to B3 flung 1 teal"
  expect tab.has_text(css(".total"), "Total 158 ")
}

test "through a whole Rough game, each push does just what its forecast said" {
  set_time_limit(300s)
  tab = open_game(rules: :rough)
  var rng = random.new(1), game = opening.deal(1, :gold, :rough)
  while game.mover() is some(side) {
    shoves = game.pushes().filter(it => game.planet.shove(it) is not none)
    push = rng.choice(if shoves.is_empty() { game.pushes() } else { shoves })
      else panic("the game is on")
    tab.click(square(short_name(push.from)))
    tab.focus(square(short_name(push.to)))
    (deed, some(outcome)) =
      advice_on(tab).cut_text(". The total ends on ") else panic("it has a forecast")
    count = tab.count(css(".past li:not(.muted)"))
    tab.press("enter")
    expect becomes_true(10s, () => tab.count(css(".past li:not(.muted)")) > count)
    listed = deed
      .replace("shoves", "shoved")
      .replace(", and", "")
      .replace(" flings off nothing", "")
      .replace("flings off", "flung")
    expect past(tab)[0] == "{side.title} {listed}"
    expect tab.texts(css(".total strong")) == ["Total {outcome.cut(',').0}"]
    expect outcome.contains("wins") == headline(tab).contains("King")
    game = game.turn(push)?.after else panic("the push is allowed")
  }

  expect past(tab).count(line => line.contains("shoved")) >= 5
}
