import ./known_games { gold_is_stuck }
import ./sketches { push_of, sketch }

// A save has only a seed and pushes, so a change to the deal would spoil games that are under way.
test "a game that was saved by an earlier version opens where it was left" {
  saved = `{"setup":{"seed":1,"rival":"haumea","first":"teal"},"pushes":[{"from":22,"to":28}]}`
  bout = Bout.replay(json.decode<Record>(saved))
  expect bout.setup.rival == :haumea and bout.game.mover() == :gold and bout.game.planet.ice == 89
  expect sketch(bout.game.planet.patches)
    == "A2:g3 B2:t2 C2:g2 E2:g2 A3:t1 B3:t1 C3:t1 D3:g1 E3:g1 F3:g1 B4:t2 E4:g2 F4:t2 D5:t3"
  expect json.encode(bout.record())
    == saved.replace(`"teal"`, `"teal","rules":"classic","head_start":"even"`)
}

test "a save that names no rules is Classic, and one that names Rough shoves" {
  saved = `{"setup":{"seed":1,"rival":"friend","first":"gold"},"pushes":[{"from":7,"to":8}]}`
  expect Bout.replay(json.decode<Record>(saved)).game.planet.total() == 186
  rough = saved.replace(`"gold"`, `"gold","rules":"rough"`)
  expect Bout.replay(json.decode<Record>(rough)).game.planet.total() == 184
}

test "a save that names no head start has none, and one that names it keeps it" {
  saved = `{"setup":{"seed":1,"rival":"friend","first":"gold","rules":"rough"},"pushes":[]}`
  (field, teal, total) = each(
    ("", 7, 184),
    (`,"head_start":"even"`, 7, 184),
    (`,"head_start":"one_boulder"`, 6, 175),
    (`,"head_start":"two_boulders"`, 5, 175),
  )
  record = json.decode<Record>(saved.replace(`"rough"`, `"rough"` + field))
  planet = Bout.replay(record).game.planet
  expect (planet.aboard(:gold), planet.aboard(:teal), planet.total()) == (7, teal, total)
}

test "Undo takes back both of the page's pushes, when a person has missed a turn" {
  pushes = gold_is_stuck.words().list().map(push_of)
  setup = Setup { seed: 1, rival: :pebble }
  var bout = Bout.replay(Record { setup, pushes })
  expect bout.is_pages_turn() and bout.turns.last()?.side == :teal
  again = bout.game.pushes()[0]
  expect bout.play(again)
  expect bout.undone() == Bout.replay(Record { setup, pushes: pushes[..12] })
}
