// Lets tests write a planet as text. "B3:g1 C2:t2g3" has a gold boulder of weight 1 on B3, and a
// gold 3 on top of a teal 2 on C2. The poles are N and S.
import ./game { Game, Turn }
import ./grid { Cell }
import ./pile { Boulder, Pile, Side }
import ./planet { Patch, Planet, Push }
import ./rule_set { RuleSet }

pub fn short_name(cell: Cell) -> Text {
  if grid.is_pole(cell) { grid.name(cell).first_bytes(1) } else { grid.name(cell) }
}

pub fn cell_named(name: Str) -> Cell {
  grid.cells.first_where(cell => short_name(cell) == name) else panic("there's no such cell")
}

// Reads a push such as "B3-B2".
pub fn push_of(text: Str) -> Push {
  (from, some(to)) = text.cut('-') else panic("a push has two cells")
  Push { from: cell_named(from), to: cell_named(to) }
}

pub fn planet_of(text: Str, ice: Size = 0, rules: RuleSet = :classic) -> Planet {
  var piles = List.filled(grid.cell_count, Pile.empty), id = 0
  for word in text.words() {
    (name, some(letters)) = word.cut(':') else panic("a pile has a colon")
    for pair in letters.bytes.chunks(2) {
      side = if pair[0] == 'g' { Side.gold } else { Side.teal }
      cell = cell_named(name)
      piles[cell] = piles[cell].with_top(Boulder { id, side, weight: Int(pair[1] - '0') })
      id += 1
    }
  }

  Planet.of(piles, ice, rules) else panic("the boulders weigh too much")
}

pub fn sketch(patches: [Patch]) -> Text {
  patches.filter(patch => patch.pile != :empty).map(sketch_patch).join(" ")
}

fn sketch_patch(patch: Patch) -> Text {
  letters = patch.pile.boulders().map(it => "{it.side.name.first_bytes(1)}{it.weight}")
  "{short_name(patch.cell)}:{letters.join("")}"
}

pub fn game_of(text: Str, ice: Size, first: Side = :gold, rules: RuleSet = :classic) -> Game {
  Game.of(planet_of(text, ice: ice, rules: rules), first) else panic("no game can start there")
}

pub fn turn_of(game: Game, push: Str) -> Turn {
  game.turn(push_of(push)) else panic("that push isn't allowed")
}
