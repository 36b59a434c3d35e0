// Who plays each side.
import ./pile { Side }

// Who plays Teal. `depth` is how many pushes the page looks ahead, and is none for a person.
pub table Rival | title: Str | depth: Int? | blurb: Str {
  pebble        | "Pebble"   | 1           | "Sees only what its own push will fling."
  comet         | "Comet"    | 3           | "Looks three pushes ahead."
  haumea        | "Haumea"   | 5           | "Looks five pushes ahead."
  friend        | "A friend" | none        | "Two people take turns at this screen."
}

// `you` is the one person in a game against the page, and `friend` is either of two.
pub type Player = you | friend | page(depth: Int)

pub fn Rival.player(self, side: Side) -> Player {
  claim (result == :friend) == (self == :friend)

  depth = @depth else return :friend
  if side == :gold { :you } else { :page(depth) }
}
