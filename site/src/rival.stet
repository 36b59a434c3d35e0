// Who plays Teal. `depth` is how many pushes the page looks ahead, and is none for a person.
pub table Rival | title: Str | depth: Int? | blurb: Str {
  pebble        | "Pebble"   | 1           | "Sees only what its own push will fling."
  comet         | "Comet"    | 3           | "Looks three pushes ahead."
  haumea        | "Haumea"   | 5           | "Looks five pushes ahead."
  friend        | "A friend" | none        | "Two people take turns at this screen."
}
