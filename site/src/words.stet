// What the page says about the game.
import ./game { Standing }
import ./grid { Cell }
import ./pile { Boulder, Side }
import ./planet { Planet, Wave }

fn boulder(it: Boulder) -> Text { "{it.side.name} {it.weight}" }

// For a screen reader.
pub fn cell(planet: Planet, place: Cell) -> Text {
  contents = match planet.pile(place) {
    :empty => "empty"
    :loose(it) => boulder(it)
    :stack(under, over) => "{boulder(over)} on {boulder(under)}"
  }

  risk = if planet.is_at_risk(place) { ", at risk" } else { "" }
  "{grid.name(place)}, distance {grid.distance(place)}, {contents}{risk}"
}

// Such as "1 gold and 2 teal".
fn tally(count: fn(Side) -> Int) -> Text {
  Side.all.filter(side => count(side) > 0).map(side => "{count(side)} {side.name}").join(" and ")
}

pub fn wave(it: Wave) -> Text {
  "{it.band.title}! The spin flings off {tally(side => it.flung.sum(patch => patch.pile.count(side)))}"
}

pub fn standing(it: Standing) -> Text {
  match it {
    :to_push(side) => "{side.title} to push"
    :won(side) => "{side.title} is King of the Egg!"
    :drawn => "It’s a draw"
  }
}
