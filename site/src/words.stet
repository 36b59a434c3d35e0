// What the page says about the game.
import ./game { Standing }
import ./grid { Cell }
import ./pile { Boulder, Side }
import ./planet { Planet, Wave }
import ./rival { Rival }

fn boulder(it: Boulder) -> Text { "{it.side.name} {it.weight}" }

// For a screen reader.
pub fn cell(planet: Planet, place: Cell) -> Text {
  contents = match planet.pile(place) {
    :empty => "empty"
    :loose(it) => boulder(it)
    :stack(under, over) => "{boulder(over)} on {boulder(under)}"
  }

  risk = if planet.is_at_risk(place) { ", at risk" } else { "" }
  "{grid.name(place)}, distance {grid.distance(place)}, {contents}{risk}"
}

// Such as "1 gold and 2 teal".
fn tally(count: fn(Side) -> Int) -> Text {
  Side.all.filter(side => count(side) > 0).map(side => "{count(side)} {side.name}").join(" and ")
}

pub fn wave(it: Wave) -> Text {
  "{it.band.title}! The spin flings off {tally(side => it.flung.sum(patch => patch.pile.count(side)))}"
}

pub fn player(side: Side, rival: Rival) -> Text {
  if rival == :friend { side.title } else if side == :gold { "You" } else { rival.title }
}

pub fn standing(it: Standing, rival: Rival) -> Text {
  match it {
    :to_push(:gold) if rival != :friend => "Your push"
    :to_push(:teal) if rival != :friend => "{rival.title} is thinking…"
    :to_push(side) => "{side.title} to push"
    :won(:gold) if rival != :friend => "You are King of the Egg!"
    :won(side) => "{player(side, rival)} is King of the Egg!"
    :drawn => "It’s a draw"
  }
}
