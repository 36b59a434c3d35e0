// What the page says about the game.
import ./game { Standing, Turn }
import ./grid { Cell }
import ./pile { Boulder, Side }
import ./planet { Planet, Push, Shove, Wave, fast_boil_total }
import ./rival { Rival }
import ./spin { Band }

fn boulder(it: Boulder) -> Text { "{it.side.name} {it.weight}" }

// For a screen reader.
pub fn cell(planet: Planet, place: Cell, is_at_risk: Bool) -> Text {
  contents = match planet.pile(place) {
    :empty => "empty"
    :loose(it) => boulder(it)
    :stack(under, over) => "{boulder(over)} on {boulder(under)}"
  }

  risk = if is_at_risk { ", at risk" } else { "" }
  "{grid.name(place)}, distance {grid.distance(place)}, {contents}{risk}"
}

// Such as "1 gold and 2 teal".
fn tally(count: fn(Side) -> Int) -> Text {
  Side.all.filter(side => count(side) > 0).map(side => "{count(side)} {side.name}").join(" and ")
}

pub fn wave(it: Wave) -> Text {
  "{it.band.title}! The spin flings off {tally(side => it.flung.sum(patch => patch.pile.count(side)))}"
}

pub fn player(side: Side, rival: Rival) -> Text {
  match rival.player(side) {
    :you => "You"
    :friend => side.title
    :page(_) => rival.title
  }
}

pub fn standing(it: Standing, rival: Rival) -> Text {
  match it {
    :to_push(side) => match rival.player(side) {
      :you => "Your push"
      :friend => "{side.title} to push"
      :page(_) => "{rival.title} is thinking…"
    }
    :won(side) if rival.player(side) == :you => "You are King of the Egg!"
    :won(side) => "{player(side, rival)} is King of the Egg!"
    :drawn => "It’s a draw"
  }
}

pub fn ending(it: Standing, rival: Rival) -> Text? {
  match it {
    :to_push(_) => none
    :won(side) if rival.player(side) == :you =>
      "You win, as {rival.title} fell below three boulders first."
    :won(side) => "{player(side.other(), rival)} fell below three boulders first, so {player(side, rival)} wins."
    :drawn => "One wave took both sides below three boulders, so neither was the last."
  }
}

pub fn missed_turn(stuck: Side, rival: Rival) -> Text {
  (waiting, pushing) = (player(stuck, rival), player(stuck.other(), rival))
  match rival.player(stuck) {
    :you => "You have no boulder that can move, so {pushing} pushes again."
    :page(_) => "You push again, as {waiting} has no boulder that can move."
    :friend => "{waiting} has no boulder that can move, so {pushing} pushes again."
  }
}

pub fn route(push: Push) -> Text { "{grid.name(push.from)} → {grid.name(push.to)}" }

// Such as "teal 2 to C2".
pub fn shove(it: Shove) -> Text { "{boulder(it.boulder)} to {grid.name(it.landing)}" }

// What a screen reader is told of a cell's part in the shoves that are on offer.
pub fn shoves_at(options: [Turn], place: Cell) -> Text {
  for turn in options {
    it = turn.shove else continue
    if turn.push.to == place { return ", a push here shoves {shove(it)}" }
    if it.landing == place { return ", where {boulder(it.boulder)} would land" }
  }

  ""
}

// A finger can't rest on a cell to get its forecast, so this tells of every shove in advance.
pub fn choices(options: [Turn]) -> Text {
  shoves = options.filter_map(
    turn => turn.shove.map(it => "{grid.name(turn.push.to)} shoves {shove(it)}.")
  )
  if not shoves.is_empty() { return "Push it to a lit cell. {shoves.join(" ")}" }
  "Push it to a lit cell. On the map, each shows the total you’d end on and the boulders lost."
}

pub fn losses(turn: Turn) -> Text? {
  if turn.waves.is_empty() { return none }
  waves = if turn.waves.size > 1 { " in {turn.waves.size} waves" } else { "" }
  "{tally(side => turn.losses(side))}{waves}"
}

pub fn forecast(turn: Turn, rival: Rival) -> Text {
  after = turn.after.planet
  verdict = match turn.after.standing {
    :to_push(_) => ""
    :won(side) if rival.player(side) == :you => " You win."
    :won(side) => " {player(side, rival)} wins."
    :drawn => " It’s a draw."
  }

  shoving = if turn.shove is some(it) { " shoves {shove(it)}, and" } else { "" }
  "{route(turn.push)}{shoving} flings off {losses(turn) else "nothing"}. "
    + "The total ends on {after.total()}, which is {after.band().title}.{verdict}"
}

pub fn limit(band: Band) -> Text {
  if band == :breakup { "all fly" } else { "limit {band.limit}" }
}

// This is only for Rough rules.
pub fn boil(planet: Planet) -> Text {
  if planet.boil() == 1 { return "Ice boils faster below {fast_boil_total}" }
  "Ice boils at {planet.boil()} a push"
}

// How far the total has to fall to reach the next band.
pub fn margin(total: Int) -> Text {
  band = spin.band_of(total)
  next = band.faster() else return "Nothing can hold on"
  "{total - band.floor + 1} less to reach {next.title}"
}
