// The proof that no game goes on forever. Each push boils off some ice, and boulders alone are too
// light to slow the planet to a band in which they'd hold.
part of game

pub proof fn a_game_is_over_before_the_ice_is_gone(game: Game) {
  claim if game.planet.ice == 0 { game.mover() is none }

  if game.planet.ice == 0 { nothing_holds_without_ice(game.planet) }
}

proof fn nothing_holds_without_ice(planet: Planet) {
  require planet.is_at_rest() and planet.ice == 0
  claim planet.aboard(:gold) == 0

  furthest = max(planet.band().limit + 1, 0)
  sum_le(planet.patches, patch => patch.share(), patch => furthest * patch.pile.weight())

  // A step further out adds at most 24 to the total, but the band that allows it needs 25 more.
  prove planet.band() == :breakup
}
