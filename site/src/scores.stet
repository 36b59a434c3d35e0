// Whose turn it is, and how many boulders each side has aboard.
import ./opening
import ./pile { Side }
import ./play
import ./playout
import ./words

live headline = if playout.shown_wave() is some(wave) {
  words.wave(wave)
} else if playout.is_running {
  if play.planet.slipping().is_empty() { "Rolling…" } else { "Over the limit…" }
} else {
  words.standing(play.bout.game.standing, play.bout.setup.rival)
}

pub view Scores() {
  <div class="scores">
    <Score side={:gold}/>
    <h2 role="status">{@headline}</h2>
    <Score side={:teal}/>
  </div>
}

view Score(side: Side) {
  live aboard = play.planet.aboard(side)

  <div
    class="score {side.name}"
    class.moving={not playout.is_running and play.bout.game.mover() == side}
  >
    <p>
      <strong>{words.player(side, play.bout.setup.rival)}</strong> " "
      <span>"{@aboard} aboard"</span>
    </p>
    <div class="pips">
      for number in 0..opening.boulders_of(side, play.bout.setup.head_start).size {
        <span class="stone {side.name}" class.gone={number >= @aboard}></span>
      }
    </div>
  </div>
}
