// The banner that says how a game ended, once its last wave has played out.
import icons { Icon }
import ./play
import ./playout
import ./words

pub view Ending() {
  if playout.is_running { return }

  setup = play.bout.setup
  reason = words.ending(play.bout.game.standing, setup.rival) else return

  <div class="ending">
    if play.bout.game.standing is :won(side) {
      <span class="crown {side.name}"><Icon name={icons.crown}/></span>
    }
    <p>{reason}</p>
    <button class="primary" on.click={play.start(setup)}>"Play again"</button>
  </div>
}
