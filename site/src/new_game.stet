// The ways to start another game.
import icons { Icon }
import widgets/dialog
import ./pile { Side }
import ./play
import ./rival { Rival }
import ./words

pub view NewGameDialog(on.close) {
  var chosen = play.bout.setup.rival
  var teal_starts = play.bout.setup.first == :teal

  fn start() {
    play.start(@chosen, if @teal_starts { Side.teal } else { Side.gold })
    on.close()
  }

  <dialog.Dialog aria-label="Choose a rival" on.close={on.close()}>
    <h2>"Choose a rival"</h2>
    <form on.submit={start()}>
      for choice in Rival.all {
        <label>
          <input
            type="radio"
            name="rival"
            aria-label={choice.title}
            checked={choice == @chosen}
            autofocus={choice == @chosen}
            on.change={@chosen = choice}
          />
          <span><strong>{choice.title}</strong> " " <span class="muted">{choice.blurb}</span></span>
        </label>
      }
      <label>
        <input type="checkbox" role="switch" checked={edit @teal_starts}/> "Teal pushes first"
      </label>
      <footer>
        <button type="button" on.click={on.close()}>"Cancel"</button>
        <button class="primary">"Start"</button>
      </footer>
    </form>
  </dialog.Dialog>
}

// Shows once a game's last wave has played out.
pub view Ending() {
  if play.is_playing_out { return }

  reason = words.ending(play.bout.game.standing) else return

  <div class="ending">
    if play.bout.game.standing is :won(side) {
      <span class="crown {side.name}"><Icon name={icons.crown}/></span>
    }
    <p>{reason}</p>
    <button class="primary" on.click={play.start(play.bout.setup.rival, play.bout.setup.first)}>
      "Play again"
    </button>
  </div>
}
