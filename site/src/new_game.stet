// The dialog that sets up another game.
import widgets/dialog
import ./head_start { HeadStart }
import ./play
import ./rival { Rival }
import ./rule_set { RuleSet }

pub view NewGameDialog(on.close) {
  var setup = play.bout.setup

  fn start() {
    play.start(@setup)
    on.close()
  }

  <dialog.Dialog aria-label="Choose a rival and rules" on.close={on.close()}>
    <h2>"Choose a rival and rules"</h2>
    <form on.submit={start()}>
      <fieldset>
        <legend>"Rival"</legend>
        for choice in Rival.all {
          <Choice
            name="rival"
            title={choice.title}
            blurb={choice.blurb}
            checked={choice == @setup.rival}
            autofocus={choice == @setup.rival}
            on.change={@setup.rival = choice}
          />
        }
      </fieldset>
      <fieldset>
        <legend>"Rules"</legend>
        for choice in RuleSet.all {
          <Choice
            name="rules"
            title={choice.title}
            blurb={choice.blurb}
            checked={choice == @setup.rules}
            on.change={@setup.rules = choice}
          />
        }
      </fieldset>
      <fieldset>
        <legend>"Head start for Gold"</legend>
        <div class="head-starts">
          for choice in HeadStart.all {
            <label>
              <input
                type="radio"
                name="head-start"
                checked={choice == @setup.head_start}
                on.change={@setup.head_start = choice}
              />
              <strong>{choice.title}</strong>
            </label>
          }
        </div>
        <p class="muted head-start-blurb" aria-live="polite">{@setup.head_start.blurb}</p>
      </fieldset>
      <label>
        <input
          type="checkbox"
          role="switch"
          checked={@setup.first == :teal}
          on.change={@setup.first = if checked { :teal } else { :gold }}
        />
        "Teal pushes first"
      </label>
      <footer>
        <button type="button" on.click={on.close()}>"Cancel"</button>
        <button class="primary">"Start"</button>
      </footer>
    </form>
  </dialog.Dialog>
}

view Choice(title: Str, blurb: Str, ...input) {
  <label>
    <input type="radio" aria-label={title} .../>
    <span><strong>{title}</strong> " " <span class="muted">{blurb}</span></span>
  </label>
}
