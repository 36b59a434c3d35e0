import icons { Icon }
import widgets/shortcuts { Command }
import ./background { Background, InWorker }
import ./chart { Chart }
import ./commentary { Advice, Key, PastPushes }
import ./ending { Ending }
import ./gauge { Gauge }
import ./how_to_play { HowToPlayDialog }
import ./new_game { NewGameDialog }
import ./picking
import ./play
import ./scores { Scores }
import ./sound
import ./stage { Stage }

with Background = InWorker {}

type Shortcut = undo | hint | new_game | rules

const commands: List<Command<Shortcut>> = [
  Command { id: :undo, label: "Undo", keys: "u" },
  Command { id: :hint, label: "Hint", keys: "h" },
  Command { id: :new_game, label: "New game", keys: "n" },
  Command { id: :rules, label: "Rules", keys: "?" },
]

var listener = shortcuts.Listener()
var is_choosing_rival = false
var is_reading_rules = false

fn press_key(event: KeyEvent) {
  if event.key == "Escape" { picking.let_go() }
  shortcut = @listener.press(event, commands) else return

  // A held key would otherwise undo a whole game.
  if event.repeat { return }
  match shortcut {
    :undo => play.undo()
    :hint => picking.hint()
    :new_game => @is_choosing_rival = true
    :rules => @is_reading_rules = true
  }
}

view Page() {
  <main class="dark" on.keydown={press_key(event)}>
    <header>
      <h1>"King of the Spinning Egg"</h1>
      <Terms/>
      <Toolbar/>
    </header>
    <Scores/>
    <section class="sky">
      <Stage/>
      <Ending/>
    </section>
    <Gauge/>
    <aside>
      <Advice/>
      <Chart/>
      <Key/>
      <PastPushes/>
    </aside>
    if @is_choosing_rival { <NewGameDialog on.close={@is_choosing_rival = false}/> }
    if @is_reading_rules {
      <HowToPlayDialog on.close={@is_reading_rules = false}>
        <shortcuts.Sheet commands={commands}/>
      </HowToPlayDialog>
    }
  </main>
}

view Terms() {
  live setup = play.bout.setup

  <div class="terms">
    <p class="badge primary rule-set">"{@setup.rules.title} rules"</p>
    if @setup.head_start != :even {
      <p class="badge head-start">"Head start: {@setup.head_start.title.lower_ascii()}"</p>
    }
  </div>
}

view Toolbar() {
  <div class="tools">
    <button class="ghost" disabled={not play.bout.can_undo()} on.click={play.undo()}>
      <Icon name={icons.undo_2}/>"Undo"
    </button>
    <button class="ghost" disabled={not play.can_push} on.click={picking.hint()}>
      <Icon name={icons.lightbulb}/>"Hint"
    </button>
    <button class="ghost" on.click={@is_reading_rules = true}>
      <Icon name={icons.book_open}/>"Rules"
    </button>
    <button
      class="ghost icon"
      aria-label={if sound.is_on { "Mute" } else { "Unmute" }}
      on.click={sound.toggle()}
    >
      <Icon name={if sound.is_on { icons.volume_2 } else { icons.volume_x }}/>
    </button>
    <button on.click={@is_choosing_rival = true}>"New game"</button>
  </div>
}
