import icons { Icon }
import ./chart { Chart }
import ./commentary { Advice, Key, PastPushes }
import ./gauge { Gauge }
import ./new_game { Ending, NewGameDialog }
import ./play
import ./scores { Scores }
import ./stage { Stage }

var is_choosing_rival = false

view Page() {
  <main class="dark" on.keydown.escape={play.let_go()}>
    <header>
      <h1>"King of the Spinning Egg"</h1>
      <Toolbar/>
    </header>
    <Scores/>
    <section class="sky">
      <Stage/>
      <Ending/>
    </section>
    <Gauge/>
    <aside>
      <Advice/>
      <Chart/>
      <Key/>
      <PastPushes/>
    </aside>
    if @is_choosing_rival { <NewGameDialog on.close={@is_choosing_rival = false}/> }
  </main>
}

view Toolbar() {
  <div class="tools">
    <button class="ghost" disabled={not play.bout.can_undo()} on.click={play.undo()}>
      <Icon name={icons.undo_2}/>"Undo"
    </button>
    <button class="ghost" disabled={not play.can_push} on.click={play.hint()}>
      <Icon name={icons.lightbulb}/>"Hint"
    </button>
    <button on.click={@is_choosing_rival = true}>"New game"</button>
  </div>
}
