// What goes with the map: advice on the next step, a key, and the pushes so far.
import ./picking
import ./play
import ./words

live advice = if picking.preview is some(turn) {
  words.forecast(turn, play.bout.setup.rival)
} else if picking.selected is not none {
  words.choices(picking.options)
} else if play.is_over {
  "The game is over. Play again, or undo to try another ending."
} else if play.bout.turns.last() is some(last) and last.after.mover() == last.side {
  words.missed_turn(last.side.other(), play.bout.setup.rival)
} else {
  prompt = if play.can_push and play.bout.game.mover() is some(side) {
    "Pick a {side.name} boulder. "
  } else {
    ""
  }

  "{prompt}Weight near the poles speeds the spin, which flings off outer boulders. "
    + "The last side with three aboard wins."
}

pub view Advice() {
  <p class="advice" aria-live="polite">{@advice}</p>
}

pub view Key() {
  <ul class="key" aria-label="Key to the map">
    <li>"Top left number: distance from the axis"</li>
    if not play.is_over {
      <li><span class="risk">"!"</span> "flies in the next band"</li>
    }
    <li><span class="swatch stacks_only"></span> "only stacks hold"</li>
    <li><span class="swatch lost"></span> "nothing holds"</li>
    if play.bout.setup.rules == :rough {
      <li><span class="swatch landing"></span> "where a shoved boulder lands"</li>
    }
  </ul>
}

pub view PastPushes() {
  <ol class="past" aria-label="Pushes so far" tabindex="0">
    if play.shown_turns.is_empty() { <li class="muted">"No pushes yet."</li> }
    for number, turn in play.shown_turns.reversed() key number {
      <li class="{turn.side.name}">
        <strong>{words.player(turn.side, play.bout.setup.rival)}</strong>
        " {words.route(turn.push)} "
        if turn.shove is some(shove) { "shoved {words.shove(shove)} " }
        if words.losses(turn) is some(losses) { <em>"flung {losses}"</em> }
      </li>
    }
  </ol>
}
