// The push that a person is considering: the boulder that's picked, the cell that's pointed at, and
// any hint.
import ./background
import ./game { Turn }
import ./grid { Cell }
import ./pile { Boulder }
import ./planet { Push }
import ./play
import ./sound

const hint_depth = 4

pub var selected: Cell? = none
pub var hinted: Push? = none

// The cell that the pointer, the keyboard or a hint last pointed at, and whether that was the
// pointer on the planet.
pub var pointed: Cell? = none
pub var is_pointing_at_planet = false

// Each push that the selected boulder has, followed to its end.
pub live options = play.bout.game.pushes()
  .filter(push => push.from == @selected)
  .filter_map(push => play.bout.game.turn(push))

pub live preview = @options.first_where(turn => turn.push.to == @pointed)

pub fn option_at(cell: Cell) -> Turn? { @options.first_where(turn => turn.push.to == cell) }

// Whether the push that's being considered would fling this boulder off.
pub fn is_doomed(boulder: Boulder) -> Bool { @preview is some(turn) and turn.flings(boulder) }

pub fn can_select(cell: Cell) -> Bool {
  play.can_push and play.bout.game.pushes().any(push => push.from == cell)
}

// A click on a cell pushes the selected boulder there, or selects another, or lets go.
pub fn choose(cell: Cell) {
  sound.wake()
  if option_at(cell) is some(turn) {
    play.push_by_hand(turn.push)
  } else {
    is_new = @selected != cell and can_select(cell)
    let_go()
    if is_new { @selected = cell }
  }
}

pub fn point_at(cell: Cell?, on_planet: Bool = false) {
  @pointed = cell
  @is_pointing_at_planet = on_planet
}

pub fn let_go() {
  hint.stop()
  @hinted = none
  @selected = none
}

pub action hint() {
  skip if running

  if not play.can_push { return }

  // The map's focus follows a change in this, even if the same hint is asked for again.
  @hinted = none
  push = await background.find_push(play.bout, hint_depth) else return
  @hinted = push
  @selected = push.from
  point_at(push.to)
}
