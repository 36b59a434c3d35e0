// The whole grid laid flat, as a map on which each cell is a button.
import ./game { Turn }
import ./grid { Cell }
import ./picking
import ./pile { Boulder, Side }
import ./planet { footing }
import ./play
import ./words

// The map is one stop for Tab, and the arrow keys move within it. The column is kept while the
// focus is on a pole, so that it can go back the way that it came.
var focus_row = grid.equator_row
var focus_column = 0

live focused = grid.cell_at(@focus_row, @focus_column)

fn note_focus(cell: Cell) {
  picking.point_at(cell)
  @focus_row = grid.row(cell)
  if not grid.is_pole(cell) { @focus_column = grid.column(cell) }
}

fn move_focus(down: Int, right: Int) {
  Window.focus("cell-{grid.cell_at(@focus_row + down, @focus_column + right)}")
}

// A hint's push is the one that's forecast, so it should be the one that Enter makes.
task follow_hint {
  restart on picking.hinted

  push = picking.hinted else return
  if not Window.find(".square:focus", "id").is_empty() { Window.focus("cell-{push.to}") }
}

pub view Chart() {
  <div
    class="chart"
    role="group"
    aria-label="Map of the planet"
    on.keydown.up.prevent={move_focus(-1, 0)}
    on.keydown.down.prevent={move_focus(1, 0)}
    on.keydown.left.prevent={move_focus(0, -1)}
    on.keydown.right.prevent={move_focus(0, 1)}
  >
    <span></span>
    for column, name in grid.column_names key column {
      <span class="edge" aria-hidden="true">
        {name} if grid.is_tip_column(column) { " · tip" }
      </span>
    }
    for cell in grid.cells {
      if grid.column(cell) == 0 {
        <span class="edge" aria-hidden="true">
          if not grid.is_pole(cell) { "{grid.row(cell)}" }
        </span>
      }
      <Square cell={cell}/>
    }
  </div>
}

view Square(cell: Cell) {
  live option = picking.option_at(cell)
  live arriving = picking.options.first_where(turn => turn.shove?.landing == cell)?.shove
  live last = play.bout.turns.last()

  <button
    id="cell-{cell}"
    class="plain square {footing(cell, play.planet.band()).name}"
    class.pole={grid.is_pole(cell)}
    class.movable={picking.can_select(cell)}
    class.target={@option is not none}
    class.landing={@arriving is not none}
    class.forecast={picking.preview?.shove?.landing == cell}
    class.hinted={picking.hinted?.to == cell}
    class.left={@last?.push.from == cell}
    class.reached={@last?.push.to == cell or @last?.shove?.landing == cell}
    style.--distance={grid.distance(cell)}
    tabindex={if @focused == cell { 0 } else { -1 }}
    aria-label={
      words.cell(play.planet, cell, play.is_at_risk(cell)) + words.shoves_at(picking.options, cell)
    }
    aria-pressed={picking.selected == cell}
    on.click={picking.choose(cell)}
    on.focus={note_focus(cell)}
    on.pointerenter={picking.point_at(cell)}
    on.pointerleave={picking.point_at(none)}
  >
    <span class="distance">"{grid.distance(cell)}"</span>
    if grid.is_pole(cell) { <span class="name">{grid.name(cell)}</span> }
    <span class="pile">
      for boulder in play.planet.pile(cell).boulders() { <Stone boulder={boulder}/> }
    </span>
    if play.planet.pile(cell).boulders().any(boulder => picking.is_doomed(boulder)) {
      <span class="risk doomed">"×"</span>
    } else if play.is_at_risk(cell) {
      <span class="risk">"!"</span>
    }
    if @option is some(turn) { <Outcome turn={turn}/> }
    if @option?.shove is not none { <span class="shove">"shove"</span> }
    if @arriving is some(shove) {
      <span class="arriving"><Stone boulder={shove.boulder}/></span>
    }
  </button>
}

view Outcome(turn: Turn) {
  <span class="outcome">
    for side in Side.all {
      if turn.losses(side) > 0 { <b class="{side.name}">"−{turn.losses(side)}"</b> }
    }
    <span>"{turn.after.planet.total()}"</span>
  </span>
}

view Stone(boulder: Boulder) {
  <span class="stone {boulder.side.name}" style.--weight={boulder.weight}>"{boulder.weight}"</span>
}
