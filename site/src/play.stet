// The page's state. A push counts, and is saved, as soon as it's made. Its waves are then shown one
// at a time, so nothing is lost if that's interrupted.
import ./background { Background }
import ./bout { Bout, Record, Setup }
import ./game { Turn }
import ./grid { Cell }
import ./head_start { HeadStart }
import ./keeping { kept_game }
import ./pile { Boulder, Side }
import ./planet { Planet, Push, Wave }
import ./rival { Rival }
import ./rule_set { RuleSet }
import ./search
import ./sound

const hint_depth = 4

const rolling_time = 400ms
const wave_time = 1s

// An instant reply would be hard to tell from one's own push.
const thinking_pause = 400ms

// The page hears nothing while it searches, from a person or from another tab.
const catching_up_time = 50ms

live kept = kept_game(on.outside_change: follow(kept_bout()))

pub var bout = kept_bout()
pub var selected: Cell? = none
pub var hinted: Push? = none

// The cell that the pointer, the keyboard or a hint last pointed at, and whether that was the
// pointer on the planet.
pub var pointed: Cell? = none
pub var is_pointing_at_planet = false

// How many of the last turn's waves have been shown, or none once it has played out.
var waves_shown: Int? = none

pub live is_playing_out = @waves_shown is not none
pub live is_thinking = not @is_playing_out and @bout.is_pages_turn()
pub live can_push = not @is_playing_out and not @is_thinking and @bout.game.mover() is not none
pub live is_over = not @is_playing_out and @bout.game.mover() is none
pub live planet = shown_planet()
pub live shown_turns: List<Turn> = @bout.turns[..@bout.turns.size - Int(@is_playing_out)]

// Each push that the selected boulder has, followed to its end.
pub live options = @bout.game.pushes()
  .filter(push => push.from == @selected)
  .filter_map(push => @bout.game.turn(push))

pub live preview = @options.first_where(turn => turn.push.to == @pointed)

fn kept_bout() -> Bout {
  Bout.replay(@kept.record() else Record { setup: Setup { seed: new_seed(), rules: :rough } })
}

fn new_seed() -> Int { Random.below(1_000_000) }

// The turn whose push is being shown, before any of its waves.
pub fn rolling_turn() -> Turn? {
  if @waves_shown == 0 { @bout.turns.last() } else { none }
}

pub fn shown_wave() -> Wave? {
  turn = try @bout.turns.last()
  turn.waves.get((try @waves_shown) - 1)
}

fn shown_planet() -> Planet {
  if @is_playing_out and @bout.turns.last() is some(turn) {
    return shown_wave()?.after else turn.pushed
  }

  @bout.game.planet
}

pub fn option_at(cell: Cell) -> Turn? { @options.first_where(turn => turn.push.to == cell) }

// Whether the push that's being considered would fling this boulder off.
pub fn is_doomed(boulder: Boulder) -> Bool { @preview is some(turn) and turn.flings(boulder) }

// Once the game is over, there's no next band to warn of.
pub fn is_at_risk(cell: Cell) -> Bool { not @is_over and @planet.is_at_risk(cell) }

pub fn can_select(cell: Cell) -> Bool {
  @can_push and @bout.game.pushes().any(push => push.from == cell)
}

// A click on a cell pushes the selected boulder there, or selects another, or lets go.
pub fn choose(cell: Cell) {
  sound.wake()
  if option_at(cell) is some(turn) {
    if make_push(turn.push) { @kept.save_act(@bout.record()) }
  } else {
    is_new = @selected != cell and can_select(cell)
    let_go()
    if is_new { @selected = cell }
  }
}

pub fn point_at(cell: Cell?, on_planet: Bool = false) {
  @pointed = cell
  @is_pointing_at_planet = on_planet
}

pub fn let_go() {
  hint.stop()
  @hinted = none
  @selected = none
}

pub action hint() {
  skip if running

  if not @can_push { return }

  // The map's focus follows a change in this, even if the same hint is asked for again.
  @hinted = none
  push = await find_push(hint_depth) else return
  @hinted = push
  @selected = push.from
  point_at(push.to)
}

pub fn undo() {
  if not @bout.can_undo() { return }
  show(@bout.undone())
  @kept.save_act(@bout.record())
}

pub fn start(rival: Rival, first: Side, rules: RuleSet, head_start: HeadStart) {
  show(Bout(Setup { seed: new_seed(), rival, first, rules, head_start }))
  @kept.save_act(@bout.record())
}

fn make_push(push: Push) -> Bool {
  if not @bout.play(push) { return false }
  let_go()
  play_out()
  true
}

task reply {
  run while @is_thinking
  restart on @bout

  depth = @bout.setup.rival.depth else return
  asked = @bout
  await sleep(thinking_pause)
  push = await find_push(depth) else return
  @kept.catch_up()
  if @bout == asked and make_push(push) { @kept.save_reply(@bout.record()) }
}

// A worker does the search, so that the planet keeps spinning. If none can start, the page does it.
fn find_push(depth: Int) -> Push? {
  (game, seed) = (@bout.game, @bout.setup.seed +% @bout.turns.size)
  record = @bout.record()
  answer = match await Background.start() {
    :ready => await Background.best_push(record, depth, seed)
    :canceled => :canceled
    else => :unavailable
  }

  match answer {
    :found(push) => push
    :canceled => none
    else => {
      push = search.best_push(game, depth, seed)
      await sleep(catching_up_time)
      push
    }
  }
}

action play_out() {
  restart if running

  turn = @bout.turns.last() else return
  @waves_shown = 0
  if turn.pushed.pile(turn.push.to).top() is some(moved) { sound.thud(moved.weight) }
  is_plain = turn.waves.is_empty() and turn.shove is none
  await sleep(if is_plain { rolling_time } else { wave_time })
  for number, wave in turn.waves {
    @waves_shown = number + 1
    sound.whistle(wave.band)
    await sleep(wave_time)
  }

  @waves_shown = none
  if turn.after.mover() is none { sound.fanfare() }
}

// Another tab's push is played out here too. If this tab skipped the waves, it would reply while
// that one was still showing them.
fn follow(take other: Bout) {
  if other == @bout { return }
  is_next_push =
    other.turns.size == @bout.turns.size + 1 and other.turns[..@bout.turns.size] == @bout.turns
  show(other)
  if is_next_push { play_out() }
}

fn show(take other: Bout) {
  play_out.stop()
  @waves_shown = none
  let_go()
  @bout = other
}
