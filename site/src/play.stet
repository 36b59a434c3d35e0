// The game that's on the page, and the three ways in which it changes: by a person, by the rival's
// reply, and by another tab.
import ./background
import ./bout { Bout, Record, Setup }
import ./game { Turn }
import ./grid { Cell }
import ./keeping { kept_game }
import ./picking
import ./planet { Push }
import ./playout

// An instant reply would be hard to tell from one's own push.
const thinking_pause = 400ms

live kept = kept_game(on.outside_change: follow(kept_bout()))

pub var bout = kept_bout()

// A push counts as soon as it's made, but these wait for it to play out.
live is_thinking = not playout.is_running and @bout.is_pages_turn()
pub live can_push = not playout.is_running and not @is_thinking and @bout.game.mover() is not none
pub live is_over = not playout.is_running and @bout.game.mover() is none
pub live planet = playout.shown_planet() else @bout.game.planet
pub live shown_turns: List<Turn> = @bout.turns[..@bout.turns.size - Int(playout.is_running)]

// Once the game is over, there's no next band to warn of.
pub fn is_at_risk(cell: Cell) -> Bool { not @is_over and @planet.is_at_risk(cell) }

pub fn push_by_hand(push: Push) {
  if make_push(push) { @kept.save_act(@bout.record()) }
}

pub fn undo() {
  if not @bout.can_undo() { return }
  show(@bout.undone())
  @kept.save_act(@bout.record())
}

// Starts a game that's set up like this one, on a new deal.
pub fn start(like: Setup) {
  show(Bout(Setup { ..like, seed: new_seed() }))
  @kept.save_act(@bout.record())
}

task reply {
  run while @is_thinking
  restart on @bout

  some(:page(depth)) = @bout.next_player() else return
  asked = @bout
  await sleep(thinking_pause)
  push = await background.find_push(@bout, depth) else return
  @kept.catch_up()
  if @bout == asked and make_push(push) { @kept.save_reply(@bout.record()) }
}

// Another tab's push is played out here too. If this tab skipped the waves, it would reply while
// that one was still showing them.
fn follow(take other: Bout) {
  if other == @bout { return }
  is_next_push =
    other.turns.size == @bout.turns.size + 1 and other.turns[..@bout.turns.size] == @bout.turns
  show(other)
  if is_next_push { play_out_last_turn() }
}

fn make_push(push: Push) -> Bool {
  if not @bout.play(push) { return false }
  picking.let_go()
  play_out_last_turn()
  true
}

fn play_out_last_turn() {
  if @bout.turns.last() is some(turn) { playout.start(turn) }
}

fn show(take other: Bout) {
  playout.stop()
  picking.let_go()
  @bout = other
}

fn kept_bout() -> Bout {
  Bout.replay(@kept.record() else Record { setup: Setup { seed: new_seed(), rules: :rough } })
}

fn new_seed() -> Int { Random.below(1_000_000) }
