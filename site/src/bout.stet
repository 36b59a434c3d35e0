// One game from its deal to the present, and the record from which it can be played back.
import json { Json }
import ./game { Game, Turn }
import ./head_start { HeadStart }
import ./opening
import ./pile { Side }
import ./planet { Push }
import ./rival { Player, Rival }
import ./rule_set { RuleSet }

// A save that names no rules or no head start is from before there was that choice, so the defaults
// have to be Classic and none.
pub data Setup {
  seed: Int = 0,
  rival: Rival = :comet,
  first: Side = :gold,
  rules: RuleSet = :classic,
  head_start: HeadStart = :even,
}

// Only the pushes are saved, so a game that's loaded has been through the rules again.
// `answers_act` is for keeping.stet, which says why.
pub data Record { setup: Setup = Setup {}, pushes: List<Push> = [], answers_act: Int? = none }
Record is Json

pub type Bout { pub readonly setup: Setup, pub readonly turns: List<Turn>, pub readonly game: Game }
  // The turns lead by the rules from the deal to the present game.
  claim @game == position(@setup, @turns, @turns.size)
  claim every number, turn in @turns { position(@setup, @turns, number).turn(turn.push) == turn }
  claim @game.planet.rules == @setup.rules

// The game as it stood after this many of the turns.
spec fn position(setup: Setup, turns: [Turn], count: Int) -> Game {
  require 0 <= count <= turns.size

  if count == 0 {
    opening.deal(setup.seed, setup.first, setup.rules, head_start: setup.head_start)
  } else {
    turns[count - 1].after
  }
}

pub fn Bout.new(setup: Setup) -> Bout {
  game = opening.deal(setup.seed, setup.first, setup.rules, head_start: setup.head_start)
  Bout { setup, turns: [], game }
}

// Stops at the first push that isn't allowed.
pub fn Bout.replay(record: Record) -> Bout {
  // A save that broke these would keep the page from ever opening again.
  claim terminates
  claim never panics

  claim result.setup == record.setup and result.turns.size <= record.pushes.size
  claim every number, turn in result.turns { turn.push == record.pushes[number] }
  claim if record.pushes.get(result.turns.size) is some(next) { not result.game.allows(next) }

  var bout = Bout(record.setup)
  for played, push in record.pushes {
    invariant bout.setup == record.setup and bout.turns.size == played
    invariant every number, turn in bout.turns { turn.push == record.pushes[number] }

    if not bout.play(push) { break }
  }

  bout
}

pub fn Bout.record(self) -> Record {
  Record { setup: @setup, pushes: @turns.map(turn => turn.push) }
}

pub proof fn a_saved_game_plays_back_the_same(bout: Bout) {
  claim Bout.replay(bout.record()) == bout

  again = Bout.replay(bout.record())
  same_pushes_give_the_same_turns(again, bout, again.turns.size)
}

pub proof fn a_record_reads_back_from_its_json(record: Record) {
  claim json.try_decode<Record>(json.encode(record)) == record
}

proof fn same_pushes_give_the_same_turns(a: Bout, b: Bout, count: Int) {
  require a.setup == b.setup and 0 <= count <= min(a.turns.size, b.turns.size)
  require every number in 0..count { a.turns[number].push == b.turns[number].push }
  claim every number in 0..count { a.turns[number] == b.turns[number] }
  decreases count

  if count > 0 { same_pushes_give_the_same_turns(a, b, count - 1) }
}

// Who is to push. It's none once the game is over.
pub fn Bout.next_player(self) -> Player? { @setup.rival.player(try @game.mover()) }

pub fn Bout.is_pages_turn(self) -> Bool {
  claim result == (@game.mover() is some(side) and @is_played_by_page(side))

  @next_player() is some(:page(_))
}

// Returns false if the push isn't allowed.
pub fn Bout.play(edit self, push: Push) -> Bool {
  claim result == (old @game).allows(push)
  claim result or identical(self, old self)
  claim if (old @game).turn(push) is some(made) {
    @setup == old @setup and @turns == old @turns + [made]
  }

  turn = @game.turn(push) else return false
  @game = turn.after
  @turns.push(turn)
  true
}

// The page plays Teal, if the rival has a depth to search to. This is kept apart from
// `Rival.player` so that a slip there breaks a claim.
spec fn Bout.is_played_by_page(self, side: Side) -> Bool {
  side == :teal and @setup.rival.depth is not none
}

pub fn Bout.can_undo(self) -> Bool {
  claim result == any turn in @turns { not @is_played_by_page(turn.side) }

  @last_turn_by_a_person() is not none
}

// Takes back a person's last push, and any that the page has made since.
pub fn Bout.undone(self) -> Bout {
  // It gives back exactly an earlier position, with the turns that led there.
  claim result.setup == @setup and result.turns.size <= @turns.size
  claim result.turns == @turns[..result.turns.size]
  claim result.game == position(@setup, @turns, result.turns.size)

  // Of the turns that it takes back, the first was a person's, and any others were the page's.
  claim (result.turns.size < @turns.size) == @can_undo()
  claim every number in result.turns.size..@turns.size {
    @is_played_by_page(@turns[number].side) == (number > result.turns.size)
  }

  // It never hands the turn to the page, which would just push again.
  claim if @can_undo() {
    result.game.mover() is not none and not result.is_pages_turn()
  }

  var record = @record()
  record.pushes.truncate(@last_turn_by_a_person() else @turns.size)
  earlier = Bout.replay(record)
  proof same_pushes_give_the_same_turns(earlier, self, earlier.turns.size)
  earlier
}

fn Bout.last_turn_by_a_person(self) -> Int? {
  @turns.find_last_where(turn => @setup.rival.player(turn.side) is not :page(_))
}
