// One game from its deal to the present, and the record from which it can be played back.
import json { Json }
import ./game { Game, Turn }
import ./opening
import ./pile { Side }
import ./planet { Push }
import ./rival { Rival }

pub data Setup { seed: Int = 0, rival: Rival = :comet, first: Side = :gold }

// Only the pushes are saved, so a game that's loaded has been through the rules again.
pub data Record { setup: Setup = Setup {}, pushes: List<Push> = [] }
Record is Json

pub type Bout { pub readonly setup: Setup, pub readonly turns: List<Turn>, pub readonly game: Game }

pub fn Bout.new(setup: Setup) -> Bout {
  Bout { setup, turns: [], game: opening.deal(setup.seed, setup.first) }
}

// Stops at the first push that isn't allowed.
pub fn Bout.replay(record: Record) -> Bout {
  var bout = Bout(record.setup)
  for push in record.pushes {
    if not bout.play(push) { break }
  }

  bout
}

pub fn Bout.record(self) -> Record {
  Record { setup: @setup, pushes: @turns.map(turn => turn.push) }
}

pub fn Bout.is_pages_turn(self) -> Bool { @setup.rival != :friend and @game.mover() == :teal }

// Returns false if the push isn't allowed.
pub fn Bout.play(edit self, push: Push) -> Bool {
  claim result or identical(self, old self)

  turn = @game.turn(push) else return false
  @game = turn.after
  @turns.push(turn)
  true
}

pub fn Bout.can_undo(self) -> Bool { @last_turn_by_a_person() is not none }

// Takes back a person's last push, and any that the page has made since.
pub fn Bout.undone(self) -> Bout {
  var record = @record()
  record.pushes.truncate(@last_turn_by_a_person() else @turns.size)
  Bout.replay(record)
}

fn Bout.last_turn_by_a_person(self) -> Int? {
  @turns.find_last_where(turn => @setup.rival == :friend or turn.side == :gold)
}
