// Keeps the game in the browser, the same in every tab.
//
// A rival's reply must never undo what a person did. But a tab hears nothing while it searches, and
// a browser has no lock on its storage. So a reply is checked twice:
//
// 1. Before it's made, its tab catches up with the kept game.
// 2. It may still be saved over something that a person has just done. So each push, Undo or new
//    game of a person's is also kept as a numbered act, where no reply is ever saved. A reply names
//    the last act that its tab knew of, and doesn't count once there's a later one.
import json { Json }
import storage
import ./bout { Record }

// `record` is the game as the act left it.
data Act { number: Int = 0, record: Record = Record {} }
Act is Json

pub helper kept_game(on.outside_change) {
  // `:unsent` is the area that outlasts a crash. Earlier versions kept the game in `:local`.
  live earlier_game = storage.slot("game", Record {})
  live game = storage.slot("game", Record {}, area: :unsent, on.outside_change: on.outside_change())
  live last_act = storage.slot("act", Act {}, area: :unsent, on.outside_change: on.outside_change())

  // The game that counts. It's none if there's no save that can be read.
  pub fn record() -> Record? {
    saved = @game.found else return @earlier_game.found
    act = @last_act.value
    if saved.answers_act is some(number) and number < act.number { act.record } else { saved }
  }

  // Runs `on.outside_change` at once, if there's a change that this tab hasn't yet heard of.
  pub fn catch_up() {
    @last_act.read_again()
    @game.read_again()
  }

  // The game goes first, so a tab that has heard of this act has heard of its game too.
  pub fn save_act(acted: Record) {
    @game.set(acted)
    @last_act.change(it => it = Act { number: it.number + 1, record: acted })
  }

  pub fn save_reply(replied: Record) {
    @game.set(Record { ..replied, answers_act: @last_act.value.number })
  }
}
