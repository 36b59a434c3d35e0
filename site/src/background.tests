import tasks
import test_tabs { becomes_true, css }
import ./known_games { crossroads }
import ./rival { Rival }
import ./visits { open_game, past, push_number }

with test_tabs

// A worker that starts, and then fails to search.
data FailingWorker {}

FailingWorker is Background {
  fn start(self) -> Background.start { :ready }

  fn best_push(self, _record: Record, _depth: Int, _seed: Int) -> Background.best_push {
    :unavailable
  }
}

test "if its worker fails, the page finds the same reply" with Background = FailingWorker {} {
  tab = open_game(pushes: crossroads, rival: :comet)
  expect push_number(tab, 12) == "Comet B4 → B5"
  expect Background.best_push.calls.size == 1
}

data StalledWorker {}

StalledWorker is Background {
  fn start(self) -> Background.start {
    _ = tasks.Notify().wait()
    :unavailable
  }

  fn best_push(self, _record: Record, _depth: Int, _seed: Int) -> Background.best_push {
    _ = tasks.Notify().wait()
    :unavailable
  }
}

test "the page replies though its worker's script never arrives"
    with Background = StalledWorker {} {
  tab = open_game(pushes: crossroads, rival: :comet)
  expect push_number(tab, 12) == "Comet B4 → B5"
}

test "nothing that searches waits long for a worker" with Background = StalledWorker {} {
  set_time_limit(120s)
  rival = Rival.all[each(0..Rival.all.size)]
  tab = open_game(pushes: crossroads, rival: rival)
  asked = Clock.now()
  tab.press("h")
  expect becomes_true(10s, () => past(tab).size == 12 or tab.count(css(".hinted")) == 1)
  expect Clock.now() - asked < 10s
}
