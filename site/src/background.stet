// Searching in a worker, so that the planet keeps spinning. If none can start, the page does it.
import worker
import ./bout { Bout, Record }
import ./planet { Push }
import ./search

// The page hears nothing while it searches, from a person or from another tab.
const catching_up_time = 50ms

pub fn find_push(take asked: Bout, depth: Int) -> Push? {
  seed = asked.setup.seed +% asked.turns.size
  answer = match await Background.start() {
    :ready => await Background.best_push(asked.record(), depth, seed)
    :canceled => :canceled
    else => :unavailable
  }

  match answer {
    :found(push) => push
    :canceled => none
    else => {
      push = search.best_push(asked.game, depth, seed)
      await sleep(catching_up_time)
      push
    }
  }
}

// This is a port so that a test can stand in for a worker that doesn't load.
pub port Background {
  // A worker's script may neither arrive nor fail. Only the start has a time limit, since a search
  // that's slow in a worker would be as slow on the page, and freeze it too. The limit
  // leaves the page time to search, and still answer within five seconds.
  start() within 1s -> ready | unavailable

  // A test's provider takes only plain data, so the game goes as its record.
  best_push(record: Record, depth: Int, seed: Int) within forever -> found(Push?) | unavailable
}

var has_worker = false

// This goes on after `start` has given up, so a script that's only late serves a later search.
action load_worker() {
  skip if running

  @has_worker = await worker.run(() => true) is not none
}

pub data InWorker {}

pub InWorker is Background {
  fn start(self) -> Background.start {
    load_worker()
    await until not load_worker.running
    if background.has_worker { :ready } else { :unavailable }
  }

  fn best_push(self, record: Record, depth: Int, seed: Int) -> Background.best_push {
    answer = await worker.run(() => search.best_push(Bout.replay(record).game, depth, seed))
    if answer is some(push) { :found(push) } else { :unavailable }
  }
}
