// Searching in a worker. It's a port so that a test can stand in for a worker that doesn't load.
import worker
import ./bout { Bout, Record }
import ./planet { Push }
import ./search

pub port Background {
  // A worker's script may neither arrive nor fail. Only the start has a time limit, since a search
  // that's slow in a worker would be as slow on the page, and freeze it too.
  start() within 5s -> ready | unavailable

  // A test's provider takes only plain data, so the game goes as its record.
  best_push(record: Record, depth: Int, seed: Int) within forever -> found(Push?) | unavailable
}

pub data InWorker {}

pub InWorker is Background {
  fn start(self) -> Background.start {
    if await worker.run(() => true) is none { :unavailable } else { :ready }
  }

  fn best_push(self, record: Record, depth: Int, seed: Int) -> Background.best_push {
    answer = await worker.run(() => search.best_push(Bout.replay(record).game, depth, seed))
    if answer is some(push) { :found(push) } else { :unavailable }
  }
}
