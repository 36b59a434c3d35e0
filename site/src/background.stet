// Searching in a worker. It's a port so that a test can stand in for a worker that doesn't load.
import worker
import ./bout { Bout, Record }
import ./planet { Push }
import ./search

// A test's provider takes only plain data, so the game goes as its record.
pub port Background {
  best_push(record: Record, depth: Int, seed: Int) within forever -> found(Push?) | unavailable
}

pub data InWorker {}

pub InWorker is Background {
  fn best_push(self, record: Record, depth: Int, seed: Int) -> Background.best_push {
    answer = await worker.run(() => search.best_push(Bout.replay(record).game, depth, seed))
    if answer is some(push) { :found(push) } else { :unavailable }
  }
}
