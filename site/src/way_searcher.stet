// Runs way_search.stet in a worker. It's a port so that a test can have it run out of time.
import worker
import ./game { Action }
import ./way_search { Puzzle }

pub port WaySearcher {
  // The time includes the download, so it's a slow connection or a slow device that uses it up.
  // Looking back takes up to eight searches, and has thirty seconds.
  find_steps(start: Puzzle) within 3500ms -> finished(List<Action>?) | not_loaded
}

pub data InWorker {}

pub InWorker is WaySearcher {
  fn find_steps(self, start: Puzzle) -> WaySearcher.find_steps {
    steps = await worker.run(() => way_search.find_steps(start)) else return :not_loaded
    :finished(steps)
  }
}
