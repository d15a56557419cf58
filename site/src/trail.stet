// A way as the browser keeps it, so that it can be picked up at any point along it.
import json { Json }
import ./game { Action }
import ./playthrough { Playthrough }
import ./way { Way }

// `from` is the game as it stood when the way was found.
pub data Trail { from: Playthrough, steps: List<Action> }
pub Trail is Json

// Whether a game is where the trail began, and has since taken just that many of its steps.
spec fn Trail.reaches(self, story: Playthrough, done: Int) -> Bool {
  0 <= done <= @steps.size
    and story.setup == @from.setup
    and story.actions == @from.actions + @steps[..done]
}

// How many of the steps a game has taken, or none if it isn't on the trail.
pub fn Trail.progress(self, story: Playthrough) -> Int? {
  claim every done: Int { (result == done) == @reaches(story, done) }

  done = story.actions.size - @from.actions.size
  if story.setup != @from.setup or done < 0 or done > @steps.size { return none }
  if story.actions == @from.actions + @steps[..done] { done } else { none }
}

// The rest of the way, for a game that's on the trail.
pub fn Trail.rest(self, story: Playthrough) -> Way? {
  // Whatever was stored, a way that comes of it wins from where the game stands.
  claim if result is some(found) and story.replay() returns reached {
    reached is some(now) and way.wins(now.position(), found.steps, found.score)
  }

  claim if result is some(found) {
    done = @steps.size - found.steps.size
    @reaches(story, done) and found.steps == @steps[done..]
  }

  done = try @progress(story)
  way.check(try story.replay(), @steps[done..])
}
