// What comes of an action of the player's, and of any automatic call after it.
import ./auto_call
import ./game { Action, Game }
import ./motion { Scene }
import ./train { Train }

// What there is to record, to show and to say.
pub data Outcome { steps: List<Action>, scenes: List<Scene>, news: News }

// `departed` and `arrivals` are what followed from the action itself.
pub data News { departed: List<Train>, arrivals: Int, call: AutomaticCall? = none }

// `departed` has the trains that the called cards completed.
pub data AutomaticCall { bonus: Int, departed: List<Train> }

// `way` is what's left of the way that's shown, if any. Fails if the rules refuse the action.
pub fn outcome_of(start: Game, action: Action, is_auto_call_on: Bool, way: [Action]) -> Outcome {
  steps = auto_call.steps_for(start, action, is_auto_call_on, way)
  scenes = motion.scenes_of(start, action)
  news = News {
    departed: trains_in(scenes),
    arrivals: scenes.count(it => it.motion is :arrival(_)),
  }

  [_, called] = steps else return Outcome { steps, scenes, news }

  var moved = copy start
  moved.play(action)
  call_scenes = motion.scenes_of(moved, called)
  call = AutomaticCall { bonus: moved.call_bonus(), departed: trains_in(call_scenes) }
  Outcome { steps, scenes: scenes + call_scenes, news: News { ..news, call } }
}

fn trains_in(scenes: [Scene]) -> List<Train> {
  scenes.filter_map(it => if it.motion is :departure(_, leaving) { some(leaving) } else { none })
}
