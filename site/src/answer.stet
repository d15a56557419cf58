// An answer about winning, and the player's replies to it.
import ./way { Way }

// What the page has to say to "Can I win?" or "Look back".
pub type Answer =
  | looking
  | yes(Way)
  | no_way
  | looking_back
  | earlier(steps_back: Int, way: Way, ran_out_of_time: Bool)
  | none_earlier
  | out_of_time
  | cannot_look
  | cannot_show

// Whether it says that a search ran out of time.
pub fn Answer.tells_of_time(self) -> Bool { self is :out_of_time | :earlier(_, _, true) }

pub table Reply | label: Str {
  show_me       | "Show me"
  look_back     | "Look back"
  go_back       | "Go back"
  stay_here     | "Stay here"
}

// The first is the one that the page puts forward.
pub fn Answer.replies(self) -> List<Reply> {
  match self {
    :yes(_) => [:show_me]
    :no_way | :out_of_time => [:look_back]
    :earlier(_, _, false) => [:go_back, :stay_here]
    :earlier(_, _, true) => [:go_back, :stay_here, :look_back]
    :looking | :looking_back | :none_earlier | :cannot_look | :cannot_show => []
  }
}
