// The day's trains, as the departure board lists them.
import ./card { Livery, Load }
import ./game { Game }

// `points` is none until the train has left.
pub data Service { livery: Livery, load: Load, points: Int? }

// A train keeps its place in the list when it leaves.
pub fn roster(played: Game) -> List<Service> {
  var services =
    played.departed.map(it => Service { livery: it.livery, load: it.load, points: it.points() })
  for waiting in played.yard.tracks.flat_map(it => it) + played.expected.map(it => it.card) {
    if waiting.kind is :locomotive(load) {
      services.push(Service { livery: waiting.livery, load, points: none })
    }
  }

  services.sorted_by(it => (Int(it.livery), it.load))
}
