// Three small yards that teach the game.
import json { Json }
import ./game { Game, Pace }
import ./notation { bookings_of, yard_of }

pub table Lesson | title: Str    | moral: Str {
  turning        | "End for end" | "A train leaves when its locomotive is at the door, facing out, with its wagons behind it in order."
  coupling       | "Coupling up" | "Wagons may face either way, but each one that faces forward earns 10 more."
  arrivals       | "Arrivals"    | "Keep room for each dotted card. If its track is full when it comes, the game is lost."
}

pub Lesson is Json

pub table brief(lesson: Lesson) -> Str {
  :turning  => "This train faces the wrong way. Pick the red 2, which brings all three cards, and then choose an empty track."
  :coupling => "The locomotive wants 1, 2, 3 behind it, but one trip over the table would give it 3, 2, 1. Try two trips."
  :arrivals => "The dotted cards arrive when the clock runs out. Put the green 1 behind its locomotive, and then call them early."
}

pub fn Lesson.next(self) -> Lesson? { Lesson.all.get(Int(self) + 1) }

pub fn Lesson.start(self) -> Game {
  pace = Pace { interval: 4, closing: 8 }
  match self {
    :turning => Game(yard_of(["", "", "r2> r1> rL2>"]), [], pace)
    :coupling => Game(yard_of(["", "", "<bL3", "", "", "<b1 <b2 <b3"]), [], pace)
    :arrivals =>
      Game(yard_of(["", "", "<yL2 <y1 g1>", "", "", "<gL2"]), bookings_of("3:<y2 6:<g2"), pace)
  }
}
