import ./stories { game_of, opening, steps_of, to_the_last_turn }

fn score_by(played: Str, steps: Str) -> Int? {
  check(game_of(:branch, 29, played), steps_of(steps))?.score
}

test "steps that clear the shed make a way, with the final score" {
  expect score_by("", "{opening} 711") == 790
  expect score_by(opening, "711") == 790
  expect score_by(to_the_last_turn, "711") == 740
}

test "steps that stop short, run on, lose or are refused make no way" {
  expect score_by(to_the_last_turn, each("", "711 121", "721", "C 711", "712")) is none
}
