import ./stories { opening, steps_of, story_of }

const detour = Trail { from: story_of(:branch, 29, "{opening} 721"), steps: steps_of("271 711") }

fn rest_after(steps: Str) -> List<Action>? {
  detour.rest(story_of(:branch, 29, "{opening} {steps}"))?.steps
}

test "a game that's on a trail gets the steps that are left" {
  expect rest_after("721") == steps_of("271 711")
  expect rest_after("721 271") == steps_of("711")
  expect rest_after("721 271 711") == steps_of("")
}

test "a game gets nothing before the trail begins, by another route, or in another deal" {
  expect rest_after("") is none and rest_after("721 231") is none and rest_after("731 371") is none
  expect detour.progress(story_of(:main, 29, "{opening} 721")) is none
  expect detour.progress(story_of(:branch, 30, "{opening} 721")) is none
}
