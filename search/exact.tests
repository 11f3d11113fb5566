import ../design/goal { Goal }

fn draws_for(sizes: [Int], goal: Goal) -> List<Int>? {
  find(Frame.of_sizes(sizes), Rules.of(sizes, goal)).map(design => design.draws)
}

test "crowds that are side by side share a cut, and so may beat a larger one" {
  spared = [0, 5, 0, 3, 3, 0]
  expect best_starts(spared, 2) == [0]
  expect best_starts(spared, 3) == [0, 1, 2]
  expect best_starts(spared, 4) == [0, 3, 4, 5]
  expect best_starts(spared, 128) == [0, 1, 2, 3, 4, 5]
}

test "with nonresponse, each size needs a band that's large enough, and no noise" {
  sizes = [1, 1, 1, 1, 5, 5, 9, 9, 9]
  goal = Goal { cv: 0.0, response_rate: 0.9 }
  expect draws_for(sizes, goal) == [2, 2, 2]
  expect draws_for(sizes, Goal { ..goal, max_bands: 2 }) is none
  expect draws_for(sizes, Goal { ..goal, response_rate: 0.8 }) is none
  expect draws_for(sizes, Goal { ..goal, noise: 5e-324 }) is none
}
