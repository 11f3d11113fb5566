test "a survey at another response rate is the one that a call at that rate would make" {
  sizes = [1, 2, 3, 900, 1100]
  goal = Goal { cv: 0.05, response_rate: 0.5, noise: 0.3 }
  response_rate = each(0.1, 0.9, 1.0)
  expect Survey.of(sizes, goal).at_rate(response_rate)
    == Survey.of(sizes, Goal { ..goal, response_rate })
}
