// Why a bisection finds the smallest simple sample.

part of saving

proof fn more_draws_never_hurt(sizes: [Int], goal: Goal) {
  require written(goal.response_rate).top > 0

  claim every more in 1..=sizes.size {
    every fewer in 1..more {
      if simple_meets(sizes, fewer, goal) { simple_meets(sizes, more, goal) }
    }
  } by {
    adding_draws_keeps_target(sizes, fewer, more, goal)
  }
}

proof fn adding_draws_keeps_target(sizes: [Int], fewer: Int, more: Int, goal: Goal) {
  require written(goal.response_rate).top > 0, 1 <= fewer <= more

  claim if simple_meets(sizes, fewer, goal) { simple_meets(sizes, more, goal) }

  scatter_is_not_negative(sizes)
  before = simple_variance(sizes, fewer, goal)
  after = simple_variance(sizes, more, goal)

  // The variance falls, since its top can only shrink and its bottom only grow.
  prove after.top <= before.top
  prove after.bottom >= before.bottom
}

proof fn scatter_is_not_negative(sizes: [Int]) {
  decreases sizes.size

  claim scatter_of(sizes) >= 0

  if sizes.last() is some(last) {
    scatter_is_not_negative(sizes[..sizes.size - 1])
    distances_are_not_negative(sizes[..sizes.size - 1], last)
  }
}

// This is the sum of (size - from)², multiplied out.
proof fn distances_are_not_negative(sizes: [Int], from: Int) {
  decreases sizes.size

  claim squares_of(sizes) - 2 * from * sizes.sum() + sizes.size * from * from >= 0

  if sizes.last() is some(last) { distances_are_not_negative(sizes[..sizes.size - 1], from) }
}

pub proof fn full_response_is_exact(sizes: [Int], goal: Goal) {
  spec rate = written(goal.response_rate)

  claim if sizes.size >= 1 and rate.top == rate.bottom { simple_meets(sizes, sizes.size, goal) }
}
