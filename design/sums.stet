// Exact sums of a list of whole numbers, which are all that their variance depends on.

import big { Integer }

pub data Sums { count: Size, total: Integer, squares: Integer, scatter: Integer }

// For N numbers, this is N times the mean M of their squares.
pub spec fn squares_of(numbers: [Int]) -> Int { numbers.sum(number => number * number) }

// For N numbers, this is N (N - 1) times their variance S².
pub spec fn scatter_of(numbers: [Int]) -> Int {
  numbers.size * squares_of(numbers) - numbers.sum() * numbers.sum()
}

pub spec fn Sums.are_of(self, numbers: [Int]) -> Bool {
  @count == numbers.size
    and @total.value() == numbers.sum()
    and @squares.value() == squares_of(numbers)
    and @scatter.value() == scatter_of(numbers)
}

pub fn Sums.new(numbers: [Int]) -> Sums {
  claim result.are_of(numbers)

  total = add_up(numbers)
  squares = add_up_squares(numbers)
  scatter = squares.mul_int(numbers.size).sub(total.mul(total))
  Sums { count: numbers.size, total, squares, scatter }
}

fn add_up(numbers: [Int]) -> Integer {
  claim result.value() == numbers.sum()

  var sum: i128 = 0
  for number in numbers { sum += number }
  Integer.from_i128(sum)
}

fn add_up_squares(numbers: [Int]) -> Integer {
  claim result.value() == squares_of(numbers)

  var sum = Integer.from_int(0)
  for number in numbers { sum = sum.add(Integer.from_i128(i128(number) * number)) }

  sum
}
