test "a size that equals a cut goes in the band above it" {
  expect partition([50, 3, 10, 9, 10, 700], [10, 700]) == [[1, 3], [0, 2, 4], [5]]
}

test "with no cuts there's one band" { expect partition([5, 0, 5], []) == [[0, 1, 2]] }

test "every unit comes out once, and bands don't overlap" (sizes: List<Int>, cuts: List<Int>) {
  bands = partition(sizes, cuts)
  expect bands.flat_map(units => units).sorted() == List.filled_by(sizes.size, unit => unit)
  for upper in 0..bands.size {
    for lower in 0..upper {
      expect bands[lower].all(a => bands[upper].all(b => sizes[a] < sizes[b]))
    }
  }
}
