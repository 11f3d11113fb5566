// Why no other cuts save more draws than those that are found.

part of exact

// Says that there's a group, and that no total of the savings can overflow.
spec fn are_savings(savings: [Int]) -> Bool {
  savings.size >= 1 and savings.sum() <= max_units and every saved in savings { saved >= 0 }
}

// Says that no more is saved before any position than if each group had its own band.
spec fn is_possible(most: [Int], savings: [Int]) -> Bool {
  most.size == savings.size + 1 and every end, saved in most { 0 <= saved <= savings[..end].sum() }
}

// What a band of the groups from start..end saves.
spec fn saved_in(start: Int, end: Int, savings: [Int]) -> Int {
  if 0 <= start < savings.size and end == start + 1 { savings[start] } else { 0 }
}

// What the bands that start at these positions save between them.
spec fn saved_by(starts: [Int], savings: [Int]) -> Int {
  first = starts.first() else return 0
  saved_in(first, starts.get(1) else savings.size, savings) + saved_by(starts[1..], savings)
}

// Says that a last band from `start` to `end` brings the saving to `most`, and no other does
// better.
spec fn is_best(start: Int, end: Int, most: Int, earlier: [Int], savings: [Int]) -> Bool {
  0 <= start < end < earlier.size
    and most == earlier[start] + saved_in(start, end, savings)
    and every other in 0..end { most >= earlier[other] + saved_in(other, end, savings) }
}

// Says that a layer has the best last band for each end, and that `most` is what's then saved.
spec fn Layer.gives(self, most: [Int], savings: [Int]) -> Bool {
  @is_alone.size == savings.size
    and most.size == @earlier.size == savings.size + 1
    and @earlier[0] == 0
    and every end in 1..most.size { is_best(@start_for(end), end, most[end], @earlier, savings) }
}

// What can be saved before each position with this many layers, where `most` is for all of them.
spec fn most_after(count: Int, layers: [Layer], most: [Int]) -> [Int] {
  if 0 <= count < layers.size { layers[count].earlier } else { most }
}

// Says that the layers start from a single band, and that each builds on the last.
spec fn are_best(layers: [Layer], most: [Int], savings: [Int]) -> Bool {
  first = most_after(0, layers, most)
  most.size == first.size == savings.size + 1
    and (every end, saved in first { saved == saved_in(0, end, savings) })
    and every at, layer in layers { layer.gives(most_after(at + 1, layers, most), savings) }
}

proof fn none_saves_more(layers: [Layer], most: [Int], savings: [Int]) {
  require are_best(layers, most, savings)

  claim every starts: [Int] {
    if are_starts(starts, savings.size) and starts.size <= layers.size + 1 {
      saved_by(starts, savings) <= most[savings.size]
    }
  } by {
    if are_starts(starts, savings.size) and starts.size <= layers.size + 1 {
      rest_saves_no_more(starts[1..], layers, most, savings)
    }
  }
}

// The last bands, and the best that the other layers can do before them, save no more than `most`.
proof fn rest_saves_no_more(cuts: [Int], layers: [Layer], most: [Int], savings: [Int]) {
  require are_best(layers, most, savings), cuts.size <= layers.size
  require every cut in cuts { 0 <= cut < savings.size }
  require every at in 1..cuts.size { cuts[at - 1] < cuts[at] }
  decreases cuts.size

  claim most_after(layers.size - cuts.size, layers, most)[cuts.first() else savings.size]
      + saved_by(cuts, savings)
    <= most[savings.size]

  if cuts.size > 0 { rest_saves_no_more(cuts[1..], layers, most, savings) }
}
