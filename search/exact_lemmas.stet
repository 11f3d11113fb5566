// Why no other cuts spare more units than those that are found.

part of exact

// Says that there's a group, and that no total of the spared units can overflow.
spec fn are_counts(spared: [Int]) -> Bool {
  spared.size >= 1 and spared.sum() <= max_units and every count in spared { count >= 0 }
}

// Says that no more is spared before any position than if each group had its own band.
spec fn is_possible(most: [Int], spared: [Int]) -> Bool {
  most.size == spared.size + 1 and every end, count in most { 0 <= count <= spared[..end].sum() }
}

// What a band of the groups from start..end spares.
spec fn spared_in(start: Int, end: Int, spared: [Int]) -> Int {
  if 0 <= start < spared.size and end == start + 1 { spared[start] } else { 0 }
}

// What the bands that start at these positions spare between them.
spec fn spared_by(starts: [Int], spared: [Int]) -> Int {
  first = starts.first() else return 0
  spared_in(first, starts.get(1) else spared.size, spared) + spared_by(starts[1..], spared)
}

// Says that a last band from `start` to `end` brings the units spared to `most`, and no other does
// better.
spec fn is_best(start: Int, end: Int, most: Int, earlier: [Int], spared: [Int]) -> Bool {
  0 <= start < end < earlier.size
    and most == earlier[start] + spared_in(start, end, spared)
    and every other in 0..end { most >= earlier[other] + spared_in(other, end, spared) }
}

// Says that a layer has the best last band for each end, and that `most` is what's then spared.
spec fn Layer.gives(self, most: [Int], spared: [Int]) -> Bool {
  @is_alone.size == spared.size
    and most.size == @earlier.size == spared.size + 1
    and @earlier[0] == 0
    and every end in 1..most.size { is_best(@start_for(end), end, most[end], @earlier, spared) }
}

// What can be spared before each position with this many layers, where `most` is for all of them.
spec fn most_after(count: Int, layers: [Layer], most: [Int]) -> [Int] {
  if 0 <= count < layers.size { layers[count].earlier } else { most }
}

// Says that the layers start from a single band, and that each builds on the last.
spec fn are_best(layers: [Layer], most: [Int], spared: [Int]) -> Bool {
  first = most_after(0, layers, most)
  most.size == first.size == spared.size + 1
    and (every end, count in first { count == spared_in(0, end, spared) })
    and every at, layer in layers { layer.gives(most_after(at + 1, layers, most), spared) }
}

proof fn none_spares_more(layers: [Layer], most: [Int], spared: [Int]) {
  require are_best(layers, most, spared)

  claim every starts: [Int] {
    if are_starts(starts, spared.size) and starts.size <= layers.size + 1 {
      spared_by(starts, spared) <= most[spared.size]
    }
  } by {
    if are_starts(starts, spared.size) and starts.size <= layers.size + 1 {
      rest_spares_no_more(starts[1..], layers, most, spared)
    }
  }
}

// The last bands, and the best that the other layers can do before them, spare no more than `most`.
proof fn rest_spares_no_more(cuts: [Int], layers: [Layer], most: [Int], spared: [Int]) {
  require are_best(layers, most, spared), cuts.size <= layers.size
  require every cut in cuts { 0 <= cut < spared.size }
  require every at in 1..cuts.size { cuts[at - 1] < cuts[at] }
  decreases cuts.size

  claim most_after(layers.size - cuts.size, layers, most)[cuts.first() else spared.size]
      + spared_by(cuts, spared)
    <= most[spared.size]

  if cuts.size > 0 { rest_spares_no_more(cuts[1..], layers, most, spared) }
}
