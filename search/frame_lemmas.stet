// Why a frame counts its units correctly.

part of frame

// In a sorted list, the units that are below a new size are just those before it.
proof fn run_starts(ordered: [Int], at: Int) {
  require ordered.is_sorted()

  claim if 0 < at < ordered.size and ordered[at - 1] != ordered[at] {
    units_below(ordered[at], ordered) == at
  }

  if 0 < at < ordered.size and ordered[at - 1] != ordered[at] {
    prove every size in ordered[..at] { size < ordered[at] }
    prove every size in ordered[at..] { size >= ordered[at] }
    prove units_below(ordered[at], ordered[..at]) == at
    prove units_below(ordered[at], ordered[at..]) == 0
  }
}

// A run of groups holds the units between its two ends.
proof fn units_add_up(row: [Group], sizes: [Int], from: Int, to: Int) {
  require covers(row, sizes), 0 <= from <= to <= row.size
  decreases to - from

  claim units_in(row[from..to]) == units_before(to, row, sizes) - units_before(from, row, sizes)
  claim units_in(row[from..to]) >= to - from

  if from < to { units_add_up(row, sizes, from, to - 1) }
}

// A run of the tree's nodes holds as many units as their children do.
proof fn parents_add_up(tree: [Group], from: Int, to: Int) {
  require 0 <= from <= to, 2 * to <= tree.size, every node in from..to { is_joined(node, tree) }
  decreases to - from

  claim units_in(tree[from..to]) == units_in(tree[2 * from..2 * to])

  if from < to { parents_add_up(tree, from, to - 1) }
}
