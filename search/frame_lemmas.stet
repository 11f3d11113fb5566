// Why a frame counts its units correctly.

part of frame

// This is is_sorted for a proof's lists, which may be longer than code can take.
spec fn is_in_order(sizes: [Int]) -> Bool {
  every j in 0..sizes.size {
    every i in 0..j { sizes[i] <= sizes[j] }
  }
}

// In a sorted list, the units that are below a new size are just those before it.
proof fn run_starts(ordered: [Int], at: Int) {
  require is_in_order(ordered)

  claim if 0 < at < ordered.size and ordered[at - 1] != ordered[at] {
    units_below(ordered[at], ordered) == at
  }
}

// A run of groups holds the units between its two ends.
pub proof fn units_add_up(row: [Group], sizes: [Int], from: Int, to: Int) {
  require covers(row, sizes), 0 <= from <= to <= row.size
  decreases to - from

  claim units_in(row[from..to]) == units_before(to, row, sizes) - units_before(from, row, sizes)
  claim units_in(row[from..to]) >= to - from

  if from < to { units_add_up(row, sizes, from, to - 1) }
}

// Counts of some of each group's units come to no more than the groups hold.
pub proof fn counts_are_at_most_units(groups: [Group], counts: [Int]) {
  require counts.size == groups.size, every at, group in groups { counts[at] <= group.units }
  decreases groups.size

  claim counts.sum() <= units_in(groups)

  if groups.size > 0 {
    counts_are_at_most_units(groups[..groups.size - 1], counts[..counts.size - 1])
  }
}

// A run of the tree's nodes holds as many units as their children do.
proof fn parents_add_up(tree: [Group], from: Int, to: Int) {
  require 0 <= from <= to, 2 * to <= tree.size, every node in from..to { is_joined(node, tree) }
  decreases to - from

  claim units_in(tree[from..to]) == units_in(tree[2 * from..2 * to])

  if from < to { parents_add_up(tree, from, to - 1) }
}

// Cutting the sizes where each group but the first starts gives bands as large as those groups.
pub proof fn cuts_match(row: [Group], sizes: [Int], cuts: [Int]) {
  require covers(row, sizes), cuts == row[1..].map(group => group.lowest)

  claim every at, group in row { group.units == units_in_band(at, sizes, cuts) } by {
    cut_matches(row, sizes, cuts, at)
  }
}

proof fn cut_matches(row: [Group], sizes: [Int], cuts: [Int], at: Int) {
  require covers(row, sizes), cuts == row[1..].map(group => group.lowest), 0 <= at < row.size

  claim row[at].units == units_in_band(at, sizes, cuts)

  // No group is empty, so each starts at a higher size than the last.
  prove is_in_order(cuts)

  band_is_between_cuts(at, sizes, cuts)
}

proof fn band_is_between_cuts(band: Int, sizes: [Int], cuts: [Int]) {
  require is_in_order(cuts), 0 <= band <= cuts.size
  decreases sizes.size

  claim units_in_band(band, sizes, cuts)
    == (if band == cuts.size { sizes.size } else { units_below(cuts[band], sizes) })
      - (if band == 0 { 0 } else { units_below(cuts[band - 1], sizes) })

  if sizes.last() is some(size) {
    band_is_between_cuts(band, sizes[..sizes.size - 1], cuts)
    cuts_passed(size, cuts)
  }
}

proof fn cuts_passed(size: Int, cuts: [Int]) {
  require is_in_order(cuts)
  decreases cuts.size

  claim every at, cut in cuts { (cut <= size) == (at < cuts.count(each => each <= size)) }

  if cuts.size > 0 { cuts_passed(size, cuts[..cuts.size - 1]) }
}
