// The population in order of size, arranged so that any run of it can be summed up quickly.

import sorted/numbers

// Sums up a run of units. Groups are joined and never subtracted, and the mean is measured from the
// lowest size, so that giants don't round away the differences among other units.
pub data Group {
  lowest: Int,
  units: Int,
  mean_excess: F64 = 0.0,
  // The sum of the squared distances from the mean.
  squares: F64 = 0.0,
}

pub fn Group.join(self, above: Group) -> Group {
  units = @units + above.units
  gap = F64(above.lowest - @lowest) + (above.mean_excess - @mean_excess)
  shift = gap * F64(above.units) / F64(units)
  Group {
    lowest: @lowest,
    units,
    mean_excess: @mean_excess + shift,
    squares: @squares + above.squares + gap * shift * F64(@units),
  }
}

// Returns N S², which is all that a band's variance needs to know of its sizes.
pub fn Group.spread(self) -> F64 {
  if @units == 1 { 0.0 } else { @squares * F64(@units) / F64(@units - 1) }
}

// A row of groups that can't be split, in order of size. A position is an index into that row.
pub type Frame {
  pub readonly size: Int,
  // A segment tree, whose second half is the row. Node n joins nodes 2n and 2n + 1.
  tree: List<Group>,
} where size >= 1 and tree.size == 2 * size

pub fn Frame.new(row: [Group]) -> Frame {
  require not row.is_empty()

  var tree = row + row
  for node in reverse 1..row.size { tree[node] = tree[2 * node].join(tree[2 * node + 1]) }
  Frame { size: row.size, tree }
}

// Makes a group for each different size, so that no cut can part equal sizes.
pub fn Frame.of_sizes(sizes: [Int]) -> Frame {
  var ordered = copy sizes, row = List<Group>()
  numbers.sort_ints(edit ordered)
  for run in ordered.chunks_by(size => size) { row.push(Group { lowest: run[0], units: run.size }) }
  Frame(row)
}

pub fn Frame.at(self, position: Int) -> Group { @tree[@size + position] }

// Returns the position of the first group that starts at or above this size.
pub fn Frame.position_of(self, size: Int) -> Int {
  @tree[@size..].partition_point(group => group.lowest < size)
}

// Joins the groups at positions from..to.
pub fn Frame.span(self, from: Int, to: Int) -> Group {
  require 0 <= from < to <= @size

  var joined = @at(from), left = @size + from + 1, right = @size + to
  while left < right {
    decreases right - left

    if left % 2 == 1 { joined = joined.join(@tree[left]) }
    if right % 2 == 1 { joined = joined.join(@tree[right - 1]) }
    (left, right) = ((left + 1) / 2, right / 2)
  }

  joined
}

// Returns the groups that start at these positions, which rise from 0.
pub fn Frame.split_at(self, starts: [Int]) -> List<Group> {
  List.filled_by(starts.size, at => @span(starts[at], starts.get(at + 1) else @size))
}

// Returns a frame of at most max_groups groups. The group with the greatest N S is split first, so
// they end up narrowest where good bands are narrowest too.
pub fn Frame.coarsened(self, max_groups: Int) -> Frame {
  if @size <= max_groups { return self }

  var starts: List<Int> = [0]
  for _ in 1..max_groups {
    groups = @split_at(starts)
    widest = groups.find_max_by(group => group.squares * F64(group.units))
      else panic("a frame is never empty")
    group = groups[widest]
    (from, to) = (starts[widest], starts.get(widest + 1) else @size)

    // If the widest is all of one size, then so are the others.
    if to == from + 1 { break }

    // This cuts at the mean, and leaves a group on each side wherever rounding puts that.
    cut = from + 1 + @tree[@size + from + 1..@size + to - 1].partition_point(part => {
      F64(part.lowest - group.lowest) <= group.mean_excess
    })

    starts.insert(widest + 1, cut)
  }

  Frame(@split_at(starts))
}
