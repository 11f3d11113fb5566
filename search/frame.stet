// The population in order of size, arranged so that any run of it can be summed up quickly.

part frame_lemmas

import sorted/numbers
import ../design/partition { units_in_band }

// No list is longer than this, so counts of units can't overflow.
pub const max_units = 1 << 56

// Sums up a run of units. Groups are joined and never subtracted, and the mean is measured from the
// lowest size, so that giants don't round away the differences among other units.
pub data Group {
  lowest: Int,
  units: Int,
  mean_excess: F64 = 0.0,
  // The sum of the squared distances from the mean.
  squared_deviations: F64 = 0.0,
} where lowest >= 0 and units >= 1

pub fn Group.join(self, above: Group) -> Group {
  proved require @units + above.units <= max_units

  units = @units + above.units
  gap = F64(above.lowest - @lowest) + (above.mean_excess - @mean_excess)
  shift = gap * F64(above.units) / F64(units)
  Group {
    lowest: @lowest,
    units,
    mean_excess: @mean_excess + shift,
    squared_deviations: @squared_deviations + above.squared_deviations + gap * shift * F64(@units),
  }
}

// Returns N S², which is all that cuts can change in the variance of a census.
pub fn Group.spread(self) -> F64 {
  if @units == 1 { 0.0 } else { @squared_deviations * F64(@units) / F64(@units - 1) }
}

// Returns N (S² + noise² M), where M is the mean of the squared sizes.
pub fn Group.noisy_spread(self, noise: F64) -> F64 {
  if noise == 0.0 { return @spread() }

  mean = F64(@lowest) + @mean_excess
  @spread() + noise * noise * (@squared_deviations + F64(@units) * mean * mean)
}

pub spec fn units_below(size: Int, sizes: [Int]) -> Int { sizes.count(each => each < size) }

// How many units come before the group at this position. They all come before the row's end.
pub spec fn units_before(position: Int, row: [Group], sizes: [Int]) -> Int {
  if 0 <= position < row.size { units_below(row[position].lowest, sizes) } else { sizes.size }
}

// Says that these groups take in every unit, that none is empty, and that each has counted just the
// units from its own lowest size up to the next one's.
pub spec fn covers(row: [Group], sizes: [Int]) -> Bool {
  row.size >= 1 and units_before(0, row, sizes) == 0 and every at, group in row {
    group.units >= 1
      and group.units == units_before(at + 1, row, sizes) - units_before(at, row, sizes)
  }
}

// Says that these positions rise from 0, and are all before `end`.
pub spec fn are_starts(starts: [Int], end: Int) -> Bool {
  starts.size >= 1
    and starts[0] == 0
    and (every start in starts { 0 <= start < end })
    and (every at in 1..starts.size { starts[at - 1] < starts[at] })
}

// A row of groups that can't be split, in order of size. A position is an index into that row.
pub type Frame {
  pub readonly size: Int,
  // A segment tree, whose second half is the row. Node n joins nodes 2n and 2n + 1.
  tree: List<Group>,
  // The sizes of the units that it was made from.
  pub readonly sizes: ProofOnly<List<Int>>,
} where size >= 1 and tree.size == 2 * size
  claim covers(@tree[@size..], @sizes) and @sizes.size <= max_units
  claim every node in 1..@size { is_joined(node, @tree) }

spec fn is_joined(node: Int, tree: [Group]) -> Bool {
  0 <= node
    and 2 * node + 1 < tree.size
    and tree[node].units == tree[2 * node].units + tree[2 * node + 1].units
}

pub spec fn units_in(groups: [Group]) -> Int { groups.sum(group => group.units) }

fn Frame.new(row: [Group], take sizes: ProofOnly<List<Int>>) -> Frame {
  proved require covers(row, sizes) and sizes.size <= max_units

  claim result.size == row.size and result.sizes == sizes

  proof units_add_up(row, sizes, 0, row.size)
  var tree = row + row
  for node in reverse 1..row.size {
    // Every node from here on has joined its children, so the nodes that have no parent yet hold
    // all the units between them.
    invariant every done in node..row.size { is_joined(done, tree) }
    invariant units_in(tree[node..2 * node]) == sizes.size

    tree[node] = tree[2 * node].join(tree[2 * node + 1])
  }

  Frame { size: row.size, tree, sizes }
}

// Makes a group for each different size, so that no cut can part equal sizes.
pub fn Frame.of_sizes(sizes: [Int]) -> Frame {
  proved require sizes.size >= 1 and every size in sizes { size >= 0 }

  claim result.sizes == sizes

  var ordered = copy sizes
  numbers.sort_ints(edit ordered)
  Frame(groups_of(ordered), proof_only(sizes))
}

fn groups_of(ordered: [Int]) -> List<Group> {
  proved require ordered.size >= 1 and is_in_order(ordered) and every size in ordered { size >= 0 }

  claim covers(result, ordered)

  var row = List<Group>(), start = 0
  for at, size in ordered {
    invariant start == ordered.size or units_below(ordered[start], ordered) == start
    invariant row.is_empty() == (start == 0)
    invariant row.is_empty() or units_before(0, row, ordered) == 0
    invariant every i, group in row {
      group.units >= 1
        and units_below(group.lowest, ordered) + group.units
          == if i + 1 < row.size { units_below(row[i + 1].lowest, ordered) } else { start }
    }

    if ordered.get(at + 1) == size { continue }

    // The next size is new, so every unit so far is below it.
    proof run_starts(ordered, at + 1)
    row.push(Group { lowest: ordered[start], units: at + 1 - start })
    start = at + 1
  }

  row
}

// How many units the groups at positions from..to hold.
pub spec fn Frame.units_between(self, from: Int, to: Int) -> Int {
  claim result <= max_units

  units_before(to, @tree[@size..], @sizes) - units_before(from, @tree[@size..], @sizes)
}

pub fn Frame.at(self, position: Int) -> Group {
  proved require 0 <= position < @size

  @tree[@size + position]
}

pub fn Frame.groups(self) -> [Group] {
  claim result.size == @size and covers(result, @sizes) and units_in(result) <= max_units

  proof units_add_up(@tree[@size..], @sizes, 0, @size)
  @tree[@size..]
}

// Returns the position of the first group that starts at or above this size.
pub fn Frame.position_of(self, size: Int) -> Int {
  @tree[@size..].partition_point(group => group.lowest < size)
}

// Joins the groups at positions from..to.
pub fn Frame.span(self, from: Int, to: Int) -> Group {
  require 0 <= from < to <= @size

  spec units = @units_between(from, to)

  claim result.lowest == @at(from).lowest and result.units == units and units >= 1

  proof units_add_up(@tree[@size..], @sizes, from, to)
  var joined = @at(from), left = @size + from + 1, right = @size + to
  while left < right {
    invariant 1 <= left <= 2 * @size and 1 <= right <= 2 * @size
    invariant left <= right and joined.units + units_in(@tree[left..right]) == units
    decreases right - left

    proof parents_add_up(@tree, (left + 1) / 2, right / 2)

    if left % 2 == 1 { joined = joined.join(@tree[left]) }
    if right % 2 == 1 { joined = joined.join(@tree[right - 1]) }
    (left, right) = ((left + 1) / 2, right / 2)
  }

  joined
}

// Returns the groups that start at these positions, which rise from 0.
pub fn Frame.split_at(self, starts: [Int]) -> List<Group> {
  proved require are_starts(starts, @size)

  claim result.size == starts.size and covers(result, @sizes)
  claim units_in(result) == @sizes.size

  groups = List.filled_by(starts.size, at => @span(starts[at], starts.get(at + 1) else @size))
  proof units_add_up(groups, @sizes, 0, groups.size)
  groups
}

// Returns a frame of those groups.
pub fn Frame.regrouped(self, starts: [Int]) -> Frame {
  proved require are_starts(starts, @size)

  claim result.sizes == @sizes

  Frame(@split_at(starts), @sizes)
}

// Returns a frame of at most max_groups groups. The group with the greatest N S is split first, so
// they end up narrowest where good bands are narrowest too.
pub fn Frame.coarsened(self, max_groups: Int) -> Frame {
  claim result.sizes == @sizes

  if @size <= max_groups { return self }

  var starts: List<Int> = [0]
  for _ in 1..max_groups {
    invariant are_starts(starts, @size)

    groups = @split_at(starts)
    widest = groups.find_max_by(group => group.squared_deviations * F64(group.units)) else never
    group = groups[widest]
    (from, to) = (starts[widest], starts.get(widest + 1) else @size)

    // If the widest is all of one size, then so are the others.
    if to == from + 1 { break }

    // This cuts at the mean, and leaves a group on each side wherever rounding puts that.
    cut = from + 1 + @tree[@size + from + 1..@size + to - 1].partition_point(part => {
      F64(part.lowest - group.lowest) <= group.mean_excess
    })

    starts.insert(widest + 1, cut)
  }

  @regrouped(starts)
}
