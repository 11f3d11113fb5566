// Finds the design with the fewest draws that has no variance at all.
//
// A band has none if its units are sure to measure alike, or if they're all asked and all answer.
// So at full response, the only way to save draws is to give a crowd of equal sizes a band of its
// own. The best crowds are found by dynamic programming, with a layer for each band that's allowed.

import ../design/goal { Rules }
import ./allocate { Design, draws_are_at_most_units }
import ./frame { Frame, Group, are_starts, max_units }

// Returns none if nonresponse rules out such a design.
pub fn find(frame: Frame, rules: Rules) -> Design? {
  claim if result is some(design) { design.fits(frame.sizes, rules) }

  if rules.nonresponse_rate > 0.0 { return band_for_each_size(frame, rules) }

  grid = grid_of_crowds(frame, rules)
  savings = grid.groups().map(group => saving(group, rules))
  proof draws_are_at_most_units(grid.groups(), savings)
  Design.fullest(grid.split_at(best_starts(savings, rules.max_bands)), rules)
}

fn band_for_each_size(frame: Frame, rules: Rules) -> Design? {
  claim if result is some(design) { design.fits(frame.sizes, rules) }

  if frame.size > rules.max_bands { return none }
  design = Design.fullest(frame.groups(), rules)
  is_allowed = design.bands.all(band => band.units >= rules.min_units)
  if is_allowed and design.variance == 0.0 { design } else { none }
}

// Returns how many of a group's units needn't be asked, if it has a band of its own.
fn saving(group: Group, rules: Rules) -> Int {
  claim 0 <= result < group.units

  if group.noisy_spread(rules.noise) > 0.0 { return 0 }
  group.units - rules.fewest_draws(group.units)
}

// Returns a grid that has just the cuts on either side of each crowd, since no others save a draw.
fn grid_of_crowds(frame: Frame, rules: Rules) -> Frame {
  claim result.sizes == frame.sizes

  var starts: List<Int> = [0]
  for at in 1..frame.size {
    invariant are_starts(starts, at)

    if saving(frame.at(at - 1), rules) > 0 or saving(frame.at(at), rules) > 0 { starts.push(at) }
  }

  frame.regrouped(starts)
}

// Where the last band starts, for each position that it may end at. A list of those starts would
// take eight times the memory, and there may be 128 layers of half a million positions.
type Layer {
  // Says for each group that a band which ends with it holds nothing else.
  is_alone: List<Bool>,
  // The positions before which more can be saved than before any earlier one. Any other band starts
  // at the last of these that it can.
  leaders: List<Int>,
}
  claim every leader in @leaders { leader >= 0 }

fn Layer.start_for(self, end: Int) -> Int {
  proved require 1 <= end <= @is_alone.size

  claim 0 <= result < end

  if @is_alone[end - 1] { end - 1 } else { @leaders.last_where(leader => leader < end) else 0 }
}

// Returns where the bands start that save the most, given what each group saves if it's alone.
fn best_starts(savings: [Int], max_bands: Int) -> List<Int> {
  proved require are_savings(savings) and max_bands >= 1

  claim are_starts(result, savings.size) and result.size <= max_bands

  // For each position, the most that the bands so far can save on the groups before it.
  var most = List.filled(savings.size + 1, 0), layers = List<Layer>()
  most[1] = savings[0]
  for _ in 1..max_bands {
    invariant is_possible(most, savings)
    invariant every layer in layers { layer.is_alone.size == savings.size }

    layers.push(add_band(edit most, savings))
  }

  trace_back(layers, savings.size)
}

spec fn are_savings(savings: [Int]) -> Bool {
  savings.size >= 1 and savings.sum() <= max_units and every saved in savings { saved >= 0 }
}

spec fn is_possible(most: [Int], savings: [Int]) -> Bool {
  most.size == savings.size + 1 and every end, saved in most { 0 <= saved <= savings[..end].sum() }
}

fn trace_back(layers: [Layer], size: Int) -> List<Int> {
  proved require size >= 1 and every layer in layers { layer.is_alone.size == size }

  claim are_starts(result, size) and result.size <= layers.size + 1

  var cuts = List<Int>(), end = size
  for layer in reverse layers {
    invariant are_starts([0] + cuts, size) and end == (cuts.first() else size)

    start = layer.start_for(end)
    if start == 0 { break }
    cuts.insert(0, start)
    end = start
  }

  [0] + cuts
}

// Raises `most` to what one more band can save.
fn add_band(edit most: [Int], savings: [Int]) -> Layer {
  proved require are_savings(savings) and is_possible(most, savings)

  claim is_possible(most, savings) and result.is_alone.size == savings.size

  var is_alone = List.filled(savings.size, false), leaders = List<Int>()
  var before = 0, lead = 0
  for at, saved in savings {
    invariant is_possible(most, savings)
    invariant 0 <= before <= savings[..at].sum() and 0 <= lead <= savings[..at].sum()

    if before > lead {
      lead = before
      leaders.push(at)
    }

    alone = before + saved
    is_alone[at] = alone > lead
    before = replace(edit most[at + 1], max(alone, lead))
  }

  Layer { is_alone, leaders }
}
