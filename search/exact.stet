// Finds the design with the fewest draws that has no variance at all.
//
// A band has none if its units are sure to measure alike, or if they're all asked and all answer.
// So at full response, the only way to spare a unit is to give a crowd of equal sizes a band of its
// own. The best crowds are found by dynamic programming, with a layer for each band that's allowed.

part exact_lemmas

import ../design/goal { Rules }
import ./allocate { Design }
import ./frame { Frame, Group, are_starts, counts_are_at_most_units, max_units }

// Returns none if nonresponse rules out such a design.
pub fn find(frame: Frame, rules: Rules) -> Design? {
  claim if result is some(design) { design.fits(frame.sizes, rules) }

  if rules.nonresponse_rate > 0.0 { return band_for_each_size(frame, rules) }

  grid = grid_of_crowds(frame, rules)
  spared = grid.groups().map(group => units_spared(group, rules))
  proof counts_are_at_most_units(grid.groups(), spared)
  Design.fullest(grid.split_at(best_starts(spared, rules.max_bands)), rules)
}

fn band_for_each_size(frame: Frame, rules: Rules) -> Design? {
  claim if result is some(design) { design.fits(frame.sizes, rules) }

  if frame.size > rules.max_bands { return none }
  design = Design.fullest(frame.groups(), rules)
  is_allowed = design.bands.all(band => band.units >= rules.min_units)
  if is_allowed and design.variance == 0.0 { design } else { none }
}

// Returns how many of a group's units needn't be asked, if it has a band of its own.
fn units_spared(group: Group, rules: Rules) -> Int {
  claim 0 <= result < group.units

  if group.noisy_spread(rules.noise) > 0.0 { return 0 }
  group.units - rules.min_draws_for(group.units)
}

// Returns a grid that has just the cuts on either side of each crowd, since no others spare a unit.
fn grid_of_crowds(frame: Frame, rules: Rules) -> Frame {
  claim result.sizes == frame.sizes

  var starts: List<Int> = [0]
  for at in 1..frame.size {
    invariant are_starts(starts, at)

    if units_spared(frame.at(at - 1), rules) > 0 or units_spared(frame.at(at), rules) > 0 {
      starts.push(at)
    }
  }

  frame.regrouped(starts)
}

// Where the last band starts, for each position that it may end at. A list of those starts would
// take eight times the memory, and there may be 128 layers of half a million positions.
type Layer {
  // Says for each group that a band which ends with it holds nothing else.
  is_alone: List<Bool>,
  // The positions before which more can be spared than before any earlier one. Any other band
  // starts at the last of these that it can, or else at 0.
  leaders: List<Int>,
  // What one band fewer can spare before each position.
  earlier: ProofOnly<List<Int>>,
}
  claim every leader in @leaders { leader >= 0 }

fn Layer.start_for(self, end: Int) -> Int {
  proved require 1 <= end <= @is_alone.size

  claim 0 <= result < end

  if @is_alone[end - 1] { end - 1 } else { @leaders.last_where(leader => leader < end) else 0 }
}

// Returns where the bands start that spare the most, given what each group spares if it's alone.
fn best_starts(spared: [Int], max_bands: Int) -> List<Int> {
  proved require are_counts(spared) and max_bands >= 1

  claim are_starts(result, spared.size) and result.size <= max_bands
  claim every other: [Int] {
    if are_starts(other, spared.size) and other.size <= max_bands {
      spared_by(other, spared) <= spared_by(result, spared)
    }
  }

  // For each position, the most that the bands so far can spare on the groups before it.
  var most = List.filled(spared.size + 1, 0), layers = List<Layer>()
  most[1] = spared[0]
  for _ in 1..max_bands {
    // Each layer holds the best last bands, given what the layer before it can spare.
    invariant is_possible(most, spared) and are_best(layers, most, spared)

    layers.push(add_band(edit most, spared))
  }

  proof none_spares_more(layers, most, spared)
  trace_back(layers, proof_only(most), spared)
}

fn trace_back(layers: [Layer], most: ProofOnly<List<Int>>, spared: [Int]) -> List<Int> {
  proved require spared.size >= 1 and are_best(layers, most, spared)

  claim are_starts(result, spared.size) and result.size <= layers.size + 1
  claim spared_by(result, spared) == most[spared.size]

  var cuts = List<Int>(), end = spared.size
  for at, layer in reverse layers {
    invariant are_starts([0] + cuts, spared.size) and end == (cuts.first() else spared.size)
    invariant most_after(at, layers, most)[end] + spared_by(cuts, spared) == most[spared.size]

    start = layer.start_for(end)
    if start == 0 { break }
    cuts.insert(0, start)
    end = start
  }

  [0] + cuts
}

// Raises `most` to what one more band can spare.
fn add_band(edit most: [Int], spared: [Int]) -> Layer {
  proved require are_counts(spared) and is_possible(most, spared)

  claim is_possible(most, spared) and result.earlier == old most
  claim result.gives(most, spared)

  spec earlier = most
  var layer = Layer {
    is_alone: List.filled(spared.size, false),
    leaders: [],
    earlier: proof_only(earlier),
  }

  // What one band fewer can spare before `at`, and the most that it can before any position so far.
  var before = 0, lead = 0
  for at, count in spared {
    // Neither is more than the groups so far could spare, so adding to them is safe.
    invariant 0 <= before <= spared[..at].sum() and 0 <= lead <= spared[..at].sum()
    invariant most[0] == 0 and before == earlier[at] and most[at + 1..] == earlier[at + 1..]
    invariant lead == earlier[layer.leaders.last() else 0]
      and every start in 0..at { earlier[start] <= lead }
    invariant every leader in layer.leaders { 0 <= leader < at }
    invariant every end in 1..=at {
      is_best(layer.start_for(end), end, most[end], earlier, spared)
    }

    if before > lead {
      lead = before
      layer.leaders.push(at)
    }

    alone = before + count
    layer.is_alone[at] = alone > lead
    before = replace(edit most[at + 1], max(alone, lead))
  }

  layer
}
