// Searches for the design with the fewest draws whose variance is within a limit.

import ../design/goal { Rules }
import ../design/precision { least_int }
import ./allocate { Design, allocate }
import ./census
import ./exact
import ./frame { Frame, are_starts }
import ./pricing { Costs }

// How many places to cut are weighed at once. The time for that grows with its square.
pub const grid_size = 256

// How many partial designs close_gap may queue. That's all of them if there are up to 15 sizes.
const max_partials = 50_000

// Returns a census to start from. It's within the limit if any is, and otherwise comes closest.
pub fn starting_census(frame: Frame, limit: F64, rules: Rules) -> Design {
  proved require rules.min_units <= frame.sizes.size

  claim result.fits(frame.sizes, rules)

  if frame.size > grid_size {
    quick = census.find(frame.coarsened(grid_size), limit, rules)
    if quick.variance <= limit { return quick }
  }

  census.find(frame, limit, rules)
}

// Returns the best design that can be found, or none if even `start`'s bands can't meet the limit.
pub fn fewest_draws(frame: Frame, start: Design, limit: F64, rules: Rules) -> Design? {
  proved require start.fits(frame.sizes, rules)

  claim if result is some(design) { design.fits(frame.sizes, rules) }

  var best = try allocate(start.bands, limit, rules)
  improve(edit best, frame.coarsened(grid_size), limit, rules)
  if frame.size > grid_size { zoom_in(edit best, frame, limit, rules) }

  // A design with no variance meets any limit, and the grids may have hidden its cuts. It has to
  // ask a unit of each size, so it's seldom worth looking for.
  if best.total_draws() > frame.size and exact.find(frame, rules) is some(design) {
    if design.total_draws() < best.total_draws() { best = design }
  }

  best
}

// The grid left out some places to cut, so this looks ever more closely around the cuts that won.
fn zoom_in(edit best: Design, frame: Frame, limit: F64, rules: Rules) {
  proved require best.fits(frame.sizes, rules)

  claim best.fits(frame.sizes, rules)

  var zoom = 16
  loop {
    decreases 16 * frame.size - zoom

    improve(edit best, grid_around(best, frame, zoom), limit, rules)
    if zoom >= frame.size { break }
    zoom *= 4
  }

  // A band that's a few units over a multiple of max_weight wastes a draw, and zooming seldom lines
  // up several cuts at once.
  if best.bands.any(band => band.units > rules.max_weight) {
    improve(edit best, grid_of_multiples(best, frame, rules), limit, rules)
  }
}

// Returns a grid with a design's own cuts and some on either side of each. Their spacing is the
// width of the narrower band beside that cut, divided by zoom.
pub fn grid_around(design: Design, frame: Frame, zoom: Int) -> Frame {
  proved require zoom >= 1

  claim result.sizes == frame.sizes

  edges = design.bands.map(band => frame.position_of(band.lowest)) + [frame.size]
  reach = max(grid_size / (2 * design.bands.size), 4)
  var starts: List<Int> = [0]
  for at in 1..edges.size - 1 {
    invariant starts.has(0) and every start in starts { 0 <= start < frame.size }

    width = min(edges[at] - edges[at - 1], edges[at + 1] - edges[at])
    for step in -reach..reach + 1 {
      invariant starts.has(0) and every start in starts { 0 <= start < frame.size }

      start = edges[at] + step * width.ceil_div(zoom)
      if 0 < start < frame.size { starts.push(start) }
    }
  }

  starts.sort()
  starts.dedup()
  frame.regrouped(starts)
}

// Returns a grid with a design's own cuts, and those near each that have a multiple of max_weight
// units below them. Where equal sizes rule such a cut out, it takes the last one before that.
fn grid_of_multiples(design: Design, frame: Frame, rules: Rules) -> Frame {
  claim result.sizes == frame.sizes

  reach = max(grid_size / (2 * design.bands.size), 4)
  var starts: List<Int> = [0]
  for band in design.bands {
    invariant starts.has(0) and every start in starts { 0 <= start < frame.size }

    own = frame.position_of(band.lowest)
    if not (0 < own < frame.size) { continue }
    starts.push(own)
    nearest = frame.span(0, own).units / rules.max_weight
    for multiple in nearest - reach..nearest + reach + 1 {
      invariant starts.has(0) and every start in starts { 0 <= start < frame.size }

      starts.push(least_int(0, frame.size - 1, last => {
        frame.span(0, last + 1).units.ceil_div(rules.max_weight) > multiple
      }))
    }
  }

  starts.sort()
  starts.dedup()
  frame.regrouped(starts)
}

// Replaces `best` if the cuts that a grid offers give a better design.
fn improve(edit best: Design, grid: Frame, limit: F64, rules: Rules) {
  proved require best.fits(grid.sizes, rules)

  claim best.fits(grid.sizes, rules)

  smallest = Design.at_price(grid.split_at([0]), 0.0, rules)
  keep_better(edit best, allocate(smallest.bands, limit, rules))
  if best.total_draws() <= smallest.total_draws() { return }

  balance = pricing.balance(grid, smallest, best, limit, rules)
  keep_better(edit best, allocate(balance.within.bands, limit, rules))
  keep_better(edit best, allocate(balance.over.bands, limit, rules))
  close_gap(edit best, grid, balance.costs, limit, rules)
}

fn keep_better(edit best: Design, take candidate: Design?) {
  design = take candidate else return
  if design.is_better_than(best) { best = design }
}

// The bands from `starts` up to `end`, what they cost, and the least that a whole design can cost
// if it begins with them.
type Partial { starts: List<Int>, end: Int, cost: F64, bound: F64 }

// Says that a partial design is either whole, or has room for another band.
spec fn Partial.is_sound(self, size: Int, max_bands: Int) -> Bool {
  (if @end == 0 { @starts.size == 0 } else { are_starts(@starts, @end) })
    and 0 <= @end <= size
    and @starts.size + Int(@end < size) <= max_bands
}

// Draws are whole numbers, so the best design need not be the cheapest at any price. But one that
// saves a draw and meets the limit can't cost more than `ceiling`. This tries the cuts that are
// under that, cheapest first, and if it gets through them all then `best` is the best on this grid.
fn close_gap(edit best: Design, grid: Frame, costs: Costs, limit: F64, rules: Rules) {
  proved require best.fits(grid.sizes, rules) and costs.frame_size() == grid.size

  claim best.fits(grid.sizes, rules)

  var queue = Heap<Partial>(), queued = 1
  queue.push(Partial { starts: [], end: 0, cost: 0.0, bound: 0.0 }, is_cheaper)
  while queue.pop(is_cheaper) is some(partial) {
    invariant every each in queue.items() { each.is_sound(grid.size, rules.max_bands) }
    decreases max_partials - queued + queue.size

    ceiling = (F64(best.total_draws() - 1) + costs.price * limit) * (1.0 + 1e-12)
    if partial.bound > ceiling { return }
    if partial.end == grid.size {
      keep_better(edit best, allocate(grid.split_at(partial.starts), limit, rules))
      continue
    }

    // The last band that's allowed takes whatever is left.
    starts = partial.starts + [partial.end]
    first_end = if starts.size == rules.max_bands { grid.size } else { partial.end + 1 }
    for end in first_end..=grid.size {
      cost = partial.cost + costs.of_band(partial.end, end)
      bound = cost + costs.of_rest(end, rules.max_bands - starts.size)
      if bound <= ceiling and queued < max_partials {
        queue.push(Partial { starts, end, cost, bound }, is_cheaper)
        queued += 1
      }
    }
  }
}

fn is_cheaper(a: Partial, b: Partial) -> Bool { a.bound < b.bound }
