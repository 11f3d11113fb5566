// Searches for the design with the fewest draws whose variance is within a limit. Throughout the
// search, a limit is the most variance that a design may have.

import ../design/goal { Rules }
import ./allocate { Design, allocate }
import ./census
import ./exact
import ./frame { Frame, are_starts }
import ./grids { grid_size }
import ./pricing { Costs }

// How many partial designs close_gap may queue. That's all of them if there are up to 15 sizes.
const max_partials = 50_000

// Returns a census to start from. It's within the limit if any is, and otherwise comes closest.
pub fn starting_census(frame: Frame, limit: F64, rules: Rules) -> Design {
  proved require rules.min_units <= frame.sizes.size

  claim result.fits(frame.sizes, rules)

  if frame.size > grid_size {
    quick = census.find(frame.coarsened(grid_size), limit, rules)
    if quick.variance <= limit { return quick }
  }

  census.find(frame, limit, rules)
}

// Returns the best design that can be found, or none if even `start`'s bands can't meet the limit.
pub fn best_design(frame: Frame, start: Design, limit: F64, rules: Rules) -> Design? {
  proved require start.fits(frame.sizes, rules)

  claim if result is some(design) { design.fits(frame.sizes, rules) }

  var best = try allocate(start.bands, limit, rules)
  improve(edit best, frame.coarsened(grid_size), limit, rules)
  if frame.size > grid_size { zoom_in(edit best, frame, limit, rules) }

  // A design with no variance meets any limit, and the grids may have hidden its cuts. It has to
  // ask a unit of each size, so it's seldom worth looking for.
  if best.total_draws() > frame.size and exact.find(frame, rules) is some(design) {
    if design.total_draws() < best.total_draws() { best = design }
  }

  best
}

// The grid left out some places to cut, so this looks ever more closely around the cuts that won.
fn zoom_in(edit best: Design, frame: Frame, limit: F64, rules: Rules) {
  proved require best.fits(frame.sizes, rules)

  claim best.fits(frame.sizes, rules)

  for zoom in grids.zooms(frame) {
    improve(edit best, grids.around(best, frame, zoom), limit, rules)
  }

  // A band that's a few units over a multiple of max_weight wastes a draw, and zooming seldom lines
  // up several cuts at once.
  if best.bands.any(band => band.units > rules.max_weight) {
    improve(edit best, grids.of_multiples(best, frame, rules), limit, rules)
  }
}

// Replaces `best` if the cuts that a grid offers give a better design.
fn improve(edit best: Design, grid: Frame, limit: F64, rules: Rules) {
  proved require best.fits(grid.sizes, rules)

  claim best.fits(grid.sizes, rules)

  smallest = Design.at_price(grid.split_at([0]), 0.0, rules)
  keep_better(edit best, allocate(smallest.bands, limit, rules))
  if best.total_draws() <= smallest.total_draws() { return }

  balance = pricing.balance(grid, smallest, best, limit, rules)
  keep_better(edit best, allocate(balance.within.bands, limit, rules))
  keep_better(edit best, allocate(balance.over.bands, limit, rules))
  close_gap(edit best, grid, balance.costs, limit, rules)
}

fn keep_better(edit best: Design, take candidate: Design?) {
  design = take candidate else return
  if design.is_better_than(best) { best = design }
}

// The bands from `starts` up to `end`, what they cost, and the least that a whole design can cost
// if it begins with them.
type Partial { starts: List<Int>, end: Int, cost: F64, bound: F64 }

// Says that a partial design is either whole, or has room for another band.
spec fn Partial.is_sound(self, size: Int, max_bands: Int) -> Bool {
  (if @end == 0 { @starts.size == 0 } else { are_starts(@starts, @end) })
    and 0 <= @end <= size
    and @starts.size + Int(@end < size) <= max_bands
}

// Draws are whole numbers, so the best design need not be the cheapest at any price. But one that
// saves a draw and meets the limit can't cost more than `ceiling`. This tries the cuts that are
// under that, cheapest first, and if it gets through them all then `best` is the best on this grid.
fn close_gap(edit best: Design, grid: Frame, costs: Costs, limit: F64, rules: Rules) {
  proved require best.fits(grid.sizes, rules) and costs.frame_size() == grid.size

  claim best.fits(grid.sizes, rules)

  var queue = Heap<Partial>(), queued = 1
  queue.push(Partial { starts: [], end: 0, cost: 0.0, bound: 0.0 }, is_cheaper)
  while queue.pop(is_cheaper) is some(partial) {
    invariant every each in queue.items() { each.is_sound(grid.size, rules.max_bands) }
    decreases max_partials - queued + queue.size

    ceiling = (F64(best.total_draws() - 1) + costs.price * limit) * (1.0 + 1e-12)
    if partial.bound > ceiling { return }
    if partial.end == grid.size {
      keep_better(edit best, allocate(grid.split_at(partial.starts), limit, rules))
      continue
    }

    // The last band that's allowed takes whatever is left.
    starts = partial.starts + [partial.end]
    first_end = if starts.size == rules.max_bands { grid.size } else { partial.end + 1 }
    for end in first_end..=grid.size {
      cost = partial.cost + costs.of_band(partial.end, end)
      bound = cost + costs.of_rest(end, rules.max_bands - starts.size)
      if bound <= ceiling and queued < max_partials {
        queue.push(Partial { starts, end, cost, bound }, is_cheaper)
        queued += 1
      }
    }
  }
}

fn is_cheaper(a: Partial, b: Partial) -> Bool { a.bound < b.bound }
