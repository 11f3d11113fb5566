// Chooses a few of a frame's places to cut, where there are too many to weigh at once. A grid is a
// frame that has only those.

import ../design/goal { Rules }
import ../design/precision { least_int }
import ./allocate { Design }
import ./frame { Frame }

// How many places to cut are weighed at once. The time for that grows with its square.
pub const grid_size = 256

// With up to 8 bands, a grid has room for 16 steps on either side of each cut. So at this zoom, it
// reaches right across the narrower band beside the cut.
const first_zoom = 16

// Each zoom is this many times the last. A grid has at least as many steps on either side of a cut,
// so that it reaches about as far as the nearest places that the last one tried.
const zoom_factor = 4

// Returns the zooms for looking ever more closely around a design's cuts. The last is close enough
// that no place is skipped.
pub fn zooms(frame: Frame) -> List<Int> {
  claim every zoom in result { zoom >= 1 }

  var zooms: List<Int> = [first_zoom], zoom = first_zoom
  while zoom < frame.size {
    decreases frame.size - zoom

    zoom *= zoom_factor
    zooms.push(zoom)
  }

  zooms
}

// Returns a grid with a design's own cuts and some on either side of each. Their spacing is the
// width of the narrower band beside that cut, divided by zoom.
pub fn around(design: Design, frame: Frame, zoom: Int) -> Frame {
  proved require zoom >= 1

  claim result.sizes == frame.sizes

  edges = design.bands.map(band => frame.position_of(band.lowest)) + [frame.size]
  steps = reach(design)
  var cuts = List<Int>()
  for at in 1..edges.size - 1 {
    width = min(edges[at] - edges[at - 1], edges[at + 1] - edges[at])
    for step in -steps..=steps { cuts.push(edges[at] + step * width.ceil_div(zoom)) }
  }

  with_cuts(cuts, frame)
}

// Returns a grid with a design's own cuts, and those near each that have a multiple of max_weight
// units below them. Where equal sizes rule such a cut out, it takes the last one before that.
pub fn of_multiples(design: Design, frame: Frame, rules: Rules) -> Frame {
  claim result.sizes == frame.sizes

  steps = reach(design)
  var cuts = List<Int>()
  for band in design.bands {
    own = frame.position_of(band.lowest)
    if not (0 < own < frame.size) { continue }
    cuts.push(own)
    nearest = frame.span(0, own).units / rules.max_weight
    for multiple in nearest - steps..=nearest + steps {
      cuts.push(least_int(0, frame.size - 1, last => {
        frame.span(0, last + 1).units.ceil_div(rules.max_weight) > multiple
      }))
    }
  }

  with_cuts(cuts, frame)
}

// Returns how many steps a grid takes on either side of each of a design's cuts.
fn reach(design: Design) -> Int { max(grid_size / (2 * design.bands.size), zoom_factor) }

// Returns the grid of these positions. They may be in any order, repeat, or be outside the frame.
fn with_cuts(cuts: [Int], frame: Frame) -> Frame {
  claim result.sizes == frame.sizes

  var starts = [0] + cuts.filter(cut => 0 < cut < frame.size)
  starts.sort()
  starts.dedup()
  frame.regrouped(starts)
}
