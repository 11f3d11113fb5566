import ../design/goal { Goal }

fn sizes_below(end: Size) -> List<Int> { List.filled_by(end, unit => unit) }

fn starts_of(grid: Frame) -> List<Int> { grid.groups().map(group => group.lowest) }

test "the zooms end with the first that skips no place to cut" {
  expect zooms(Frame.of_sizes(sizes_below(16))) == [16]
  expect zooms(Frame.of_sizes(sizes_below(1024))) == [16, 64, 256, 1024]
  expect zooms(Frame.of_sizes(sizes_below(1025))) == [16, 64, 256, 1024, 4096]
}

test "a grid steps away from a design's cut on both sides, and stays inside the frame" {
  sizes = sizes_below(100)
  frame = Frame.of_sizes(sizes)
  rules = Rules.of(sizes, Goal { cv: 0.1, max_weight: 25 })
  design = Design.fullest(frame.split_at([0, 40]), rules)
  expect starts_of(around(design, frame, 2)) == [0, 20, 40, 60, 80]
  expect starts_of(of_multiples(design, frame, rules)) == [0, 25, 40, 50, 75, 99]
}
