import ../design/goal { Goal }
import ./frame { Frame }

fn group_of(sizes: [Int]) -> Group {
  frame = Frame.of_sizes(sizes)
  frame.span(0, frame.size)
}

fn rules_at(response_rate: F64) -> Rules {
  Rules.of(List.filled(100, 1), Goal { cv: 0.1, response_rate })
}

test "the band that varies most is taken whole, and one whose units are alike gets two draws" {
  bands = [group_of([1, 1, 1, 1, 1]), group_of([2, 3, 4, 5, 6]), group_of([50, 300, 900])]
  expect allocate(bands, 9.0, rules_at(1.0))?.draws == [2, 3, 3]
  expect allocate(bands, 0.0, rules_at(1.0))?.draws == [2, 5, 3]
  expect allocate(bands, 9.0, rules_at(0.9)) is none
}

test "of two bands that tie for the last draw, only one gets it" {
  bands = [group_of([1, 2, 3, 4, 5]), group_of([11, 12, 13, 14, 15])]
  expect allocate(bands, 30.0, rules_at(1.0))?.draws == [3, 2]
}

test "no other way to share the draws takes fewer" (a: [u8; 7], b: [u8; 5], c: [u8; 6], root: u8) {
  rules = rules_at(each(1.0, 0.8))
  limit = F64(root).powi(2) * 9.0
  bands = [a[..], b[..], c[..]].map(sizes => group_of(sizes.map(size => Int(size))))
  var counts = List<Int>()
  for i in rules.min_draws..=7 {
    for j in rules.min_draws..=5 {
      for k in rules.min_draws..=6 {
        if Design(bands, [i, j, k], rules).variance <= limit { counts.push(i + j + k) }
      }
    }
  }

  found = allocate(bands, limit, rules)
  expect found.map(design => design.total_draws()) == counts.min()
  if found is some(design) { expect design.variance <= limit }
}
