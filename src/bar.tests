import ./samples { blend_of }

fn edges_of(counts: [Size; 5]) -> [Int; 6] { edges(blend_of([(1, counts)])) }

test "a unanimous bar reaches the end of its side, or is split in half if it's neutral" {
  expect edges_of([7, 0, 0, 0, 0]) == [-24_000, 0, 0, 0, 0, 0]
  expect edges_of([0, 0, 0, 0, 7]) == [0, 0, 0, 0, 0, 24_000]
  expect edges_of([0, 0, 7, 0, 0]) == [-12_000, -12_000, -12_000, 12_000, 12_000, 12_000]
}

test "a single neutral vote is split too" {
  expect edges_of([1, 2, 1, 4, 2]) == [-8400, -6000, -1200, 1200, 10_800, 15_600]
}

test "opposite votes make a mirror image" (given: [u8; 5]) {
  [a, b, c, d, e] = given
  if given.all(count => count == 0) { return }  // An entry with no votes has no bar.
  one = edges_of([a, b, c, d, e])
  other = edges_of([e, d, c, b, a])
  for at in 0..6 { expect one[at] == -other[5 - at] }
}

test "fives at twice the weight of ones go two thirds rightward" (fives: u32, ones: u32) {
  mixed = blend_of([(2, [0, 0, 0, 0, 1 + Int(fives)]), (1, [1 + Int(ones), 0, 0, 0, 0])])
  expect edges(mixed) == [-8000, 0, 0, 0, 0, 16_000]
}
