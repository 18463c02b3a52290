import ./score { Positive, places }

fn mean_of(terms: [(Weight, Int, Positive)]) -> Mean {
  Mean(terms.map(((weight, numerator, denominator)) => {
    Term { weight, value: Fraction { numerator, denominator } }
  }))
}

test "each value counts by its weight, and only the mean is rounded" {
  expect mean_of([(2, 15, 3), (1, 50, 50)]).rounded() == 3.667
  expect mean_of([(1, 10_006, 10_000), (1, 10_003, 10_000)]).rounded() == 1
  expect mean_of([(1, 10_006, 10_000), (1, 10_004, 10_000)]).rounded() == 1.001
}

test "the mean of one value is shown as that value is" (weight: Weight, top: u16, bottom: u8) {
  value = Fraction { numerator: top, denominator: 1 + Int(bottom) }
  expect Mean([Term { weight, value }]).rounded() == value.rounded()
}

test "different values can make an exact tie" {
  // As floats, 0.1 + 0.2 is more than 0.3.
  expect places<Mean>([mean_of([(1, 1, 10), (1, 2, 10)]), mean_of([(1, 9, 30), (1, 0, 7)])])
    == [1, 1]
}

test "means of ten values that differ in the 40th decimal aren't tied" {
  // 1/(n - 1) + 1/(n + 1) is more than 2/n, by 2/(n³ - n).
  n = 10_000_000_000_000
  rest = List<(Weight, Int, Positive)>.filled_by(8, at => (100, 3 * n + at, n + at))
  lower = mean_of(rest + [(1, 1, n), (1, 1, n)])
  higher = mean_of(rest + [(1, 1, n - 1), (1, 1, n + 1)])
  expect places<Mean>([lower, higher, none, lower]) == [2, 1, none, 2]
}

test "ten of the largest fractions, at the largest weight, fit in a mean" {
  most = Int.max_value()
  widest = mean_of(List<(Weight, Int, Positive)>.filled(10, (100, most / 100, most)))
  expect widest.rounded() == 0.01 and widest.is_above(mean_of([(1, 0, 1)]))
}
