fn totals_of(pairs: [(Size, Size)]) -> List<Totals> {
  pairs.map(((votes, stars)) => Totals { votes, stars })
}

fn places_of(pairs: [(Size, Size)], min_votes: Positive) -> List<Int?> {
  ranks(totals_of(pairs), Rules { min_votes, pull: 5 }).map(rank => rank?.place)
}

test "an entry is ranked from exactly the minimum, and takes no place below it" {
  pairs: List<(Size, Size)> = [(2, 10), (3, 12), (50, 100), (0, 0)]
  expect places_of(pairs, 2) == [1, 2, 3, none]  // The scores are 3.013, 2.886 and 2.020.
  expect places_of(pairs, 3) == [none, 1, 2, none]
  expect places_of(pairs, 51) == [none, none, none, none]
}

test "an unranked entry's votes are part of the overall mean" {
  // The mean is 15/5, so the score is (13 + 5 × 3) / (3 + 5).
  ranked = ranks(totals_of([(3, 13), (2, 2)]), Rules { min_votes: 3, pull: 5 })
  expect ranked[0]?.score.rounded() == 3.5
}

test "a category that everyone skipped ranks nobody" {
  expect places_of([(0, 0), (0, 0)], 1) == [none, none]
  expect places_of([], 1).is_empty()
}
