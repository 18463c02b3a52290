fn poll_of(pairs: [(Size, Size)], weight: Weight = 1) -> Poll {
  Poll { weight, totals: pairs.map(((votes, stars)) => Totals { votes, stars }) }
}

fn places_in(pairs: [(Size, Size)], min_votes: Positive) -> List<Int?> {
  ranks([poll_of(pairs)], pairs.size, Rules { min_votes, pull: 5 }).map(rank => rank?.place)
}

test "an entry is ranked from exactly the minimum, and takes no place below it" {
  pairs: List<(Size, Size)> = [(2, 10), (3, 12), (50, 100), (0, 0)]
  expect places_in(pairs, 2) == [1, 2, 3, none]  // The scores are 3.013, 2.886 and 2.020.
  expect places_in(pairs, 3) == [none, 1, 2, none]
  expect places_in(pairs, 51) == [none, none, none, none]
}

test "an unranked entry's votes are part of the category's mean" {
  // The mean is 15/5, so the score is (13 + 5 × 3) / (3 + 5).
  ranked = ranks([poll_of([(3, 13), (2, 2)])], 2, Rules { min_votes: 3, pull: 5 })
  expect ranked[0]?.score.rounded() == 3.5
}

test "a category that everyone skipped ranks nobody" {
  expect places_in([(0, 0), (0, 0)], 1) == [none, none]
  expect places_in([], 1).is_empty()
}

test "the weights decide between two polls, and an entry needs the minimum in both" {
  (weight, first, second) = each((1, 2, 1), (2, 1, 1), (3, 1, 2))
  polls = [poll_of([(3, 15), (3, 3), (9, 45)], weight), poll_of([(3, 3), (3, 15), (2, 10)], 2)]
  expect ranks(polls, 3, Rules { min_votes: 3, pull: 5 }).map(rank => rank?.place)
    == [first, second, none]
}

test "a poll that drew no votes leaves the places to the others" {
  polls = [poll_of([(0, 0), (0, 0), (0, 0)], 100), poll_of([(1, 1), (1, 5), (0, 0)])]
  expect place_entries(polls, [true, true, true], 5) == [3, 1, 2]
}
