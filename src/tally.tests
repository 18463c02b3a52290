import ./samples { art, cast, fun, theme }

test "each category counts only its own answers" {
  ballots = [
    cast("cy", 0, [5, none]),
    cast("cy", 0, [5, 2]),
    cast("cy", 1, [none, 1]),
    cast("cy", 0, [3, none]),
  ]
  expect tallies(ballots, fun, 2).map(tally => tally.counts) == [[0, 0, 1, 0, 2], [0, 0, 0, 0, 0]]
  expect tallies(ballots, art, 2).map(tally => tally.counts) == [[0, 1, 0, 0, 0], [1, 0, 0, 0, 0]]
  expect tallies(ballots, theme, 2) == [Tally {}, Tally {}]
}

test "the totals are those of the ratings that were given" (ratings: List<Rating?>) {
  given = ratings.filter_map(rating => rating)
  tally = tallies(ratings.map(rating => cast("cy", 0, [rating, 1])), fun, 1)[0]
  expect tally.totals() == Totals { votes: given.size, stars: given.sum(rating => Int(rating)) }
}
