import time { Timestamp }
import ./names { Person }
import ./samples { answers, art, fun, theme }

fn cast(entry: Size, for_fun: Rating?, for_art: Rating?) -> Ballot {
  Ballot {
    voter: Person("cy"),
    entry,
    time: Timestamp.from_nanos(0),
    answers: answers([for_fun, for_art]),
  }
}

test "each category counts only its own answers" {
  ballots = [cast(0, 5, none), cast(0, 5, 2), cast(1, none, 1), cast(0, 3, none)]
  expect tallies(ballots, fun, 2).map(tally => tally.counts) == [[0, 0, 1, 0, 2], [0, 0, 0, 0, 0]]
  expect tallies(ballots, art, 2).map(tally => tally.counts) == [[0, 1, 0, 0, 0], [1, 0, 0, 0, 0]]
  expect tallies(ballots, theme, 2) == [Tally {}, Tally {}]
}

test "the totals are those of the ratings that were given" (ratings: List<Rating?>) {
  given = ratings.filter_map(rating => rating)
  tally = tallies(ratings.map(rating => cast(0, rating, 1)), fun, 1)[0]
  expect tally.totals() == Totals { votes: given.size, stars: given.sum(rating => Int(rating)) }
}
