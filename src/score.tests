const everyone = Totals { votes: 200, stars: 600 }  // The mean is 3.

fn fraction(numerator: Int, denominator: Positive) -> Fraction {
  Fraction { numerator, denominator }
}

test "three perfect votes lose to fifty very good ones" {
  lucky = adjusted(Totals { votes: 3, stars: 15 }, everyone, 5)
  loved = adjusted(Totals { votes: 50, stars: 220 }, everyone, 5)
  expect lucky.rounded() == 3.75 and loved.rounded() == 4.273
  expect loved.is_above(lucky)
}

test "three terrible votes are pulled up" {
  expect adjusted(Totals { votes: 3, stars: 3 }, everyone, 5).rounded() == 2.25
}

test "an entry with no votes has no average, and scores the mean" {
  expect Totals {}.average() is none
  expect adjusted(Totals {}, everyone, 5).rounded() == 3
}

test "different votes can make an exact tie" {
  // 30/8 and 60/16.
  few = adjusted(Totals { votes: 3, stars: 15 }, everyone, 5)
  more = adjusted(Totals { votes: 11, stars: 45 }, everyone, 5)
  expect places<Fraction>([few, more]) == [1, 1]
}

test "a tie shares a place, and leaves a gap" {
  scores: List<Fraction?> = [fraction(2, 1), fraction(7, 2), none, fraction(4, 1), fraction(14, 4)]
  expect places(scores) == [4, 2, none, 1, 2]
  expect places<Fraction>([]).is_empty()
}

test "scores that a float couldn't tell apart aren't tied" {
  big = 1_000_000_000_000_000_000
  expect places<Fraction>([fraction(3 * big, big), fraction(3 * big + 1, big)]) == [2, 1]
}
