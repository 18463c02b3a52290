import ./ranking { Rules }
import ./samples { cast, fun }
import ./tally

// Returns the best and worst plausible places of the ranked entries.
fn ranges_of(
  ballots: [Ballot],
  entry_count: Size,
  seed: Int,
  resamples: Resamples = 400,
) -> List<(Int, Int)> {
  totals = tally.tallies(ballots, fun, entry_count).map(counts => counts.totals())
  ranks = ranking.ranks([Poll { weight: 1, totals }], entry_count, Rules { min_votes: 3, pull: 5 })
  plausible_places(ballots, [Criterion { category: fun, weight: 1 }], ranks, 5, Plan {
    seed,
    resamples,
  }).filter_map(found => found.map(range => (range.best, range.worst)))
}

// Twelve voters give ten entries ratings with no pattern, so the places are close.
fn close_race() -> List<Ballot> {
  var rng = random.new(7), ballots = List<Ballot>()
  for voter in 0..12 {
    for entry in 0..10 {
      ballots.push(cast("voter {voter}", entry, [u8(1 + rng.below(5))]))
    }
  }

  ballots
}

test "a range leaves out a twentieth at each end" {
  expect middle_range(List.filled_by(100, i => 100 - i), 50) == PlaceRange { best: 6, worst: 95 }
  expect middle_range([3], 3) == PlaceRange { best: 3, worst: 3 }
}

test "a range is widened to hold the real place" {
  expect middle_range([2, 3], 1) == PlaceRange { best: 1, worst: 3 }
  expect middle_range([2, 3], 5) == PlaceRange { best: 2, worst: 5 }
}

test "voters are drawn whole, so entries that each voter rated alike stay tied" {
  var ballots = List<Ballot>()
  for voter in 0..20 {
    for entry in 0..3 {
      ballots.push(cast("voter {voter}", entry, [u8(1 + voter % 5)]))
    }
  }

  expect ranges_of(ballots, 3, 1) == [(1, 1), (1, 1), (1, 1)]
}

test "three votes leave a wider range than fifty" {
  var ballots: List<Ballot> = [
    cast("voter 0", 0, [1]),
    cast("voter 1", 0, [3]),
    cast("voter 2", 0, [5]),
  ]
  for voter in 0..50 {
    ballots.extend([
      cast("voter {voter}", 1, [5]),
      cast("voter {voter}", 2, [u8(3 + Int(voter < 5))]),
    ])
    ballots.extend([
      cast("voter {voter}", 3, [u8(3 - Int(voter < 5))]),
      cast("voter {voter}", 4, [1]),
    ])
  }

  expect ranges_of(ballots, 5, 1) == [(2, 4), (1, 1), (2, 3), (3, 4), (5, 5)]
}

test "an unranked entry never takes a place, however often its voter is drawn" {
  var ballots = List.filled_by(3, voter => cast("voter {voter}", 0, [2]))
  ballots.extend([cast("voter 0", 1, [5]), cast("voter 1", 1, [5])])
  expect ranges_of(ballots, 2, 1) == [(1, 1)]
}

test "the ranges depend on the seed, and not on the order of the ballots" {
  ranges = ranges_of(close_race(), 10, 1, 20)
  expect ranges_of(close_race().reversed(), 10, 1, 20) == ranges
  expect ranges_of(close_race(), 10, 2, 20) != ranges
}

test "people who skipped the question don't change its ranges" {
  skips = List.filled_by(30, voter => cast("voter {100 + voter}", voter % 10, [none]))
  expect ranges_of(skips + close_race(), 10, 1, 20) == ranges_of(close_race(), 10, 1, 20)
}
