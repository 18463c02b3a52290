// Asks how the places might have come out with a different crowd. Each resample draws as many
// voters as there really were, with replacement, and ranks the entries again. A voter is drawn with
// all of their ratings, so a harsh or generous one still weighs on everything that they played.
import parallel
import random
import ./categories { Criterion }
import ./jam { Ballot, Rating }
import ./names { Person }
import ./ranking { Poll, Rank, ranked_count }
import ./score { Pull, Totals }

pub type Resamples = Int where 1 <= it <= 100_000

pub data Plan { seed: Int, resamples: Resamples }

pub data PlaceRange { best: Int, worst: Int }

// How much of the resamples a range covers, with the rest split evenly between its ends.
pub const coverage_percent = 90

data Vote {
  entry: Size,
  criterion: u8,  // A position in the list of criteria.
  rating: Rating,
}

// Each entry's place in one resample, or none if it's unranked.
type Outcome = List<Int?>

// Returns a range for each entry that has a rank.
pub fn plausible_places(
  counted: [Ballot],
  criteria: [Criterion],
  ranks: [Rank?],
  pull: Pull,
  plan: Plan,
) -> List<PlaceRange?> {
  proved require every rank in ranks {
    if rank is some(actual) { 1 <= actual.place <= ranked_count(ranks) }
  }

  // A range holds the real place, and only places that exist.
  claim result.size == ranks.size
  claim every entry, rank in ranks {
    if rank is some(actual) {
      result[entry] is some(range)
        and 1 <= range.best <= actual.place <= range.worst <= ranked_count(ranks)
    } else {
      result[entry] is none
    }
  }

  // It's the middle of that entry's own places in the resamples.
  claim every entry, rank in ranks {
    if rank is some(actual) {
      result[entry] == middle_range(
        places_taken_by(resample(counted, criteria, ranks, pull, plan), entry),
        actual.place,
      )
    }
  }

  outcomes = resample(counted, criteria, ranks, pull, plan)
  List.filled_by(ranks.size, entry => {
    ranks[entry].map(actual => middle_range(places_taken_by(outcomes, entry), actual.place))
  })
}

// One entry's place in each of the resamples.
fn places_taken_by(outcomes: [Outcome], entry: Size) -> List<Int> {
  claim if outcomes.all(places => entry < places.size and places[entry] is not none) {
    result.size == outcomes.size and every at, place in result { outcomes[at][entry] == place }
  }

  outcomes.filter_map(places => places[entry])
}

// The same entries compete every time. Applying the minimum again would drop a thinly supported
// entry from its worst resamples, and flatter everyone else.
spec fn has_same_rivals(places: Outcome, ranks: [Rank?]) -> Bool {
  places.size == ranks.size and every entry, rank in ranks {
    if rank is none {
      places[entry] is none
    } else {
      places[entry] is some(place) and 1 <= place <= ranked_count(ranks)
    }
  }
}

fn resample(
  counted: [Ballot],
  criteria: [Criterion],
  ranks: [Rank?],
  pull: Pull,
  plan: Plan,
) -> List<Outcome> {
  claim result.size == plan.resamples
  claim every places in result { has_same_rivals(places, ranks) }

  voters = votes_by_voter(counted, criteria)
  parallel.filled_by(plan.resamples, index => {
    var rng = random.stream(plan.seed, index)
    rerank(resampled_polls(voters, criteria, ranks.size, edit rng), ranks, pull)
  })
}

fn rerank(polls: [Poll], ranks: [Rank?], pull: Pull) -> Outcome {
  claim has_same_rivals(result, ranks)

  ranking.place_entries(polls, ranks.map(rank => rank is not none), pull)
}

// Lists the voters by name, so that the order of the file's rows can't change what a seed draws.
// Someone who always skipped these questions isn't one of their voters.
fn votes_by_voter(counted: [Ballot], criteria: [Criterion]) -> List<List<Vote>> {
  var by_name = Map<Person, List<Vote>>()
  for ballot in counted {
    for at, criterion in criteria {
      rating = ballot.rating(criterion.category) else continue
      vote = Vote { entry: ballot.entry, criterion: u8(at), rating }
      by_name.get_or_insert(ballot.voter, []).push(vote)
    }
  }

  by_name.keys().sorted().map(name => by_name[name])
}

fn resampled_polls(
  voters: [List<Vote>],
  criteria: [Criterion],
  entry_count: Size,
  edit rng: random.Rng,
) -> List<Poll> {
  var polls = criteria.map(criterion => {
    Poll { weight: criterion.weight, totals: List.filled(entry_count, Totals {}) }
  })

  // Counting the draws first lets the votes be read once and in order, which is much quicker.
  var draws = List.filled(voters.size, 0)
  for _ in 0..voters.size { draws[rng.below(voters.size)] += 1 }
  for voter, times in draws {
    if times == 0 { continue }
    for vote in voters[voter] {
      edit own = polls[vote.criterion].totals[vote.entry]
      own.votes += times
      own.stars += times * vote.rating
    }
  }

  polls
}

// Leaves out the luckiest and unluckiest places, but never the one that really happened.
fn middle_range(take places: List<Int>, actual: Int) -> PlaceRange {
  require places.size > 0

  claim result.best <= actual <= result.worst
  claim result.best == actual or (old places).has(result.best)
  claim result.worst == actual or (old places).has(result.worst)

  // At most a twentieth of the places are beyond each end.
  claim 20 * (old places).count(place => place < result.best) <= old places.size
  claim 20 * (old places).count(place => place > result.worst) <= old places.size

  // Moving either end inward would leave out the real place, or more than that twentieth.
  claim result.best == actual
    or 20 * (old places).count(place => place <= result.best) > old places.size
  claim result.worst == actual
    or 20 * (old places).count(place => place >= result.worst) > old places.size

  places.sort()
  tail = places.size * (100 - coverage_percent) / 200
  PlaceRange { best: min(places[tail], actual), worst: max(places[places.size - 1 - tail], actual) }
}
