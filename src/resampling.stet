// Asks how the places might have come out with a different crowd. Each resample draws as many
// voters as there really were, with replacement, and ranks the entries again. A voter is drawn with
// all of their ratings, so a harsh or generous one still weighs on everything that they played.
import parallel
import random
import ./categories { Category }
import ./jam { Ballot, Rating }
import ./names { Person }
import ./ranking { Rank, ranked_count }
import ./score { Pull, Totals }

pub type Resamples = Int where 1 <= it <= 100_000

pub data Plan { seed: Int, resamples: Resamples }

pub data PlaceRange { best: Int, worst: Int }

// How much of the resamples a range covers, with the rest split evenly between its ends.
pub const coverage_percent = 90

data Vote { entry: Size, rating: Rating }

// Each entry's place in one resample, or none if it's unranked.
type Outcome = List<Int?>

// Returns a range for each entry that has a rank.
pub fn plausible_places(
  counted: [Ballot],
  category: Category,
  ranks: [Rank?],
  pull: Pull,
  plan: Plan,
) -> List<PlaceRange?> {
  proved require every rank in ranks {
    if rank is some(actual) { 1 <= actual.place <= ranked_count(ranks) }
  }

  // A range holds the real place, and only places that exist.
  claim result.size == ranks.size
  claim every entry, rank in ranks {
    if rank is some(actual) {
      result[entry] is some(range)
        and 1 <= range.best <= actual.place <= range.worst <= ranked_count(ranks)
    } else {
      result[entry] is none
    }
  }

  // It's the middle of that entry's own places in the resamples.
  claim every entry, rank in ranks {
    if rank is some(actual) {
      result[entry] == middle_range(
        places_of(resample(counted, category, ranks, pull, plan), entry),
        actual.place,
      )
    }
  }

  outcomes = resample(counted, category, ranks, pull, plan)
  List.filled_by(ranks.size, entry => {
    ranks[entry].map(actual => middle_range(places_of(outcomes, entry), actual.place))
  })
}

fn places_of(outcomes: [Outcome], entry: Size) -> List<Int> {
  claim if outcomes.all(places => entry < places.size and places[entry] is not none) {
    result.size == outcomes.size and every at, place in result { outcomes[at][entry] == place }
  }

  outcomes.filter_map(places => places[entry])
}

// The same entries compete every time. Applying the minimum again would drop a thinly supported
// entry from its worst resamples, and flatter everyone else.
spec fn has_same_rivals(places: Outcome, ranks: [Rank?]) -> Bool {
  places.size == ranks.size and every entry, rank in ranks {
    if rank is none {
      places[entry] is none
    } else {
      places[entry] is some(place) and 1 <= place <= ranked_count(ranks)
    }
  }
}

fn resample(
  counted: [Ballot],
  category: Category,
  ranks: [Rank?],
  pull: Pull,
  plan: Plan,
) -> List<Outcome> {
  claim result.size == plan.resamples
  claim every places in result { has_same_rivals(places, ranks) }

  voters = votes_by_voter(counted, category)
  parallel.filled_by(plan.resamples, index => {
    var rng = random.stream(plan.seed, index)
    rerank(resampled_totals(voters, ranks.size, edit rng), ranks, pull)
  })
}

fn rerank(totals: [Totals], ranks: [Rank?], pull: Pull) -> Outcome {
  claim has_same_rivals(result, ranks)

  ranking.ranks_of(totals, ranks.map(rank => rank is not none), pull).map(rank => rank?.place)
}

// Lists the voters by name, so that the order of the file's rows can't change what a seed draws.
// Someone who always skipped this question isn't one of its voters.
fn votes_by_voter(counted: [Ballot], category: Category) -> List<List<Vote>> {
  var by_name = Map<Person, List<Vote>>()
  for ballot in counted {
    rating = ballot.rating(category) else continue
    by_name.get_or_insert(ballot.voter, []).push(Vote { entry: ballot.entry, rating })
  }

  by_name.keys().sorted().map(name => by_name[name])
}

fn resampled_totals(voters: [List<Vote>], entry_count: Size, edit rng: random.Rng) -> List<Totals> {
  var totals = List.filled(entry_count, Totals {})
  for _ in 0..voters.size {
    for vote in voters[rng.below(voters.size)] {
      edit own = totals[vote.entry]
      own.votes += 1
      own.stars += vote.rating
    }
  }

  totals
}

// Leaves out the luckiest and unluckiest places, but never the one that really happened.
fn middle_range(take places: List<Int>, actual: Int) -> PlaceRange {
  require places.size > 0

  claim result.best <= actual <= result.worst
  claim result.best == actual or (old places).has(result.best)
  claim result.worst == actual or (old places).has(result.worst)

  // At most a twentieth of the places are beyond each end.
  claim 20 * (old places).count(place => place < result.best) <= old places.size
  claim 20 * (old places).count(place => place > result.worst) <= old places.size

  // Moving either end inward would leave out the real place, or more than that twentieth.
  claim result.best == actual
    or 20 * (old places).count(place => place <= result.best) > old places.size
  claim result.worst == actual
    or 20 * (old places).count(place => place >= result.worst) > old places.size

  places.sort()
  tail = places.size * (100 - coverage_percent) / 200
  PlaceRange { best: min(places[tail], actual), worst: max(places[places.size - 1 - tail], actual) }
}
