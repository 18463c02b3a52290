// Asks how the places might have come out with a different crowd. Each resample draws as many
// voters as there really were, with replacement, and ranks the entries again. A voter is drawn with
// all of their ratings, so a harsh or generous one still weighs on everything that they played.
import parallel
import random
import ./jam { Ballot, Category, Person, Rating }
import ./ranking { Rank }
import ./score { Pull, Totals }

pub type Resamples = Int where 1 <= it <= 100_000

pub data Plan { seed: Int, resamples: Resamples }

pub data PlaceRange { best: Int, worst: Int }

// How much of the resamples a range covers, with the rest split evenly between its ends.
pub const coverage_percent = 90

data Vote { entry: Size, rating: Rating }

// Returns a range for each entry that has a rank.
pub fn plausible_places(
  counted: [Ballot],
  category: Category,
  ranks: [Rank?],
  pull: Pull,
  plan: Plan,
) -> List<PlaceRange?> {
  claim result.size == ranks.size
  claim every entry, rank in ranks {
    if rank is some(actual) {
      result[entry] is some(range) and range.best <= actual.place <= range.worst
    } else {
      result[entry] is none
    }
  }

  voters = votes_by_voter(counted, category)

  // The same entries compete every time. Applying the minimum again would drop a thinly supported
  // entry from its worst resamples, and flatter everyone else.
  is_ranked = ranks.map(rank => rank is not none)
  outcomes = parallel.filled_by(plan.resamples, index => {
    var rng = random.stream(plan.seed, index)
    totals = resampled_totals(voters, ranks.size, edit rng)
    ranking.ranks_of(totals, is_ranked, pull).map(rank => rank?.place)
  })

  List.filled_by(ranks.size, entry => {
    ranks[entry].map(
      actual => middle_range(outcomes.filter_map(places => places[entry]), actual.place)
    )
  })
}

// Lists the voters by name, so that the order of the file's rows can't change what a seed draws.
// Someone who always skipped this question isn't one of its voters.
fn votes_by_voter(counted: [Ballot], category: Category) -> List<List<Vote>> {
  var by_name = Map<Person, List<Vote>>()
  for ballot in counted {
    rating = ballot.rating(category) else continue
    by_name.get_or_insert(ballot.voter, []).push(Vote { entry: ballot.entry, rating })
  }

  by_name.keys().sorted().map(name => by_name[name])
}

fn resampled_totals(voters: [List<Vote>], entry_count: Size, edit rng: random.Rng) -> List<Totals> {
  var totals = List.filled(entry_count, Totals {})
  for _ in 0..voters.size {
    for vote in voters[rng.below(voters.size)] {
      edit own = totals[vote.entry]
      own.votes += 1
      own.stars += vote.rating
    }
  }

  totals
}

// Leaves out the luckiest and unluckiest places, but never the one that really happened.
fn middle_range(take places: List<Int>, actual: Int) -> PlaceRange {
  require places.size > 0

  places.sort()
  tail = places.size * (100 - coverage_percent) / 200
  PlaceRange { best: min(places[tail], actual), worst: max(places[places.size - 1 - tail], actual) }
}
