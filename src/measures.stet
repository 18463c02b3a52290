// Works out each entry's tally, rank and range in one category, from the ballots that count.
import ./categories { Category }
import ./jam { Ballot }
import ./ranking { Rank, Rules, ranked_count }
import ./resampling { PlaceRange, Plan, plausible_places }
import ./score { Fraction, Pull }
import ./tally { Tally, cast_for, stars_in, votes_in }

// The lists are in the order of the jam's entries.
pub data Measures {
  mean: Fraction?,
  tallies: List<Tally>,
  ranks: List<Rank?>,
  ranges: List<PlaceRange?>,
}

// The average of every answer to the question, or none if there are no answers.
pub spec fn is_mean_of(mean: Fraction?, counted: [Ballot], category: Category) -> Bool {
  exact = mean else return votes_in(counted, category) == 0
  exact.numerator == stars_in(counted, category)
    and exact.denominator == votes_in(counted, category)
}

// (own stars + pull × overall mean) / (own votes + pull), with both halves times the overall votes.
pub spec fn is_score_of(
  score: Fraction,
  counted: [Ballot],
  category: Category,
  entry: Int,
  pull: Pull,
) -> Bool {
  own = cast_for(counted, entry)
  votes = votes_in(counted, category)
  score.numerator == stars_in(own, category) * votes + pull * stars_in(counted, category)
    and score.denominator == (votes_in(own, category) + pull) * votes
}

pub fn measure(
  counted: [Ballot],
  entry_count: Size,
  category: Category,
  rules: Rules,
  plan: Plan,
) -> Measures {
  claim result.tallies.size == entry_count
    and result.ranks.size == entry_count
    and result.ranges.size == entry_count
  claim is_mean_of(result.mean, counted, category)
  claim every entry, own in result.tallies { own.is_of(counted, category, entry) }
  claim every entry, rank in result.ranks {
    (rank is none) == (votes_in(cast_for(counted, entry), category) < rules.min_votes)
  }

  claim every entry, rank in result.ranks {
    if rank is some(mine) {
      is_score_of(mine.score, counted, category, entry, rules.pull)
        and mine.place
          == 1 + result.ranks.count(
            other => other is some(theirs) and theirs.score.is_above(mine.score)
          )
    }
  }

  claim result.ranges == plausible_places(counted, category, result.ranks, rules.pull, plan)
  claim every entry, rank in result.ranks {
    if rank is some(mine) {
      result.ranges[entry] is some(range)
        and 1 <= range.best <= mine.place <= range.worst <= ranked_count(result.ranks)
    }
  }

  tallies = tally.tallies(counted, category, entry_count)
  totals = tallies.map(each => each.totals())
  proof tally.totals_match_ballots(counted, category, tallies, totals)
  ranks = ranking.ranks(totals, rules)
  ranges = plausible_places(counted, category, ranks, rules.pull, plan)
  Measures { mean: ranking.overall(totals).average(), tallies, ranks, ranges }
}
