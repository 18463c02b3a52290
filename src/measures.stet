// Works out each entry's votes, rank and range by some weighted categories, from the ballots that
// count.
import ./blend { Blend, Part }
import ./categories { Category, Criterion }
import ./jam { Ballot }
import ./ranking { Poll, Rank, Rules, ranked_count }
import ./resampling { PlaceRange, Plan, plausible_places }
import ./score { Fraction, Positive, Pull }
import ./tally { Tally, cast_for, stars_in, votes_in }
import ./weighted { Mean }

pub data Measures {
  means: List<Fraction?>,  // One for each criterion. The other lists have one for each entry.
  blends: List<Blend>,
  ranks: List<Rank?>,
  ranges: List<PlaceRange?>,
}

// The average of every answer to the question, or none if there are no answers.
pub spec fn is_mean_of(mean: Fraction?, counted: [Ballot], category: Category) -> Bool {
  exact = mean else return votes_in(counted, category) == 0
  exact.numerator == stars_in(counted, category)
    and exact.denominator == votes_in(counted, category)
}

// (own stars + pull × mean) / (own votes + pull), with both halves times all the category's votes.
pub spec fn is_score_of(
  score: Fraction,
  counted: [Ballot],
  category: Category,
  entry: Int,
  pull: Pull,
) -> Bool {
  own = cast_for(counted, entry)
  votes = votes_in(counted, category)
  score.numerator == stars_in(own, category) * votes + pull * stars_in(counted, category)
    and score.denominator == (votes_in(own, category) + pull) * votes
}

// It's the mean of the entry's scores in just these categories, each with its own weight.
pub spec fn is_weighted_score_of(
  score: Mean,
  counted: [Ballot],
  criteria: [Criterion],
  entry: Int,
  pull: Pull,
) -> Bool {
  score.terms.size == criteria.size and every at, criterion in criteria {
    score.terms[at].weight == criterion.weight
      and is_score_of(score.terms[at].value, counted, criterion.category, entry, pull)
  }
}

pub spec fn is_blend_of(
  blend: Blend,
  counted: [Ballot],
  criteria: [Criterion],
  entry: Int,
) -> Bool {
  blend.parts.size == criteria.size and every at, criterion in criteria {
    blend.parts[at].weight == criterion.weight
      and blend.parts[at].tally.is_of(counted, criterion.category, entry)
  }
}

pub spec fn has_minimum(
  counted: [Ballot],
  criteria: [Criterion],
  entry: Int,
  min_votes: Positive,
) -> Bool {
  every criterion in criteria {
    votes_in(cast_for(counted, entry), criterion.category) >= min_votes
  }
}

pub fn measure(
  counted: [Ballot],
  entry_count: Size,
  criteria: [Criterion],
  rules: Rules,
  plan: Plan,
) -> Measures {
  claim result.blends.size == entry_count
    and result.ranks.size == entry_count
    and result.ranges.size == entry_count
  claim result.means.size == criteria.size and every at, criterion in criteria {
    is_mean_of(result.means[at], counted, criterion.category)
  }

  claim every entry, own in result.blends { is_blend_of(own, counted, criteria, entry) }
  claim every entry, rank in result.ranks {
    (rank is not none) == has_minimum(counted, criteria, entry, rules.min_votes)
  }

  claim every entry, rank in result.ranks {
    if rank is some(mine) {
      is_weighted_score_of(mine.score, counted, criteria, entry, rules.pull)
        and mine.place
          == 1 + result.ranks.count(
            other => other is some(theirs) and theirs.score.is_above(mine.score)
          )
    }
  }

  claim result.ranges == plausible_places(counted, criteria, result.ranks, rules.pull, plan)
  claim every entry, rank in result.ranks {
    if rank is some(mine) {
      result.ranges[entry] is some(range)
        and 1 <= range.best <= mine.place <= range.worst <= ranked_count(result.ranks)
    }
  }

  tallies = criteria.map(criterion => tally.tallies(counted, criterion.category, entry_count))
  polls = List.filled_by(criteria.size, at => poll_of(criteria[at], tallies[at]))
  prove every at, poll in polls { is_poll_of(poll, counted, criteria[at].category) } by {
    tally.totals_match_ballots(counted, criteria[at].category, tallies[at], poll.totals)
  }

  ranks = ranking.ranks(polls, entry_count, rules)
  ranges = plausible_places(counted, criteria, ranks, rules.pull, plan)
  Measures {
    means: polls.map(poll => ranking.combined(poll.totals).average()),
    blends: List.filled_by(entry_count, entry => blend_of(criteria, tallies, entry)),
    ranks,
    ranges,
  }
}

spec fn is_poll_of(poll: Poll, counted: [Ballot], category: Category) -> Bool {
  poll.totals.sum(own => own.votes) == votes_in(counted, category)
    and poll.totals.sum(own => own.stars) == stars_in(counted, category)
    and every entry, own in poll.totals {
      own.votes == votes_in(cast_for(counted, entry), category)
        and own.stars == stars_in(cast_for(counted, entry), category)
    }
}

fn poll_of(criterion: Criterion, tallies: [Tally]) -> Poll {
  claim result.weight == criterion.weight and result.totals.size == tallies.size
  claim every entry, own in tallies { own.adds_up_to(result.totals[entry]) }

  Poll { weight: criterion.weight, totals: tallies.map(each => each.totals()) }
}

fn blend_of(criteria: [Criterion], tallies: [List<Tally>], entry: Size) -> Blend {
  parts = List.filled_by(criteria.size, at => {
    Part { weight: criteria[at].weight, tally: tallies[at][entry] }
  })

  Blend { parts }
}
