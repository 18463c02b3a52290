// Ranks the entries that have enough votes, by the weighted mean of their scores.
import ./score { Fraction, Positive, Pull, Totals }
import ./weighted { Mean, Term, Weight }

pub data Rules { min_votes: Positive, pull: Pull }

// One category's weight, and each entry's totals in it.
pub data Poll { weight: Weight, totals: List<Totals> }

pub data Rank { score: Mean, place: Int }

pub spec fn ranked_count(all: [Rank?]) -> Int { all.count(rank => rank is not none) }

// Returns each entry's rank, or none if it has too few votes in any of the polls.
pub fn ranks(polls: [Poll], entry_count: Size, rules: Rules) -> List<Rank?> {
  require every poll in polls { poll.totals.size == entry_count }

  claim result.size == entry_count
  claim every entry, rank in result {
    (rank is none) == any poll in polls { poll.totals[entry].votes < rules.min_votes }
  }

  claim every entry, rank in result {
    if rank is some(mine) {
      mine.score.terms.size == polls.size and every at, poll in polls {
        mine.score.terms[at].weight == poll.weight
          and mine.score.terms[at].value
            == score.adjusted(poll.totals[entry], overall(poll.totals), rules.pull)
      }
    }
  }

  claim every rank in result {
    if rank is some(mine) {
      mine.place
        == 1 + result.count(other => other is some(theirs) and theirs.score.is_above(mine.score))
    }
  }

  claim every rank in result {
    if rank is some(mine) { 1 <= mine.place <= ranked_count(result) }
  }

  is_ranked = List.filled_by(entry_count, entry => {
    polls.all(poll => poll.totals[entry].votes >= rules.min_votes)
  })

  scores = weighted_scores(polls, is_ranked, rules.pull)
  places = score.places(scores)
  List.filled_by(entry_count, entry => rank_of(scores[entry], places[entry]))
}

fn rank_of(mean: Mean?, place: Int?) -> Rank? { Rank { score: try mean, place: try place } }

// Places just the entries that `is_ranked` marks. All of them count toward the overall means.
pub fn places_of(polls: [Poll], is_ranked: [Bool], pull: Pull) -> List<Int?> {
  claim result.size == is_ranked.size
  claim every entry, found in result { (found is not none) == is_ranked[entry] }
  claim every found in result {
    if found is some(place) { 1 <= place <= is_ranked.count(is_in => is_in) }
  }

  // The mean of one score is that score, so a single poll is spared the big integers.
  [only] = polls else return score.places(weighted_scores(polls, is_ranked, pull))
  everyone = overall(only.totals)
  scores: List<Fraction?> = List.filled_by(is_ranked.size, entry => {
    if is_ranked[entry] { score_of(only.totals[entry], everyone, pull) } else { none }
  })

  score.places(scores)
}

fn weighted_scores(polls: [Poll], is_ranked: [Bool], pull: Pull) -> List<Mean?> {
  everyone = polls.map(poll => overall(poll.totals))
  List.filled_by(is_ranked.size, entry => {
    if is_ranked[entry] { weighted_score(polls, everyone, entry, pull) } else { none }
  })
}

fn weighted_score(polls: [Poll], everyone: [Totals], entry: Size, pull: Pull) -> Mean {
  Mean(List.filled_by(polls.size, at => {
    Term { weight: polls[at].weight, value: score_of(polls[at].totals[entry], everyone[at], pull) }
  }))
}

// A resample may draw none of a category's voters. Any score will do then, as all entries get it.
fn score_of(own: Totals, everyone: Totals, pull: Pull) -> Fraction {
  if everyone.votes == 0 { return Fraction { numerator: 3, denominator: 1 } }
  score.adjusted(own, everyone, pull)
}

pub fn overall(totals: [Totals]) -> Totals {
  claim result.votes == totals.sum(own => own.votes)
  claim result.stars == totals.sum(own => own.stars)

  Totals { votes: totals.sum(own => Int(own.votes)), stars: totals.sum(own => Int(own.stars)) }
}
