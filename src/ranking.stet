// Ranks the entries that have enough votes, by the weighted mean of their scores.
import ./score { Fraction, Positive, Pull, Totals }
import ./weighted { Mean, Term, Weight }

pub data Rules { min_votes: Positive, pull: Pull }

// One category's weight, and each entry's totals in it.
pub data Poll { weight: Weight, totals: List<Totals> }

pub data Rank { score: Mean, place: Int }

// A resample may draw none of a category's voters. Any score will do then, as all entries get it.
const unpolled_score = Fraction { numerator: 3, denominator: 1 }

pub spec fn ranked_count(all: [Rank?]) -> Int { all.count(rank => rank is not none) }

// It's the weighted mean of the entry's scores in these polls.
pub spec fn is_score_in(mean: Mean, polls: [Poll], entry: Int, pull: Pull) -> Bool {
  mean.terms.size == polls.size and every at, poll in polls {
    mean.terms[at].weight == poll.weight and poll.gives(mean.terms[at].value, entry, pull)
  }
}

pub spec fn Poll.gives(self, value: Fraction, entry: Int, pull: Pull) -> Bool {
  votes = @totals.sum(own => own.votes)
  if votes == 0 { return value == unpolled_score }
  own = @totals.get(entry) else return false
  value.numerator == own.stars * votes + pull * @totals.sum(each => each.stars)
    and value.denominator == (own.votes + pull) * votes
}

// Returns each entry's rank, or none if it has too few votes in any of the polls.
pub fn ranks(polls: [Poll], entry_count: Size, rules: Rules) -> List<Rank?> {
  require every poll in polls { poll.totals.size == entry_count }

  claim result.size == entry_count
  claim every entry, rank in result {
    (rank is none) == any poll in polls { poll.totals[entry].votes < rules.min_votes }
  }

  claim every entry, rank in result {
    if rank is some(mine) { is_score_in(mine.score, polls, entry, rules.pull) }
  }

  claim every rank in result {
    if rank is some(mine) {
      mine.place
        == 1 + result.count(other => other is some(theirs) and theirs.score.is_above(mine.score))
    }
  }

  claim every rank in result {
    if rank is some(mine) { 1 <= mine.place <= ranked_count(result) }
  }

  is_ranked = List.filled_by(entry_count, entry => {
    polls.all(poll => poll.totals[entry].votes >= rules.min_votes)
  })

  scores = weighted_scores(polls, is_ranked, rules.pull)
  places = score.places(scores)
  List.filled_by(entry_count, entry => rank_of(scores[entry], places[entry]))
}

fn rank_of(mean: Mean?, place: Int?) -> Rank? { Rank { score: try mean, place: try place } }

// Places just the entries that `is_ranked` marks. All of them count toward each poll's mean.
pub fn place_entries(polls: [Poll], is_ranked: [Bool], pull: Pull) -> List<Int?> {
  claim result.size == is_ranked.size
  claim every entry, found in result { (found is not none) == is_ranked[entry] }
  claim every found in result {
    if found is some(place) { 1 <= place <= is_ranked.count(is_in => is_in) }
  }

  claim if weighted_scores(polls, is_ranked, pull) returns means {
    every entry, mean in means {
      if mean is some(mine) {
        result[entry] is some(place)
          and place == 1 + means.count(other => other is some(theirs) and theirs.is_above(mine))
      }
    }
  }

  // The mean of one score is that score, so a single poll is spared the big integers.
  [only] = polls else return score.places(weighted_scores(polls, is_ranked, pull))
  everyone = combined(only.totals)
  scores: List<Fraction?> = List.filled_by(is_ranked.size, entry => {
    if is_ranked[entry] { score_of(only.totals[entry], everyone, pull) } else { none }
  })

  prove every entry, found in scores {
    if found is some(own) and weighted_scores(polls, is_ranked, pull) returns means {
      means[entry] is some(mine)
        and means.count(other => other is some(theirs) and theirs.is_above(mine))
          == scores.count(other => other is some(theirs) and theirs.is_above(own))
    }
  } by {
    if found is some(own)
        and weighted_scores(polls, is_ranked, pull) returns means
        and means[entry] is some(mine) {
      same_rivals_alone(means, scores, mine, own)
    }
  }

  score.places(scores)
}

proof fn same_rivals_alone(means: [Mean?], scores: [Fraction?], mine: Mean, own: Fraction) {
  require mine.is_only(own), means.size == scores.size
  require every at, mean in means {
    if mean is some(theirs) {
      scores[at] is some(value) and theirs.is_only(value)
    } else {
      scores[at] is none
    }
  }

  claim means.count(other => other is some(theirs) and theirs.is_above(mine))
    == scores.count(other => other is some(theirs) and theirs.is_above(own))

  if means.size > 0 {
    spec last = means.size - 1
    same_rivals_alone(means[..last], scores[..last], mine, own)
    if means[last] is some(theirs) and scores[last] is some(value) {
      weighted.one_value_keeps_order(theirs, value, mine, own)
    }
  }
}

fn weighted_scores(polls: [Poll], is_ranked: [Bool], pull: Pull) -> List<Mean?> {
  claim result.size == is_ranked.size
  claim every entry, mean in result { (mean is not none) == is_ranked[entry] }
  claim every entry, mean in result {
    if mean is some(mine) { is_score_in(mine, polls, entry, pull) }
  }

  everyone = polls.map(poll => combined(poll.totals))
  List.filled_by(is_ranked.size, entry => {
    if is_ranked[entry] { weighted_score(polls, everyone, entry, pull) } else { none }
  })
}

fn weighted_score(polls: [Poll], everyone: [Totals], entry: Size, pull: Pull) -> Mean {
  Mean(List.filled_by(polls.size, at => {
    Term { weight: polls[at].weight, value: score_of(polls[at].totals[entry], everyone[at], pull) }
  }))
}

fn score_of(own: Totals, everyone: Totals, pull: Pull) -> Fraction {
  if everyone.votes == 0 { return unpolled_score }
  score.adjusted(own, everyone, pull)
}

// Adds up all of the entries' totals in one category.
pub fn combined(totals: [Totals]) -> Totals {
  claim result.votes == totals.sum(own => own.votes)
  claim result.stars == totals.sum(own => own.stars)

  Totals { votes: totals.sum(own => Int(own.votes)), stars: totals.sum(own => Int(own.stars)) }
}
