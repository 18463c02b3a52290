// Ranks the entries that have enough votes.
import ./score { Fraction, Positive, Pull, Totals }

pub data Rules { min_votes: Positive, pull: Pull }

pub data Rank { score: Fraction, place: Int }

pub spec fn ranked_count(all: [Rank?]) -> Int { all.count(rank => rank is not none) }

// Returns each entry's rank, or none if it has too few votes.
pub fn ranks(totals: [Totals], rules: Rules) -> List<Rank?> {
  claim result.size == totals.size
  claim every entry, own in totals { (result[entry] is none) == (own.votes < rules.min_votes) }
  claim every entry, rank in result {
    if rank is some(mine) {
      mine.score == score.adjusted(totals[entry], overall(totals), rules.pull)
    }
  }

  claim every rank in result {
    if rank is some(mine) {
      mine.place
        == 1 + result.count(other => other is some(theirs) and theirs.score.is_above(mine.score))
    }
  }

  claim every rank in result {
    if rank is some(mine) { 1 <= mine.place <= ranked_count(result) }
  }

  ranks_of(totals, totals.map(own => own.votes >= rules.min_votes), rules.pull)
}

// Ranks just the entries that `is_ranked` marks. All of them count toward the overall mean.
pub fn ranks_of(totals: [Totals], is_ranked: [Bool], pull: Pull) -> List<Rank?> {
  require is_ranked.size == totals.size

  claim result.size == totals.size
  claim every entry, rank in result { (rank is not none) == is_ranked[entry] }
  claim every entry, rank in result {
    if rank is some(mine) {
      mine.score == score.adjusted(totals[entry], overall(totals), pull)
    }
  }

  claim every rank in result {
    if rank is some(mine) {
      mine.place
        == 1 + result.count(other => other is some(theirs) and theirs.score.is_above(mine.score))
    }
  }

  claim every rank in result {
    if rank is some(mine) { 1 <= mine.place <= ranked_count(result) }
  } by {
    if rank is some(mine) { is_not_its_own_rival(result, mine) }
  }

  everyone = overall(totals)
  scores: List<Fraction?> = List.filled_by(totals.size, entry => {
    if is_ranked[entry] { score.adjusted(totals[entry], everyone, pull) } else { none }
  })

  places = score.places(scores)
  List.filled_by(totals.size, entry => rank_of(scores[entry], places[entry]))
}

fn rank_of(adjusted: Fraction?, place: Int?) -> Rank? {
  Rank { score: try adjusted, place: try place }
}

pub fn overall(totals: [Totals]) -> Totals {
  claim result.votes == totals.sum(own => own.votes)
  claim result.stars == totals.sum(own => own.stars)

  Totals { votes: totals.sum(own => Int(own.votes)), stars: totals.sum(own => Int(own.stars)) }
}

proof fn is_not_its_own_rival(all: [Rank?], mine: Rank) {
  require all.has(mine)
  claim all.count(other => other is some(theirs) and theirs.score.is_above(mine.score))
    < ranked_count(all)
}
