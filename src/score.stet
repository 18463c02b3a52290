// Pulls an average toward its category's mean. Scores are exact fractions, because rounding would
// split true ties and invent false ones.
//
// The output calls that the "overall mean", but in the code, "overall" means the weighted ranking.

pub type Positive = Int where it >= 1

// How many imaginary votes, each at the category's mean, are added to every entry.
pub type Pull = Int where 1 <= it <= 1_000_000

// A fraction of any size. It isn't reduced, so compare values with `is_above`, and not with `==`.
pub trait Ratio: Copy + Owned + Equal {
  spec top(self) -> Int

  spec bottom(self) -> Int
    claim result >= 1

  is_above(self, other: Self) -> Bool uses nothing
    claim result == (@top() * other.bottom() > other.top() * @bottom())
}

pub data Fraction { numerator: Int, denominator: Positive }

pub Fraction is Ratio {
  spec fn top(self) -> Int { @numerator }
  spec fn bottom(self) -> Int { @denominator }

  fn is_above(self, other: Fraction) -> Bool {
    claim result == (@numerator * other.denominator > other.numerator * @denominator)

    i128(@numerator) * other.denominator > i128(other.numerator) * @denominator
  }
}

pub proof fn stays_above<R: Ratio>(top: R, middle: R, bottom: R) {
  claim if top.is_above(middle) and not bottom.is_above(middle) { top.is_above(bottom) }
}

pub type Thousandths = Decimal(3)

pub fn Fraction.rounded(self) -> Thousandths {
  Thousandths.from_ratio(@numerator, @denominator, :half_up) else panic("a score is from 1 to 5")
}

// How many ratings there are, and their sum.
pub data Totals { votes: Size = 0, stars: Size = 0 }

pub fn Totals.average(self) -> Fraction? {
  claim (result is none) == (@votes == 0)
  claim if result is some(average) {
    average.numerator == @stars and average.denominator == @votes
  }

  Fraction { numerator: @stars, denominator: try Positive.of(@votes) }
}

// Returns (own stars + pull × mean) / (own votes + pull). The mean is the average of `everyone`,
// which holds all of the category's votes.
pub fn adjusted(own: Totals, everyone: Totals, pull: Pull) -> Fraction {
  require everyone.votes > 0

  claim result.numerator == own.stars * everyone.votes + pull * everyone.stars
  claim result.denominator == (own.votes + pull) * everyone.votes

  Fraction {
    numerator: own.stars * everyone.votes + pull * everyone.stars,
    denominator: (own.votes + pull) * everyone.votes,
  }
}

// The pull always moves a score toward the mean, and never as far as the mean or past it.
pub proof fn lies_between(own: Totals, everyone: Totals, pull: Pull) {
  require own.votes > 0, everyone.votes > 0

  spec average = Fraction { numerator: own.stars, denominator: own.votes }
  spec mean = Fraction { numerator: everyone.stars, denominator: everyone.votes }
  claim average.is_above(adjusted(own, everyone, pull)) == average.is_above(mean)
  claim adjusted(own, everyone, pull).is_above(mean) == average.is_above(mean)
  claim adjusted(own, everyone, pull).is_above(average) == mean.is_above(average)
  claim mean.is_above(adjusted(own, everyone, pull)) == mean.is_above(average)
}

// Of two entries with the same average, the one with more votes wins if that average is above the
// mean, and loses if it's below.
pub proof fn support_counts(few: Totals, many: Totals, everyone: Totals, pull: Pull) {
  require 0 < few.votes < many.votes, everyone.votes > 0
  require few.stars * many.votes == many.stars * few.votes

  claim adjusted(many, everyone, pull).is_above(adjusted(few, everyone, pull))
    == (few.stars * everyone.votes > everyone.stars * few.votes)
  claim adjusted(few, everyone, pull).is_above(adjusted(many, everyone, pull))
    == (few.stars * everyone.votes < everyone.stars * few.votes)

  spec lead = few.stars * everyone.votes - everyone.stars * few.votes
  spec gap = (many.stars * everyone.votes + pull * everyone.stars) * (few.votes + pull)
    - (few.stars * everyone.votes + pull * everyone.stars) * (many.votes + pull)

  // The gap between the two scores is a positive multiple of the gap between average and mean.
  prove gap * few.votes == lead * (pull * (many.votes - few.votes))
  proof same_sign(gap, few.votes, lead, pull * (many.votes - few.votes))
  proof same_sign(gap * everyone.votes, 1, gap, everyone.votes)
}

pub proof fn same_sign(a: Int, a_factor: Int, b: Int, b_factor: Int) {
  require a_factor > 0, b_factor > 0, a * a_factor == b * b_factor
  claim (a > 0) == (b > 0) and (a < 0) == (b < 0)
}

// Returns each score's place, as in 1, 2, 2, 4. An entry with no score has no place.
pub fn places<R: Ratio>(scores: [R?]) -> List<Int?> {
  claim result.size == scores.size
  claim every at, score in scores {
    if score is some(mine) {
      result[at] is some(place)
        and place == 1 + scores.count(other => other is some(theirs) and theirs.is_above(mine))
    } else {
      result[at] is none
    }
  }

  claim every at, found in result {
    if found is some(place) { 1 <= place <= scores.count(score => score is not none) }
  } by {
    if scores[at] is some(mine) { is_not_its_own_rival(scores, at, mine) }
  }

  best_first = sorted_best_first(scores.filter_map(score => score))
  prove every score in scores {
    if score is some(mine) {
      best_first.count(theirs => theirs.is_above(mine))
        == scores.count(other => other is some(theirs) and theirs.is_above(mine))
    }
  } by {
    if score is some(mine) { same_rivals(scores, best_first, mine) }
  }

  scores.map(score => score.map(mine => place_among(best_first, mine)))
}

fn sorted_best_first<R: Ratio>(take scores: List<R>) -> List<R> {
  claim is_permutation(result, old scores)
  claim result.sorted((a, b) => a.is_above(b))

  scores.sort_with((a, b) => a.is_above(b))
  scores
}

fn place_among<R: Ratio>(best_first: [R], mine: R) -> Int {
  proved require best_first.sorted((a, b) => a.is_above(b))
  claim result == 1 + best_first.count(theirs => theirs.is_above(mine))

  1 + best_first.partition_point(theirs => theirs.is_above(mine))
}

// Dropping the unranked entries and sorting the rest doesn't change how many are above a score.
proof fn same_rivals<R: Ratio>(scores: [R?], best_first: [R], mine: R) {
  require is_permutation(best_first, scores.filter_map(score => score))
  claim best_first.count(theirs => theirs.is_above(mine))
    == scores.count(other => other is some(theirs) and theirs.is_above(mine))

  gaps_are_no_rivals(scores, mine)
}

proof fn gaps_are_no_rivals<R: Ratio>(scores: [R?], mine: R) {
  claim scores.filter_map(score => score).count(theirs => theirs.is_above(mine))
    == scores.count(other => other is some(theirs) and theirs.is_above(mine))

  if scores.size > 0 { gaps_are_no_rivals(scores[..scores.size - 1], mine) }
}

proof fn is_not_its_own_rival<R: Ratio>(scores: [R?], at: Int, mine: R) {
  require 0 <= at < scores.size, scores[at] is some(own) and identical(own, mine)
  claim scores.count(other => other is some(theirs) and theirs.is_above(mine))
    < scores.count(score => score is not none)
}
