// An entry's votes in several weighted categories, taken together. With just one category, all of
// its numbers are that tally's own.
import ./jam { Rating }
import ./score { Fraction }
import ./tally { Tally }
import ./weighted { Mean, Term, Weight }

pub data Part { weight: Weight, tally: Tally }

pub data Blend { parts: List<Part> } where parts.size > 0

// The fewest in any of the categories.
pub fn Blend.votes(self) -> Size {
  claim every part in @parts { result <= part.tally.counts.sum() }
  claim any part in @parts { result == part.tally.counts.sum() }

  var fewest = @parts[0].tally.votes()
  for part in @parts { fewest = min(fewest, part.tally.votes()) }
  fewest
}

// How many answers gave this rating, in all of the categories.
pub fn Blend.count(self, rating: Rating) -> Int {
  @parts.sum(part => Int(part.tally.count(rating)))
}

pub fn Blend.average(self) -> Mean? {
  claim (result is none) == @parts.any(part => part.tally.counts.sum() == 0)
  claim if result is some(mean) {
    mean.terms.size == @parts.size and every at, part in @parts {
      mean.terms[at].weight == part.weight and mean.terms[at].value == part.tally.totals().average()
    }
  }

  if @votes() == 0 { return none }
  Mean(@parts.map(part => part.per_vote(part.tally.totals().stars)))
}

// The weighted mean of this rating's shares of the votes, however many voted in each category.
pub fn Blend.share(self, rating: Rating) -> Mean {
  require @votes() > 0

  claim result.terms.size == @parts.size and every at, part in @parts {
    result.terms[at].weight == part.weight
      and result.terms[at].value.numerator == part.tally.counts[rating - 1]
      and result.terms[at].value.denominator == part.tally.counts.sum()
  }

  claim (result.numerator.value() == 0)
      == every part in @parts { part.tally.counts[rating - 1] == 0 } by {
    weighted.keeps_sign(result.terms)
  }

  Mean(@parts.map(part => part.per_vote(part.tally.count(rating))))
}

// The shares of all five ratings, which make up a whole.
pub fn Blend.shares(self) -> [Mean; 5] {
  require @votes() > 0

  claim every rating: Rating { result[rating - 1] == @share(rating) }
  claim every share in result {
    share.numerator.value() >= 0 and share.denominator.value() == result[2].denominator.value()
  }

  claim result.sum(share => share.numerator.value()) == result[2].denominator.value()

  all = [@share(1), @share(2), @share(3), @share(4), @share(5)]
  prove every share in all {
    share.numerator.value() >= 0 and share.denominator.value() == all[2].denominator.value()
  } by {
    weighted.keeps_sign(share.terms)
    weighted.same_bottom(share.terms, all[2].terms)
  }

  proof weighted.make_a_whole(all[0].terms, all[1].terms, all[2].terms, all[3].terms, all[4].terms)
  all
}

fn Part.per_vote(self, amount: Int) -> Term {
  Term { weight: @weight, value: Fraction { numerator: amount, denominator: @tally.votes() } }
}
