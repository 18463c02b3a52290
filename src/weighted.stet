// The exact weighted mean of some fractions. Its denominator is the product of theirs, which takes
// hundreds of bits for ten scores.
import big { Integer }
import ./score { Fraction, Ratio, Thousandths }

pub type Weight = Int where 1 <= it <= 100

pub data Term { weight: Weight, value: Fraction }

// The sum of each weight × its value is `sum_top` / `sum_bottom`.
pub spec fn sum_top(terms: [Term]) -> Int {
  last = terms.last() else return 0
  earlier = terms[..terms.size - 1]
  sum_top(earlier) * last.value.denominator
    + last.weight * last.value.numerator * sum_bottom(earlier)
}

pub spec fn sum_bottom(terms: [Term]) -> Int {
  claim result >= 1

  last = terms.last() else return 1
  sum_bottom(terms[..terms.size - 1]) * last.value.denominator
}

pub type Mean {
  pub readonly terms: List<Term>,
  pub readonly numerator: Integer,
  pub readonly denominator: Integer,
}
  claim @numerator.value() == sum_top(@terms)
  claim @denominator.value() == sum_bottom(@terms) * @terms.sum(term => term.weight)
  claim @denominator.value() >= 1

pub fn Mean.new(take terms: List<Term>) -> Mean {
  require terms.size > 0

  claim result.terms == old terms

  var top = Integer.from_int(0), bottom = Integer.from_int(1)
  for at, term in terms {
    invariant top.value() == sum_top(terms[..at]) and bottom.value() == sum_bottom(terms[..at])

    top = top.mul_int(term.value.denominator)
      .add(bottom.mul_int(term.weight * term.value.numerator))
    bottom = bottom.mul_int(term.value.denominator)
  }

  denominator = bottom.mul_int(terms.sum(term => Int(term.weight)))
  Mean { terms, numerator: top, denominator }
}

pub Mean is Ratio {
  spec fn top(self) -> Int { @numerator.value() }
  spec fn bottom(self) -> Int { @denominator.value() }

  fn is_above(self, other: Mean) -> Bool {
    @numerator.mul(other.denominator).compare(other.numerator.mul(@denominator)) > 0
  }
}

pub fn Mean.rounded(self) -> Thousandths { Thousandths.units(@thousandths()) }

pub type Percent = Decimal(1)

pub fn Mean.percent(self) -> Percent { Percent.units(@thousandths()) }

fn Mean.thousandths(self) -> Int {
  @numerator.mul_int(1000).div_rounded(@denominator, :half_up)?.to_int()
    else panic("a mean is at most 5")
}
