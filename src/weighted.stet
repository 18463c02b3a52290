// The exact weighted mean of some fractions. Its denominator is the product of theirs, which takes
// hundreds of bits for ten scores.
import big { Integer }
import ./categories { max_categories }
import ./score { Fraction, Ratio, Thousandths }

pub type Weight = Int where 1 <= it <= 100

pub data Term { weight: Weight, value: Fraction }

// The sum of each weight × its value is `sum_top` / `sum_bottom`.
pub spec fn sum_top(terms: [Term]) -> Int {
  last = terms.last() else return 0
  earlier = terms[..terms.size - 1]
  sum_top(earlier) * last.value.denominator
    + last.weight * last.value.numerator * sum_bottom(earlier)
}

pub spec fn sum_bottom(terms: [Term]) -> Int {
  claim result >= 1

  last = terms.last() else return 1
  sum_bottom(terms[..terms.size - 1]) * last.value.denominator
}

// Each of up to ten categories adds at most one 64-bit limb, and so do all of their weights. The
// proofs need a bound to know that two means can always be compared.
type Wide = Integer where it.magnitude.limbs.size <= max_categories + 1

pub type Mean {
  pub readonly terms: List<Term>,
  pub readonly numerator: Wide,
  pub readonly denominator: Wide,
}
  claim @numerator.value() == sum_top(@terms)
  claim @denominator.value() == sum_bottom(@terms) * @terms.sum(term => term.weight)
  claim @denominator.value() >= 1

pub fn Mean.new(take terms: List<Term>) -> Mean {
  require 1 <= terms.size <= max_categories

  claim result.terms == old terms

  var top = Integer.from_int(0), bottom = Integer.from_int(1)
  for at, term in terms {
    invariant top.value() == sum_top(terms[..at]) and bottom.value() == sum_bottom(terms[..at])

    top = top.mul_int(term.value.denominator)
      .add(bottom.mul_int(term.weight * term.value.numerator))
    bottom = bottom.mul_int(term.value.denominator)
  }

  denominator = bottom.mul_int(terms.sum(term => Int(term.weight)))
  Mean { terms, numerator: top, denominator }
}

pub Mean is Ratio {
  spec fn top(self) -> Int { @numerator.value() }
  spec fn bottom(self) -> Int { @denominator.value() }

  fn is_above(self, other: Mean) -> Bool {
    @numerator.mul(other.denominator).compare(other.numerator.mul(@denominator)) > 0
  }
}

pub fn Mean.rounded(self) -> Thousandths { Thousandths.units(@thousandths()) }

pub type Percent = Decimal(1)

pub fn Mean.percent(self) -> Percent { Percent.units(@thousandths()) }

fn Mean.thousandths(self) -> Int {
  @numerator.mul_int(1000).div_rounded(@denominator, :half_up)?.to_int()
    else panic("a mean is at most 5")
}

pub spec fn Mean.is_only(self, value: Fraction) -> Bool {
  @terms.size == 1 and @terms[0].value == value
}

// The mean of one value is that value, whatever its weight.
pub proof fn one_value_is_kept(mean: Mean, value: Fraction) {
  require mean.is_only(value)
  claim mean.top() == mean.terms[0].weight * value.numerator
  claim mean.bottom() == mean.terms[0].weight * value.denominator
}

pub proof fn one_value_keeps_order(a: Mean, a_value: Fraction, b: Mean, b_value: Fraction) {
  require a.is_only(a_value), b.is_only(b_value)
  claim a.is_above(b) == a_value.is_above(b_value)

  one_value_is_kept(a, a_value)
  one_value_is_kept(b, b_value)
}

// Whatever the weights, an entry that's behind in no category isn't behind overall, and it's ahead
// if it leads in any.
pub proof fn no_worse_is_never_behind(mine: Mean, theirs: Mean) {
  require is_no_worse(mine.terms, theirs.terms)
  claim not theirs.is_above(mine)
  claim mine.is_above(theirs) == leads_in_any(mine.terms, theirs.terms)

  sums_keep_order(mine.terms, theirs.terms)
  spec lead =
    sum_top(mine.terms) * sum_bottom(theirs.terms) - sum_top(theirs.terms) * sum_bottom(mine.terms)
  spec gap = mine.top() * theirs.bottom() - theirs.top() * mine.bottom()
  score.same_sign(gap, 1, lead, mine.terms.sum(term => term.weight))
}

pub spec fn is_no_worse(a: [Term], b: [Term]) -> Bool {
  a.size == b.size and every at, term in a {
    term.weight == b[at].weight and not b[at].value.is_above(term.value)
  }
}

pub spec fn leads_in_any(a: [Term], b: [Term]) -> Bool {
  a.size == b.size and any at, term in a { term.value.is_above(b[at].value) }
}

proof fn sums_keep_order(a: [Term], b: [Term]) {
  require is_no_worse(a, b)
  claim a.sum(term => term.weight) == b.sum(term => term.weight)
  claim sum_top(a) * sum_bottom(b) >= sum_top(b) * sum_bottom(a)
  claim (sum_top(a) * sum_bottom(b) > sum_top(b) * sum_bottom(a)) == leads_in_any(a, b)

  if a.size > 0 {
    spec n = a.size - 1
    sums_keep_order(a[..n], b[..n])

    // The whole lead is positive multiples of the earlier terms' lead and the last one's.
    spec x = a[n].value
    spec y = b[n].value
    spec earlier = sum_top(a[..n]) * sum_bottom(b[..n]) - sum_top(b[..n]) * sum_bottom(a[..n])
    spec last = x.numerator * y.denominator - y.numerator * x.denominator
    spec earlier_factor = x.denominator * y.denominator
    spec last_factor = a[n].weight * sum_bottom(a[..n]) * sum_bottom(b[..n])
    prove sum_top(a) * sum_bottom(b) - sum_top(b) * sum_bottom(a)
      == earlier * earlier_factor + last * last_factor
    score.same_sign(earlier * earlier_factor, 1, earlier, earlier_factor)
    score.same_sign(last * last_factor, 1, last, last_factor)
  }
}

// If five values make up a whole in each term, then so do their five means.
pub proof fn make_a_whole(a: [Term], b: [Term], c: [Term], d: [Term], e: [Term]) {
  require is_like(a, c), is_like(b, c), is_like(d, c), is_like(e, c)
  require every at, term in c {
    a[at].value.numerator
        + b[at].value.numerator
        + term.value.numerator
        + d[at].value.numerator
        + e[at].value.numerator
      == term.value.denominator
  }

  claim sum_top(a) + sum_top(b) + sum_top(c) + sum_top(d) + sum_top(e)
    == sum_bottom(c) * c.sum(term => term.weight)

  if c.size > 0 {
    spec n = c.size - 1
    make_a_whole(a[..n], b[..n], c[..n], d[..n], e[..n])
    same_bottom(a[..n], c[..n])
    same_bottom(b[..n], c[..n])
    same_bottom(d[..n], c[..n])
    same_bottom(e[..n], c[..n])

    // All five sums grow alike, so the last numerators add up to one more whole.
    spec below = sum_bottom(c[..n])
    spec weight = c[n].weight
    spec whole = c[n].value.denominator
    prove sum_top(a) == sum_top(a[..n]) * whole + weight * a[n].value.numerator * below
    prove sum_top(b) == sum_top(b[..n]) * whole + weight * b[n].value.numerator * below
    prove sum_top(c) == sum_top(c[..n]) * whole + weight * c[n].value.numerator * below
    prove sum_top(d) == sum_top(d[..n]) * whole + weight * d[n].value.numerator * below
    prove sum_top(e) == sum_top(e[..n]) * whole + weight * e[n].value.numerator * below
  }
}

// They differ only in their numerators.
pub spec fn is_like(a: [Term], b: [Term]) -> Bool {
  a.size == b.size and every at, term in a {
    term.weight == b[at].weight and term.value.denominator == b[at].value.denominator
  }
}

pub proof fn same_bottom(a: [Term], b: [Term]) {
  require is_like(a, b)
  claim sum_bottom(a) == sum_bottom(b)
  claim a.sum(term => term.weight) == b.sum(term => term.weight)

  if a.size > 0 { same_bottom(a[..a.size - 1], b[..b.size - 1]) }
}

pub proof fn keeps_sign(terms: [Term]) {
  require every term in terms { term.value.numerator >= 0 }
  claim sum_top(terms) >= 0
  claim (sum_top(terms) == 0) == every term in terms { term.value.numerator == 0 }

  if terms.size > 0 { keeps_sign(terms[..terms.size - 1]) }
}
