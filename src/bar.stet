// The shape of one diverging bar.
import big { Integer }
import ./blend { Blend }
import ./jam { Rating }

// How far a bar goes from the center if every vote is on one side, in hundredths of a pixel.
pub const reach = 24_000

// Returns distances to the right of the center. Rating r's part runs from edge r - 1 to edge r.
pub fn edges(blend: Blend) -> [Int; 6] {
  require blend.votes() > 0

  // Neutral votes straddle the center evenly, with low ones to their left and high to their right.
  claim result[2] == -result[3]
  claim -reach <= result[0] <= result[1] <= result[2] <= 0
  claim 0 <= result[3] <= result[4] <= result[5] <= reach

  // Each part is as wide as its share, to within two units, and a rating that nobody gave has none.
  claim every rating: Rating {
    spec width = result[rating] - result[rating - 1]
    spec part = blend.share(rating).numerator.value()
    spec whole = blend.share(rating).denominator.value()
    (width - 2) * whole < part * reach < (width + 2) * whole
      and (blend.parts.any(each => each.tally.counts[rating - 1] > 0) or width == 0)
  }

  [ones, twos, neutral, fours, fives] = blend.shares()
  total = neutral.denominator

  // Both sides are measured outward, in halves, so that they round alike.
  to_3 = neutral.numerator
  to_2 = to_3.add(twos.numerator.mul_int(2))
  to_1 = to_2.add(ones.numerator.mul_int(2))
  to_4 = to_3.add(fours.numerator.mul_int(2))
  to_5 = to_4.add(fives.numerator.mul_int(2))
  prove 0 <= to_3.value() <= to_2.value() <= to_1.value() <= 2 * total.value()
  prove to_3.value() <= to_4.value() <= to_5.value() <= 2 * total.value()
  [
    -distance(to_1, total),
    -distance(to_2, total),
    -distance(to_3, total),
    distance(to_3, total),
    distance(to_4, total),
    distance(to_5, total),
  ]
}

fn distance(halves: Integer, total: Integer) -> Int {
  claim if total.value() > 0 {
    result * total.value() <= halves.value() * (reach / 2) < (result + 1) * total.value()
  }

  claim if 0 <= halves.value() <= 2 * total.value() { 0 <= result <= reach }

  halves.mul_int(reach / 2).div_rem_floor(total)?.quotient.to_int()
    else panic("a share is from 0 to 1")
}
