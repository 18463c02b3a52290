// The shape of one diverging bar.
import ./tally { Tally }

// How far a bar goes from the center if every vote is on one side, in hundredths of a pixel.
pub const reach = 24_000

// Returns distances to the right of the center. Rating r's part runs from edge r - 1 to edge r.
pub fn edges(votes: Tally) -> [Int; 6] {
  require votes.votes() > 0

  // Neutral votes straddle the center evenly, with low ones to their left and high to their right.
  claim result[2] == -result[3]
  claim -reach <= result[0] <= result[1] <= result[2] <= 0
  claim 0 <= result[3] <= result[4] <= result[5] <= reach

  // Each part is as wide as its share, to within two units, and a rating that nobody gave has none.
  claim every at in 0..5 {
    spec width = result[at + 1] - result[at]
    (width - 2) * votes.votes() < votes.counts[at] * reach < (width + 2) * votes.votes()
      and (votes.counts[at] > 0 or width == 0)
  }

  // Both sides are measured outward, so that they round alike.
  total = votes.votes()
  neutral = votes.count(3)
  [
    -distance(neutral + 2 * (votes.count(2) + votes.count(1)), total),
    -distance(neutral + 2 * votes.count(2), total),
    -distance(neutral, total),
    distance(neutral, total),
    distance(neutral + 2 * votes.count(4), total),
    distance(neutral + 2 * (votes.count(4) + votes.count(5)), total),
  ]
}

fn distance(half_votes: Int, total: Int) -> Int { half_votes * (reach / 2) / total }
