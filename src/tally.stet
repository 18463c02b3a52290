// Counts the ratings in one category.
import ./jam { Ballot, Category, Rating }
import ./score { Totals }

// How many voters gave one entry each rating, from 1 to 5.
pub data Tally { counts: [Size; 5] = [0; 5] }

pub fn Tally.count(self, rating: Rating) -> Size { @counts[rating - 1] }

pub fn Tally.votes(self) -> Size { @count(1) + @count(2) + @count(3) + @count(4) + @count(5) }

pub fn Tally.totals(self) -> Totals {
  claim result.votes == @counts.sum()
  claim result.stars == range_list(1, 6).sum(rating => rating * @counts[rating - 1])

  stars = @count(1) + 2 * @count(2) + 3 * @count(3) + 4 * @count(4) + 5 * @count(5)
  Totals { votes: @votes(), stars }
}

// Returns a tally for each entry.
pub fn tallies(ballots: [Ballot], category: Category, entry_count: Size) -> List<Tally> {
  require every ballot in ballots { ballot.entry < entry_count }

  // Each count is of the ballots that gave exactly that rating, so a skip is in none of them.
  claim result.size == entry_count
  claim every entry, tally in result {
    every rating in 1..6 {
      tally.counts[rating - 1]
        == ballots.count(b => b.entry == entry and b.rating(category) == rating)
    }
  }

  var by_entry = List.filled(entry_count, Tally {})
  for ballot in ballots {
    if ballot.rating(category) is some(given) { by_entry[ballot.entry].counts[given - 1] += 1 }
  }

  by_entry
}
