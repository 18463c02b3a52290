// Counts the ratings in one category.
import ./categories { Category }
import ./jam { Ballot, Rating }
import ./score { Totals }

// How many voters gave one entry each rating, from 1 to 5.
pub data Tally { counts: [Size; 5] = [0; 5] }

pub fn Tally.count(self, rating: Rating) -> Size { @counts[rating - 1] }

pub fn Tally.votes(self) -> Size {
  claim result == @counts.sum()

  @count(1) + @count(2) + @count(3) + @count(4) + @count(5)
}

pub spec fn Tally.adds_up_to(self, totals: Totals) -> Bool {
  totals.votes == @counts.sum()
    and totals.stars == range_list(1, 6).sum(rating => rating * @counts[rating - 1])
}

pub fn Tally.totals(self) -> Totals {
  claim @adds_up_to(result)

  stars = @count(1) + 2 * @count(2) + 3 * @count(3) + 4 * @count(4) + 5 * @count(5)
  Totals { votes: @votes(), stars }
}

// Each count is of the ballots that gave exactly that rating, so a skip is in none of them.
pub spec fn Tally.is_of(self, ballots: [Ballot], category: Category, entry: Int) -> Bool {
  every rating in 1..6 {
    @counts[rating - 1] == ballots.count(b => b.entry == entry and b.rating(category) == rating)
  }
}

// How many of these ballots answered the question, and the sum of their answers.
pub spec fn votes_in(ballots: [Ballot], category: Category) -> Int {
  ballots.count(b => b.rating(category) is not none)
}

pub spec fn stars_in(ballots: [Ballot], category: Category) -> Int {
  ballots.sum(b => if b.rating(category) is some(given) { given } else { 0 })
}

pub spec fn cast_for(ballots: [Ballot], entry: Int) -> [Ballot] {
  ballots.filter(b => b.entry == entry)
}

// Returns a tally for each entry.
pub fn tallies(ballots: [Ballot], category: Category, entry_count: Size) -> List<Tally> {
  require every ballot in ballots { ballot.entry < entry_count }

  claim result.size == entry_count
  claim every entry, tally in result { tally.is_of(ballots, category, entry) }

  var by_entry = List.filled(entry_count, Tally {})
  for ballot in ballots {
    if ballot.rating(category) is some(given) { by_entry[ballot.entry].counts[given - 1] += 1 }
  }

  by_entry
}

// Adding up the tallies gives what adding up the ballots would, for each entry and for them all.
pub proof fn totals_match_ballots(
  ballots: [Ballot],
  category: Category,
  by_entry: [Tally],
  totals: [Totals],
) {
  require every ballot in ballots { ballot.entry < by_entry.size }
  require totals.size == by_entry.size
  require every entry, tally in by_entry {
    tally.is_of(ballots, category, entry) and tally.adds_up_to(totals[entry])
  }

  claim every entry, own in totals {
    own.votes == votes_in(cast_for(ballots, entry), category)
      and own.stars == stars_in(cast_for(ballots, entry), category)
  }

  claim totals.sum(own => own.votes) == votes_in(ballots, category)
  claim totals.sum(own => own.stars) == stars_in(ballots, category)

  prove every entry, own in totals {
    own.votes == votes_in(cast_for(ballots, entry), category)
      and own.stars == stars_in(cast_for(ballots, entry), category)
  } by {
    split_by_rating(ballots, category, entry)
  }

  split_by_entry(ballots, category, totals.size)
}

proof fn split_by_rating(ballots: [Ballot], category: Category, entry: Int) {
  claim votes_in(cast_for(ballots, entry), category) == range_list(1, 6)
    .sum(rating => ballots.count(b => b.entry == entry and b.rating(category) == rating))
  claim stars_in(cast_for(ballots, entry), category) == range_list(1, 6)
    .sum(rating => rating * ballots.count(b => b.entry == entry and b.rating(category) == rating))

  split_five_ways(ballots, category, entry)
}

spec fn times_given(ballots: [Ballot], category: Category, entry: Int, rating: Int) -> Int {
  ballots.count(b => b.entry == entry and b.rating(category) == rating)
}

// The induction is much quicker with the five ratings written out.
proof fn split_five_ways(ballots: [Ballot], category: Category, entry: Int) {
  spec ones = times_given(ballots, category, entry, 1)
  spec twos = times_given(ballots, category, entry, 2)
  spec threes = times_given(ballots, category, entry, 3)
  spec fours = times_given(ballots, category, entry, 4)
  spec fives = times_given(ballots, category, entry, 5)
  claim votes_in(cast_for(ballots, entry), category) == ones + twos + threes + fours + fives
  claim stars_in(cast_for(ballots, entry), category)
    == ones + 2 * twos + 3 * threes + 4 * fours + 5 * fives

  if ballots.size > 0 {
    split_five_ways(ballots[..ballots.size - 1], category, entry)
  }
}

proof fn split_by_entry(ballots: [Ballot], category: Category, entry_count: Int) {
  require every ballot in ballots { ballot.entry < entry_count }
  claim votes_in(ballots, category)
    == range_list(0, entry_count).sum(entry => votes_in(cast_for(ballots, entry), category))
  claim stars_in(ballots, category)
    == range_list(0, entry_count).sum(entry => stars_in(cast_for(ballots, entry), category))

  if ballots.last() is some(last) {
    spec earlier = ballots[..ballots.size - 1]
    split_by_entry(earlier, category, entry_count)
    sum_differs_at(
      range_list(0, entry_count),
      last.entry,
      entry => votes_in(cast_for(ballots, entry), category),
      entry => votes_in(cast_for(earlier, entry), category),
    )
    sum_differs_at(
      range_list(0, entry_count),
      last.entry,
      entry => stars_in(cast_for(ballots, entry), category),
      entry => stars_in(cast_for(earlier, entry), category),
    )
  }
}
