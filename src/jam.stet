// What a jam is made of: its entries, and the ballots that rate them.
import time { Timestamp }
import ./categories { Category, max_categories }
import ./names { Person }
import ./team { Team }

pub type Rating = u8 where 1 <= it <= 5

pub const ratings: [Rating; 5] = [1, 2, 3, 4, 5]

pub data Jam { entries: List<Entry>, ballots: List<Ballot> }

// Everyone who cast a ballot, whether or not it counts.
pub fn Jam.voters(self) -> Set<Person> {
  var voters = Set<Person>()
  for ballot in @ballots { _ = voters.add(ballot.voter) }
  voters
}

pub data Entry { title: Text, team: Team }

pub data Ballot {
  voter: Person,
  entry: Size,  // A position in the jam's list of entries.
  time: Timestamp,
  answers: Answers,
}

// One for each category, and then none. It isn't a list, which would cost each ballot an
// allocation.
pub type Answers = [Rating?; max_categories]

// Returns none if the voter skipped this question.
pub fn Ballot.rating(self, category: Category) -> Rating? {
  // Every claim about a category's votes reads them through this, so it mustn't mix up two answers.
  claim result == @answers[category.position]

  @answers[category.position]
}
