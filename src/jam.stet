// What a jam is made of: its entries, and the ballots that rate them.
import time { Timestamp }
import ./names { Person }
import ./team { Team }

pub table Category | title: Str {
  fun              | "Fun"
  art              | "Art"
  theme            | "Theme"
}

pub type Rating = Int where 1 <= it <= 5

pub data Entry { title: Text, team: Team }

pub data Ballot {
  voter: Person,
  entry: Size,  // A position in the jam's list of entries.
  time: Timestamp,
  fun: Rating? = none,
  art: Rating? = none,
  theme: Rating? = none,
}

// Returns none if the voter skipped this question.
pub fn Ballot.rating(self, category: Category) -> Rating? {
  // Every claim about a category's votes reads them through this, so it mustn't mix up two answers.
  claim if category is :fun { result == @fun }
  claim if category is :art { result == @art }
  claim if category is :theme { result == @theme }

  match category {
    :fun => @fun
    :art => @art
    :theme => @theme
  }
}
