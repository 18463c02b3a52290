// Values that several modules' tests start from.
import time { Timestamp }
import ./blend { Blend, Part }
import ./categories { Category, max_categories }
import ./jam { Answers, Ballot, Rating }
import ./names { Person }
import ./tally { Tally }
import ./weighted { Weight }

pub const fun = Category("Fun", 0)
pub const art = Category("Art", 1)
pub const theme = Category("Theme", 2)

pub const apostrophes: List<Text> = ["'", "\u{2019}", "\u{2018}", "\u{2bc}"]

pub fn answers(given: [Rating?]) -> Answers {
  var all: Answers = [none; max_categories]
  for position, rating in given { all[position] = rating }
  all
}

// `given` has the answers for fun, art and theme, or just the first of them.
pub fn cast(voter: Str, entry: Size, given: [Rating?], minute: u8 = 0) -> Ballot {
  Ballot {
    voter: Person(voter),
    entry,
    time: Timestamp.of(Moment.epoch() + 1m * Int(minute)),
    answers: answers(given),
  }
}

pub fn blend_of(parts: [(Weight, [Size; 5])]) -> Blend {
  Blend { parts: parts.map(((weight, counts)) => Part { weight, tally: Tally { counts } }) }
}
