// The corrections to voters' names that the organizers list on the command line.
import unicode
import ./jam { Ballot, Entry }
import ./names { Person, person, separates_names }

pub type Renames { by_old_name: Map<Person, Rename> }

data Rename {
  written: Text,  // The old name as it was typed, for messages.
  new_name: Person,
}

pub fn Renames.empty() -> Renames { Renames { by_old_name: Map() } }

pub fn Renames.old_names(self) -> List<Person> { @by_old_name.keys() }

pub type Problem =
  | empty_item
  | not_a_pair(Text)
  | blank_name
  | several_names(Text)
  | repeated(Text)
  | old_and_new(Text)
  | no_ballot(Text)

Problem is Shown {
  fn text(self) -> Text {
    match self {
      :empty_item => "an item is empty"
      :not_a_pair(item) => "expected OLD=NEW, but got \"{item}\""
      :blank_name => "a name is blank"
      :several_names(name) => "\"{name}\" has a semicolon or a line break in it"
      :repeated(name) => "\"{name}\" is renamed twice"
      :old_and_new(name) => "\"{name}\" is both an old name and a new one"
      :no_ballot(name) => "no ballot has the voter \"{name}\""
    }
  }
}

// Reads a list such as "jon_42=Jonathan, Ana=Anna".
pub fn parse(list: Str) -> Renames {
  var by_old_name = Map<Person, Rename>()
  for item in list.split(',') {
    if unicode.trim(item).is_empty() { fail Problem.empty_item }
    [left, right] = item.split('=').map(name => unicode.trim(name))
      else fail Problem.not_a_pair(unicode.trim(item))
    old_name = parse_name(left)
    if by_old_name.has(old_name) { fail Problem.repeated(left) }
    by_old_name[old_name] = Rename { written: left, new_name: parse_name(right) }
  }

  // With a chain such as a=b,b=c, it would matter which pair came first.
  for _, rename in by_old_name {
    if by_old_name.get(rename.new_name) is some(next) { fail Problem.old_and_new(next.written) }
  }

  Renames { by_old_name }
}

fn parse_name(name: Str) -> Person {
  if name.chars.any(separates_names) { fail Problem.several_names(name) }
  person(name) else fail Problem.blank_name
}

// Returns whose ballots those under this name are.
pub fn Renames.corrected(self, name: Person) -> Person {
  if @by_old_name.get(name) is some(rename) { rename.new_name } else { name }
}

// Fails if an old name is on none of the ballots, since it's probably mistyped.
pub fn Renames.correct_ballots(self, take ballots: List<Ballot>) -> List<Ballot> {
  var found = Set<Person>()
  for edit ballot in ballots {
    rename = @by_old_name.get(ballot.voter) else continue
    _ = found.add(ballot.voter)
    ballot.voter = rename.new_name
  }

  for old_name, rename in @by_old_name {
    if not found.has(old_name) { fail Problem.no_ballot(rename.written) }
  }

  ballots
}

// A team may list a voter by an old name. They have to be on it by their new one too, or correcting
// their ballots would let their vote for their own team count.
pub fn Renames.correct_teams(self, take entries: List<Entry>) -> List<Entry> {
  for edit entry in entries {
    for old_name, rename in @by_old_name {
      if entry.team.has(old_name) { entry.team.add(rename.new_name) }
    }
  }

  entries
}
