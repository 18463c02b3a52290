// The corrections to voters' names that the organizers list on the command line.
import unicode
import ./jam { Ballot, Entry }
import ./names { Person, person, separates_names, trim_name }
import ./screening
import ./team { Team }

pub type Renames { by_old_name: Map<Person, Rename> }
  // No new name is an old one, so no pair can act on what another did.
  claim every _, rename in @by_old_name { not @by_old_name.has(rename.new_name) }

data Rename {
  new_name: Person,
  // A refusal quotes the old name without its outer spaces, but with any Braille blanks.
  old_in_refusal: Text,
  // A warning quotes the new name as it does a member, with no outer spaces or Braille blanks.
  new_in_warning: Text,
}

pub fn Renames.empty() -> Renames { Renames { by_old_name: Map() } }

// Returns each new name with the way that it's first written, in that order.
pub fn Renames.new_names(self) -> Map<Person, Text> {
  var new_names = Map<Person, Text>()
  for _, rename in @by_old_name {
    _ = new_names.get_or_insert(rename.new_name, rename.new_in_warning)
  }

  new_names
}

pub type Problem =
  | empty_item
  | not_a_pair(Text)
  | blank_name
  | several_names(Text)
  | repeated(Text)
  | old_and_new(Text)
  | no_ballot(Text)

Problem is Shown {
  fn text(self) -> Text {
    match self {
      :empty_item => "an item is empty"
      :not_a_pair(item) => "expected OLD=NEW, but got \"{item}\""
      :blank_name => "a name is blank"
      :several_names(name) => "\"{name}\" has a semicolon or a line break in it"
      :repeated(name) => "\"{name}\" is renamed twice"
      :old_and_new(name) => "\"{name}\" is both an old name and a new one"
      :no_ballot(name) => "no ballot has the voter \"{name}\""
    }
  }
}

// Reads a list such as "jon_42=Jonathan, Ana=Anna".
pub fn parse(list: Str) -> Renames {
  var by_old_name = Map<Person, Rename>()
  for item in list.split(',') {
    if unicode.trim(item).is_empty() { fail Problem.empty_item }
    [left, right] = item.split('=').map(name => unicode.trim(name))
      else fail Problem.not_a_pair(unicode.trim(item))
    old_name = parse_name(left)
    if by_old_name.has(old_name) { fail Problem.repeated(left) }
    by_old_name[old_name] = Rename {
      new_name: parse_name(right),
      old_in_refusal: left,
      new_in_warning: trim_name(right),
    }
  }

  // With a chain such as a=b,b=c, it would matter which pair came first.
  for _, rename in by_old_name {
    if by_old_name.get(rename.new_name) is some(next) {
      fail Problem.old_and_new(next.old_in_refusal)
    }
  }

  Renames { by_old_name }
}

fn parse_name(name: Str) -> Person {
  if name.chars.any(separates_names) { fail Problem.several_names(name) }
  person(name) else fail Problem.blank_name
}

// Whose ballots those under this name are.
pub spec fn Renames.corrected(self, name: Person) -> Person {
  if @by_old_name.get(name) is some(rename) { rename.new_name } else { name }
}

// Fails if an old name is on none of the ballots, since it's probably mistyped.
pub fn Renames.correct_ballots(self, take ballots: List<Ballot>) -> List<Ballot> {
  claim succeeds == every name, _ in @by_old_name {
    any ballot in old ballots { ballot.voter == name }
  }

  // Only the voters change, and no ballot moves.
  claim if succeeds {
    result.size == (old ballots).size and every at, ballot in old ballots {
      result[at] == Ballot { ..ballot, voter: @corrected(ballot.voter) }
    }
  }

  var found = Set<Person>()
  for at, edit ballot in ballots {
    invariant every name in found {
      any i in 0..at { (old ballots)[i].voter == name }
    }

    invariant every i in 0..at {
      if @by_old_name.has((old ballots)[i].voter) { found.has((old ballots)[i].voter) }
    }

    rename = @by_old_name.get(ballot.voter) else continue
    _ = found.add(ballot.voter)
    ballot.voter = rename.new_name
  }

  for old_name, rename in @by_old_name {
    if not found.has(old_name) { fail Problem.no_ballot(rename.old_in_refusal) }
  }

  ballots
}

// A team may list a voter by an old name. They have to be on it by their new one too, or correcting
// their ballots would let their vote for their own team count.
pub fn Renames.correct_teams(self, take entries: List<Entry>) -> List<Entry> {
  claim result.size == (old entries).size and every at, entry in old entries {
    result[at].title == entry.title and @is_corrected(entry.team, result[at].team)
  }

  for edit entry in entries { @correct_team(edit entry.team) }
  entries
}

// Whoever was on the team still is, under their new name too, and nobody else has joined it.
spec fn Renames.is_corrected(self, written: Team, team: Team) -> Bool {
  every name: Person {
    team.has(name)
      == (written.has(name) or any old_name, rename in @by_old_name {
        rename.new_name == name and written.has(old_name)
      })
  }
}

fn Renames.correct_team(self, edit team: Team) {
  claim @is_corrected(old team, team)

  for old_name, rename in @by_old_name {
    invariant every name: Person {
      team.has(name)
        == ((old team).has(name) or any done, pair in @by_old_name {
          not _rest.has(done) and pair.new_name == name and (old team).has(done)
        })
    }

    if team.has(old_name) { team.add(rename.new_name) }
  }
}

// No correction lets me vote for a team that was written with any of my names.
pub proof fn own_team_never_counts(given: Renames, written: List<Entry>, ballots: List<Ballot>) {
  require every ballot in ballots { ballot.entry < written.size }
  claim if given.correct_teams(written) returns entries {
    if screening.screen(ballots, entries) returns screened {
      every ballot in screened.counted {
        every name: Person {
          if given.corrected(name) == ballot.voter { not written[ballot.entry].team.has(name) }
        }
      }
    }
  }
}
