// Decides who is on a team, from the way that it's written.
//
// The joiners, `&` and the word `and`, come between members, but a voter's name may have them too.
// So `Bo and R&D` could be one, two or three people, and whoever it could name is on the team.
import unicode
import ./names { Person, is_name_space, match_key, person, separates_names, trim_name }

pub type Team {
  phrases: List<Phrase>,
  // Whom it names if every joiner comes between two people, and whoever was added.
  pub readonly members: Set<Person>,
}

pub fn Team.new(written: Str) -> Team {
  phrases = unicode.split_where(written, separates_names).map(Phrase.new)
  members = Set.of(phrases.flat_map(phrase => phrase.runs(1).filter_map(person)))
  Team { phrases, members }
}

pub fn Team.has(self, voter: Person) -> Bool {
  if @members.has(voter) { return true }

  // Longer runs aren't kept in a set, since a phrase of n parts has about n² / 2 of them.
  length = part_count(voter)
  length > 1 and @phrases.any(phrase => phrase.runs(length).any(run => person(run) == voter))
}

// Adds just this name, even if it has a joiner in it. The two searches below go by what was
// written, so they never find it.
pub fn Team.add(edit self, member: Person) {
  claim every name: Person { @has(name) == (name == member or (old self).has(name)) }

  _ = @members.add(member)
}

// Names to search teams for. A run of parts can only match a name that has as many.
pub type NameIndex { by_part_count: Map<Size, Set<Person>> }

pub fn NameIndex.new(listed: [Person]) -> NameIndex {
  var by_part_count = Map<Size, Set<Person>>()
  for name in listed {
    _ = by_part_count.get_or_insert(part_count(name), Set()).add(name)
  }

  NameIndex { by_part_count }
}

// Returns the members who match none of the names, each once, as they're first written and in that
// order.
pub fn Team.unmatched_members(self, index: NameIndex) -> List<Text> {
  var unmatched = List<Text>(), seen = Set<Person>()
  for phrase in @phrases {
    for part in phrase.unmatched_parts(index) {
      member = person(part) else continue
      if seen.add(member) { unmatched.push(trim_name(part)) }
    }
  }

  unmatched
}

// Returns those of the names that the team lists, perhaps more than once. For many names, that's
// quicker than asking `has` of each.
pub fn Team.matched_names(self, index: NameIndex) -> List<Person> {
  var matched = List<Person>()
  for phrase in @phrases {
    phrase.for_each_match(index, (name, _, _) => matched.push(name))
  }

  matched
}

// What a team has between two commas, semicolons or line breaks. Its joiners cut it into parts.
data Phrase { written: Text, parts: List<Span> }

// A range of a text's bytes.
data Span { start: Int, end: Int }

fn Phrase.new(written: Str) -> Phrase { Phrase { written, parts: parts_of(written) } }

// Returns each stretch of `length` neighboring parts, as written, with the joiners between them.
fn Phrase.runs(self, length: Int) -> List<Str> {
  var runs = List<Str>()
  for first in 0..=@parts.size - length {
    runs.push(@written[@parts[first].start..@parts[first + length - 1].end])
  }

  runs
}

// Passes on each run that matches one of the names: that name, the run's first part and its length.
fn Phrase.for_each_match(self, index: NameIndex, handle: fn(Person, Size, Size)) {
  for length, wanted in index.by_part_count {
    for first, run in @runs(length) {
      if person(run) is some(name) and wanted.has(name) { handle(name, first, length) }
    }
  }
}

// Returns the parts that aren't in any run that matches one of the names.
fn Phrase.unmatched_parts(self, index: NameIndex) -> List<Str> {
  var is_matched = List.filled(@parts.size, false)
  @for_each_match(index, (_, first, length) => is_matched[first..first + length].fill(true))

  var unmatched = List<Str>()
  for at, part in @runs(1) {
    if not is_matched[at] { unmatched.push(part) }
  }

  unmatched
}

fn part_count(name: Person) -> Size {
  // This is asked of every ballot, and few names need the slower search.
  key = Str(name)
  if key.contains("&") or key.contains("and") { parts_of(key).size } else { 1 }
}

// Finds what's before, between and after the joiners, even if it's blank. A word ends at a space,
// at an `&` or at the end of the text.
fn parts_of(text: Str) -> List<Span> {
  var parts = List<Span>(), part_start = 0, word_start = 0
  ended = "{text}&"
  for (at, c) in unicode.char_indices(ended) {
    if c != '&' and not is_name_space(c) { continue }

    if match_key(text[word_start..at]) == "and" {
      parts.push(Span { start: part_start, end: word_start })
      part_start = at
    }

    word_start = at + c.utf8_size()
    if c == '&' {
      parts.push(Span { start: part_start, end: at })
      part_start = word_start
    }
  }

  parts
}
