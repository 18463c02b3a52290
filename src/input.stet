// Reads the organizers' two CSV files. A row that can't be trusted stops the run, since dropping
// it or guessing at it could change who wins.
import csv
import time
import unicode
import ./jam { Ballot, Category, Entry, Person, Rating }

pub type Problem =
  | missing_column(Text)
  | blank_title
  | repeated_title(Text)
  | blank_voter
  | several_voters(Text)
  | unknown_entry(Text)
  | bad_time(Text)
  | bad_rating(Category, Text)

pub data BadRow { line: Int, problem: Problem }

BadRow is Shown {
  fn text(self) -> Text { "line {@line}: {@problem.message()}" }
}

fn Problem.message(self) -> Text {
  match self {
    :missing_column(name) => "there's no column called \"{name}\""
    :blank_title => "the entry has no title"
    :repeated_title(title) => "the entry \"{title}\" is listed twice"
    :blank_voter => "the ballot has no voter"
    :several_voters(name) => "the voter \"{name}\" has a comma, a semicolon or a line break in it"
    :unknown_entry(title) => "\"{title}\" isn't in the list of entries"
    :bad_time(cell) => "expected a time such as 2027-01-03T18:30:00Z, but got \"{cell}\""
    :bad_rating(category, cell) =>
      "expected 1 to 5 or an empty cell for {category.name}, but got \"{cell}\""
  }
}

// A comma, a semicolon or any of Unicode's line breaks comes between the members of a team. A
// voter's name can't have one, or it could never be found in a team.
fn separates_names(c: Char) -> Bool {
  c is ',' | ';' | '\n'..='\r' | '\u{85}' | '\u{2028}' | '\u{2029}'
}

pub fn read_entries(text: Str) -> List<Entry> {
  // The results name an entry only by its title, so their claims need a title to mean one entry.
  claim if succeeds {
    every i, a in result {
      every j, b in result { i == j or a.title != b.title }
    }
  }

  var rows = open_table(text, ["entry", "team"])
  var entries = List<Entry>(), seen = Set<Text>()
  while rows.next() {
    invariant every entry in entries { seen.has(name_key(entry.title)) }

    title = cell(rows, "entry")
    key = name_key(title)
    if key.is_empty() { fail bad_row(rows, :blank_title) }
    if not seen.add(key) { fail bad_row(rows, :repeated_title(title)) }
    entries.push(Entry { title, team: parse_team(cell(rows, "team")) })
  }

  entries
}

// Returns the ballots in the order of the file.
pub fn read_ballots(text: Str, entries: [Entry]) -> List<Ballot> {
  var positions = Map<Text, Size>()
  for position, entry in entries { positions[name_key(entry.title)] = position }

  var rows = open_table(text, ["voter", "entry", "time", "fun", "art", "theme"])
  var ballots = List<Ballot>()
  while rows.next() { ballots.push(read_ballot(rows, positions)) }
  ballots
}

fn read_ballot(row: csv.Reader, positions: Map<Text, Size>) -> Ballot {
  name = cell(row, "voter")
  voter = person(name) else fail bad_row(row, :blank_voter)
  if name.chars.any(separates_names) { fail bad_row(row, :several_voters(name)) }

  title = cell(row, "entry")
  entry = positions.get(name_key(title)) else fail bad_row(row, :unknown_entry(title))
  written_time = cell(row, "time")

  Ballot {
    voter,
    entry,
    time: parse_time(written_time) else fail bad_row(row, :bad_time(written_time)),
    fun: read_rating(row, :fun),
    art: read_rating(row, :art),
    theme: read_rating(row, :theme),
  }
}

// Only an empty cell is a skip. Some forms export a skip as 0, but others mean "terrible" by it.
fn read_rating(row: csv.Reader, category: Category) -> Rating? {
  written = cell(row, category.name)
  if written.is_empty() { return none }
  rating = parse_rating(written) else fail bad_row(row, :bad_rating(category, written))
  rating
}

fn parse_rating(text: Str) -> Rating? { Rating.of(try text.parse_digits(10)) }

// A time with no offset is taken as UTC.
fn parse_time(text: Str) -> Moment? { time.parse(text) else time.parse("{text}Z") }

fn parse_team(names: Str) -> Set<Person> {
  Set.of(unicode.split_where(names, separates_names).filter_map(person))
}

// Returns none if the name is blank.
fn person(name: Str) -> Person? {
  key = name_key(name)
  if key.is_empty() { none } else { Person(key) }
}

// Names are matched by this key. Besides case, it ignores what an organizer couldn't see to
// correct: invisible characters, and which spaces come between two words.
fn name_key(name: Str) -> Text {
  visible = unicode.split_where(name, unicode.is_default_ignorable).join("")
  unicode.name_key(unicode.words(visible).join(" "))
}

fn open_table(text: Str, columns: [Str]) -> csv.Reader {
  var rows = csv.named_reader(text, ',')
  rows.rename_columns(name_key)
  for column in columns {
    if not rows.names.any(name => name == column) { fail bad_row(rows, :missing_column(column)) }
  }

  rows
}

fn cell(row: csv.Reader, column: Str) -> Str {
  unicode.trim(row.get(column) else panic("open_table found every column"))
}

fn bad_row(row: csv.Reader, take problem: Problem) -> BadRow { BadRow { line: row.line, problem } }
