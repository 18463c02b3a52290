// Reads the organizers' two CSV files. A row that can't be trusted stops the run, since dropping
// it or guessing at it could change who wins.
import csv
import time { Timestamp }
import unicode
import ./categories { Category, fixed_columns, max_categories }
import ./jam { Answers, Ballot, Entry, Rating }
import ./names { match_key, message_name, person, separates_names }
import ./team { Team }

pub type Problem =
  | missing_column(Text)
  | repeated_column(Text)
  | blank_title
  | repeated_title(Text)
  | spilled_team(Text)
  | blank_voter
  | several_voters(Text)
  | unknown_entry(Text)
  | bad_time(Text)
  | bad_rating(Category, Text)

pub data BadRow { line: Int, problem: Problem }

BadRow is Shown {
  fn text(self) -> Text { "line {@line}: {@problem.message()}" }
}

fn Problem.message(self) -> Text {
  match self {
    :missing_column(name) => "there's no column called \"{name}\""
    :repeated_column(name) => "there's more than one column called \"{name}\""
    :blank_title => "the entry has no title"
    :repeated_title(title) => "the entry \"{title}\" is listed twice"
    :spilled_team(cell) =>
      "\"{cell}\" is in a column with no heading, but a team belongs in one column"
    :blank_voter => "the ballot has no voter"
    :several_voters(name) => "the voter \"{name}\" has a comma, a semicolon or a line break in it"
    :unknown_entry(title) => "\"{title}\" isn't in the list of entries"
    :bad_time(cell) => "expected a time such as 2027-01-03T18:30:00Z, but got \"{cell}\""
    :bad_rating(category, cell) =>
      "expected 1 to 5 or an empty cell for {message_name(category.title)}, but got \"{cell}\""
  }
}

pub fn read_entries(text: Str) -> List<Entry> {
  // The results name an entry only by its title, so their claims need a title to mean one entry.
  claim if succeeds {
    every i, a in result {
      every j, b in result { i == j or a.title != b.title }
    }
  }

  var rows = Table.open(text, ["entry", "team"])
  var entries = List<Entry>(), seen = Set<Text>()
  while rows.next() {
    invariant every entry in entries { seen.has(match_key(entry.title)) }

    title = rows.cell("entry")
    key = match_key(title)
    if key.is_empty() { fail rows.bad_row(:blank_title) }
    if not seen.add(key) { fail rows.bad_row(:repeated_title(title)) }
    if rows.stray_cell_after("team") is some(cell) { fail rows.bad_row(:spilled_team(cell)) }
    entries.push(Entry { title, team: Team(rows.cell("team")) })
  }

  entries
}

// Returns the ballots in the order of the file.
pub fn read_ballots(text: Str, entries: [Entry], asked: [Category]) -> List<Ballot> {
  var positions = Map<Text, Size>()
  for position, entry in entries { positions[match_key(entry.title)] = position }

  var rows = Table.open(text, fixed_columns + asked.map(category => category.title))
  var ballots = List<Ballot>()
  while rows.next() { ballots.push(read_ballot(rows, positions, asked)) }
  ballots
}

fn read_ballot(row: Table, positions: Map<Text, Size>, asked: [Category]) -> Ballot {
  name = row.cell("voter")
  voter = person(name) else fail row.bad_row(:blank_voter)
  if name.chars.any(separates_names) { fail row.bad_row(:several_voters(name)) }

  title = row.cell("entry")
  entry = positions.get(match_key(title)) else fail row.bad_row(:unknown_entry(title))
  written_time = row.cell("time")
  cast_at = parse_time(written_time) else fail row.bad_row(:bad_time(written_time))

  var answers: Answers = [none; max_categories]
  for category in asked { answers[category.position] = read_rating(row, category) }
  Ballot { voter, entry, time: cast_at, answers }
}

// Only an empty cell is a skip. Some forms export a skip as 0, but others mean "terrible" by it.
fn read_rating(row: Table, category: Category) -> Rating? {
  written = row.cell(category.key)
  if written.is_empty() { return none }
  rating = parse_rating(written) else fail row.bad_row(:bad_rating(category, written))
  rating
}

fn parse_rating(text: Str) -> Rating? { Rating.of(try text.parse_digits(10)) }

// A time with no offset is taken as UTC.
fn parse_time(text: Str) -> Timestamp? {
  Timestamp.parse(text) catch _ {
    Timestamp.parse("{text}Z") catch _ { return none }
  }
}

// A CSV file with a header, at one of its rows. `csv.named_reader` won't do, since it refuses any
// repeated heading, even on columns that aren't read. It's opened with its columns' titles, so that
// a message can name one. A cell is found by the `match_key` of such a title, which is too slow to
// work out for each row.
type Table { reader: csv.Reader, heading_keys: List<Text> }

// Fails unless each of `titles` heads exactly one column.
fn Table.open(text: Str, titles: [Text]) -> Table {
  var reader = csv.reader(text, ',')
  heading_keys = if reader.next() { reader.row.map(heading => match_key(heading)) } else { [] }
  opened = Table { reader, heading_keys }
  for title in titles {
    key = match_key(title)
    count = opened.heading_keys.count(other => other == key)
    if count == 0 { fail opened.bad_row(:missing_column(message_name(title))) }
    if count > 1 { fail opened.bad_row(:repeated_column(message_name(title))) }
  }

  opened
}

// Moves to the next row that has anything but spaces in it, or returns false if there's none.
fn Table.next(edit self) -> Bool {
  while @reader.next() {
    if @reader.row.all(cell => unicode.trim(cell).is_empty()) { continue }
    if @reader.row.size != @heading_keys.size {
      fail csv.ParseError { line: @reader.line, kind: :wrong_cell_count }
    }

    return true
  }

  false
}

fn Table.position(self, key: Str) -> Int {
  @heading_keys.find_where(other => other == key) else panic("open found every column")
}

fn Table.cell(self, key: Str) -> Str { unicode.trim(@reader.row[@position(key)]) }

// Finds anything visible under a blank heading, to the right of this key's column. That's where a
// spreadsheet puts the rest of a cell that had commas and no quotes.
fn Table.stray_cell_after(self, key: Str) -> Str? {
  for at in @position(key) + 1..@heading_keys.size {
    cell = @reader.row[at]
    if cell.is_empty() or not @heading_keys[at].is_empty() { continue }
    if not match_key(cell).is_empty() { return unicode.trim(cell) }
  }

  none
}

fn Table.bad_row(self, take problem: Problem) -> BadRow { BadRow { line: @reader.line, problem } }
