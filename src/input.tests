import random
import ./names { Person }
import ./samples { answers, apostrophes, art, fun, theme }

const header = "voter,entry,time,fun,art,theme\n"
const usual: List<Category> = [fun, art, theme]

fn two_entries() -> List<Entry> { read_entries("entry,team\nMoth,ann\nCafé,bo\n") }
fn ballots_in(rows: Str) -> List<Ballot> { read_ballots(header + rows, two_entries(), usual) }

test "a team's members are split at commas, semicolons and line breaks" {
  entries = read_entries("entry,team\n Moth ,\"Ann; BO, cy\nDee Dee;\"\nSolo,\n")
  expect entries.map(entry => entry.title) == ["Moth", "Solo"]
  expect entries[0].team.members
    == Set.of([Person("ann"), Person("bo"), Person("cy"), Person("dee dee")])
  expect entries[1].team.members.is_empty()
}

test "every line break separates members, and every other space may be in a name" {
  // These are the mandatory breaks of Unicode's line breaking rules.
  separators = ",;\n\u{b}\u{c}\r\u{85}\u{2028}\u{2029}".char_list()
  all_spaces = List
    .filled_by(0x10000, code => u32(code))
    .filter_map(code => Char.of(code))
    .filter(c => c.is_space())
  for between in separators + all_spaces {
    members = read_entries("entry,team\nMoth,\"ann{between}bo\"\n")[0].team.members
    row = "\"ann{between}bo\",Moth,2027-01-03T10:00:00Z,1,1,1\n"
    if separators.has(between) {
      expect members == Set.of([Person("ann"), Person("bo")])
      expect ballots_in(row) fails BadRow { line: 2, problem: :several_voters(_) }
    } else {
      expect members == Set.of([ballots_in(row)[0].voter])
    }
  }
}

test "each entry needs a title of its own" {
  expect read_entries("entry,team\n ,ann\n") fails BadRow { line: 2, problem: :blank_title }
  expect read_entries("entry,team\nMoth,ann\nMOTH,bo\n") fails BadRow {
    line: 3,
    problem: :repeated_title("MOTH"),
  }
}

test "columns are found by name, in a spreadsheet's export" {
  text = "\u{feff}Theme,Comment, Art ,FUN,Time,Entry,Voter\r\n"
    + "1,\"Nice, short\",2,3,1970-01-01T00:00:07Z,Moth,cy\r\n"
  expect read_ballots(text, two_entries(), usual) == [
    Ballot {
      voter: Person("cy"),
      entry: 0,
      time: Timestamp.of(Moment.epoch() + 7s),
      answers: answers([3, 2, 1]),
    },
  ]
}

const blanks: List<Text> = ["", " ", "\u{a0}", "\u{200b}", "\u{2800}\u{7f}"]

// A column of a table that has one row.
data Column { heading: Text, cell: Text }

// Adds columns that aren't needed, each with one of `other_cells`, and shuffles them all.
fn with_other_columns(
  headings: Str,
  row: Str,
  other_cells: [Text],
  edit rng: random.Rng,
) -> List<Column> {
  other_headings = blanks + ["Why?", "why?", "fun notes", "team name"]
  cells = row.split(',').list()
  var columns = List<Column>()
  for at, heading in headings.split(',').list() {
    columns.push(Column { heading, cell: cells[at] })
  }

  for _ in 0..rng.below(6) {
    heading = other_headings[rng.below(other_headings.size)]
    columns.push(Column { heading, cell: other_cells[rng.below(other_cells.size)] })
  }

  rng.shuffle(edit columns)
  columns
}

fn as_csv(columns: [Column]) -> Text {
  headings = columns.map(column => column.heading).join(",")
  "{headings}\n{columns.map(column => column.cell).join(",")}\n"
}

test "the ballots' other columns change nothing, whatever and wherever they are" (seed: Int) {
  var rng = random.new(seed)
  row = "cy,Café,2027-01-03T10:00:00Z,1,2,3"
  columns = with_other_columns(header.trim(), row, List.filled_by(9, n => "{n}"), edit rng)
  expect read_ballots(as_csv(columns), two_entries(), usual) == ballots_in(row)
}

test "the entries' other columns change nothing, unless a team may be in one" (seed: Int) {
  var rng = random.new(seed)
  columns = with_other_columns("entry,team", "Moth,ann", blanks + ["bo", "0", "-", "蛾"], edit rng)
  var is_past_team = false, is_spilled = false
  for Column { heading, cell } in columns {
    if is_past_team and blanks.has(heading) and not blanks.has(cell) { is_spilled = true }
    if heading == "team" { is_past_team = true }
  }

  if is_spilled {
    expect read_entries(as_csv(columns)) fails BadRow { line: 2, .. }
  } else {
    expect read_entries(as_csv(columns)) == [two_entries()[0]]
  }
}

// A spreadsheet saves every row with as many cells as the widest, and the header too.
test "teams that lost their quotes are read whole, or refused at the first" (seed: Int) {
  var rng = random.new(seed)
  teams = List.filled_by(1 + rng.below(4), _ => List.filled_by(1 + rng.below(3), at => "p{at}"))
  width = 3 + rng.below(2)
  var text = "entry,team{",".repeat(width - 1)}\n"
  for at, members in teams {
    text.add("Game {at},{members.join(",")}{",".repeat(width - members.size)}\n")
  }

  entries = read_entries(text) catch BadRow(row) {
    expect teams.find_where(members => members.size > 1) == row.line - 2
    return
  }

  for at, members in teams {
    expect entries[at].team.members == Set.of(members.map(member => Person(member)))
  }
}

test "a missing column is refused" {
  expect read_entries("") fails BadRow { line: 1, problem: :missing_column("entry") }
  expect read_ballots("voter,entry,time,fun,art\n", [], usual) fails BadRow {
    line: 1,
    problem: :missing_column("theme"),
  }
}

test "names match whatever their case, outer spaces or way of typing an accent" {
  ballot = ballots_in(" ZOE\u{308} , cafe\u{301},2027-01-03T10:00:00Z,1,1,1\n")[0]
  expect ballot.voter == Person("zoë") and ballot.entry == 1
}

// A reader can tell each of these from the others.
const similar_names: List<Text> = [
  "Ann Lee", "AnnLee", "An nLee", "Ann-Lee", "Zoë", "Zoe", "蛾 炎", "D'Arcy", "Darcy", "D Arcy",
  "D''Arcy", "'Darcy'",
]

const spaces: List<Text> = [
  " ",
  "  ",
  "\t",
  "\u{a0}",
  "\u{202f}",
  "\u{3000}",
  " \u{200b} ",
  "\u{2800}",
  " \u{2800}\u{7f} ",
]

const unseen: List<Text> = [
  "\u{ad}",
  "\u{200b}",
  "\u{200e}",
  "\u{2069}",
  "\u{fe0f}",
  "\u{feff}",
  "\u{0}",
  "\u{8}",
  "\u{1f}",
  "\u{7f}",
  "\u{90}",
]

// Changes only the case, the spacing, how accents and apostrophes are typed, and characters that
// can't be seen.
fn respell(name: Str, edit rng: random.Rng) -> Text {
  var written = ""
  for c in unicode.nfd(" {name} ").chars {
    if c == ' ' {
      written.add(spaces[rng.below(spaces.size)])
    } else if c == '\'' {
      written.add(apostrophes[rng.below(apostrophes.size)])
    } else {
      written.push_char(if rng.below(2) == 0 { c } else { unicode.upper_char(c) })
    }

    if rng.below(4) == 0 { written.add(unseen[rng.below(unseen.size)]) }
  }

  if rng.below(2) == 0 { written } else { unicode.nfc(written) }
}

test "voters, members and titles match exactly when they read the same" (seed: Int) {
  var rng = random.new(seed)
  var listed = "entry,{respell("team", edit rng)}\n", cast = ""
  for name in similar_names {
    listed.add("{respell(name, edit rng)},{respell(name, edit rng)};{respell("", edit rng)}\n")
    cast.add("{respell(name, edit rng)},{respell(name, edit rng)},2027-01-03T10:00:00Z,1,1,1\n")
  }

  entries = read_entries(listed)
  ballots = read_ballots(header + cast, entries, usual)
  expect Set.of(ballots.map(ballot => ballot.voter)).size == similar_names.size
  for at, ballot in ballots {
    expect ballot.entry == at and entries[at].team.members == Set.of([ballot.voter])
  }
}

test "a name that reads as blank, or as another entry's title, is refused" (seed: Int) {
  var rng = random.new(seed)
  blank = respell("", edit rng)
  expect read_entries("entry,team\n{blank},ann\n") fails BadRow { line: 2, problem: :blank_title }
  expect ballots_in("{blank},Moth,2027-01-03T10:00:00Z,1,1,1\n") fails BadRow {
    line: 2,
    problem: :blank_voter,
  }

  expect read_entries("entry,team\nNight Bus,\n{respell("Night Bus", edit rng)},\n") fails BadRow {
    line: 3,
    problem: :repeated_title(_),
  }
}

test "an empty cell is a skip" {
  ballot = ballots_in("cy,Moth,2027-01-03T10:00:00Z,,5, \n")[0]
  expect ballot.rating(fun) is none and ballot.rating(art) == 5 and ballot.rating(theme) is none
}

test "anything else that isn't 1 to 5 is refused" {
  written = each("0", "6", "-1", "3.5", "n/a", "99999999999999999999")
  expect ballots_in("cy,Moth,2027-01-03T10:00:00Z,1,{written},1\n") fails BadRow {
    line: 2,
    problem: :bad_rating(art, written),
  }
}

test "a time may have any offset, or none for UTC" {
  written = each("1970-01-01T01:00:00Z", "1970-01-01T03:00:00+02:00", "1970-01-01 01:00:00")
  expect ballots_in("cy,Moth,{written},1,1,1\n")[0].time == Timestamp.of(Moment.epoch() + 1h)
}

test "a time is kept to the nanosecond" {
  ballot = ballots_in("cy,Moth,1970-01-01T00:00:00.0000019019Z,1,1,1\n")[0]
  expect ballot.time == Timestamp.from_nanos(1901)
}

test "a time that's missing, ambiguous or impossible is refused" {
  written = each("", "1/3/2027 10:00:00", "2027-02-30T10:00:00Z", "2027-01-03")
  expect ballots_in("cy,Moth,{written},1,1,1\n") fails BadRow {
    line: 2,
    problem: :bad_time(written),
  }
}

test "a ballot needs one voter and a known entry" {
  rest = "2027-01-03T10:00:00Z,1,1,1\n"
  expect ballots_in(" ,Moth,{rest}") fails BadRow { line: 2, problem: :blank_voter }
  expect ballots_in("ann;bo,Moth,{rest}") fails BadRow {
    line: 2,
    problem: :several_voters("ann;bo"),
  }

  expect ballots_in("cy,Moth,{rest}\ncy,Mothh,{rest}") fails BadRow {
    line: 4,
    problem: :unknown_entry("Mothh"),
  }
}

test "a short row is refused, and isn't read as skips" {
  expect ballots_in("cy,Moth,2027-01-03T10:00:00Z,4\n") fails csv.ParseError {
    line: 2,
    kind: :wrong_cell_count,
  }
}

const empty_cells: List<Text> = ["", "", " ", " \t ", "\u{a0}", "\u{3000}", `""`, `" "`]

// Returns up to three lines, each with one to nine cells.
fn empty_rows(edit rng: random.Rng) -> Text {
  var rows = ""
  for _ in 0..rng.below(4) {
    cells = List.filled_by(1 + rng.below(9), _ => empty_cells[rng.below(empty_cells.size)])
    rows.add(cells.join(","))
    rows.add(if rng.below(2) == 0 { "\n" } else { "\r\n" })
  }

  rows
}

fn with_empty_rows(text: Str, edit rng: random.Rng) -> Text {
  text.lines().map(line => "{line}\n{empty_rows(edit rng)}").join("")
}

test "empty rows change nothing that's read, and errors keep their true lines" (seed: Int) {
  var rng = random.new(seed)
  listed = "entry,team\nMoth,ann\nCafé,\n"
  expect read_entries(with_empty_rows(listed, edit rng)) == read_entries(listed)

  cast = "cy,Moth,2027-01-03T10:00:00Z,1,2,3\ndee,Café,2027-01-03T10:00:00Z,,,\n"
  padded = with_empty_rows(header + cast, edit rng)
  expect read_ballots(padded, two_entries(), usual) == ballots_in(cast)
    and ballots_in(cast).size == 2

  line = padded.lines().size + 1
  expect read_ballots("{padded},Moth,,,,\n", two_entries(), usual) fails BadRow {
    line,
    problem: :blank_voter,
  }
}

test "a row with anything in any cell is checked, even if that cell is unused" {
  var cells: List<Text> = List.filled(7, "")
  cells[each(0..7)] = each("x", "0", "\u{200b}", "\u{2800}", "\u{7f}")
  row = cells.join(",")
  expect read_ballots("note,{header}{row}", two_entries(), usual) fails BadRow { line: 2, .. }
  expect ballots_in(row) fails csv.ParseError { line: 2, kind: :wrong_cell_count }
}

test "an empty row can't come before the header" {
  expect read_entries(",\nentry,team\n") fails BadRow { line: 1, problem: :missing_column("entry") }
}
