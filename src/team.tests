import random
import ./input
import ./jam { Jam }
import ./renames { Renames }
import ./screening
import ./samples { art, fun, theme }
import ./warnings

fn is_on(written: Str, voter: Str) -> Bool {
  Team(written).has(person(voter) else panic("the name is blank"))
}

expect Team("Ann&Bo").members == Set.of([Person("ann"), Person("bo")])
expect Team("Ann, Bo, and Cy").members == Set.of([Person("ann"), Person("bo"), Person("cy")])
expect Team("Sandy").members == Set.of([Person("sandy")])

test "a name with a joiner is on the team whole, and so is each of its parts" {
  expect is_on("R&D;Sandy;And;and Cy;Di &", each("r&d", "R", "D", "and", "And Cy", "Cy", "Di &"))
}

expect is_on("Sandy and R&D", "R&D")

test "a voter's name is never split, or matched to part of a word" {
  expect not is_on("R&D;Sandy;Co", each("Sandy & Co", "R&D&Co", "D&R", "R and D", "S", "y", "&"))
}

// Some of these only look as if they could be split. None is a part of another, between joiners.
const people: List<Text> = [
  "Ann", "Bo", "Jo Ray", "Ray", "Sandy", "S", "Andy Rand", "Band-and-Co", "蛾 炎", "R&D",
  "Q & A & Z", "Salt and Pepper",
]

const separators: List<Text> = [
  ",",
  "; ",
  "\n",
  "\u{2028}",
  "&",
  " & ",
  "&&",
  " and ",
  " AND ",
  ", and ",
  " And\n",
  ", & ",
  " &and ",
  " and and ",
  "\u{a0}aNd\t",
  " \u{200b}a\u{ad}nd\u{200e} ",
  "\u{2800}and\u{2800}",
  "\u{2800}&\u{2800}",
  ";\u{2800}",
  " \u{1f}a\u{7f}nd\u{90} ",
]

fn some_people(edit rng: random.Rng) -> List<Text> {
  List.filled_by(rng.below(7), _ => people[rng.below(people.size)])
}

// Returns the entries file's cell for a team, with any of the separators between its members.
fn write_team(members: [Text], edit rng: random.Rng) -> Text {
  var written = ""
  for at, member in members {
    if at > 0 { written.add(separators[rng.below(separators.size)]) }
    written.add(member)
  }

  "\"{written}\""
}

const header = "voter,entry,time,fun,art,theme\n"

fn ballot_row(voter: Str, title: Str) -> Text { "{voter},{title},2027-01-03T10:00:00Z,5,5,5\n" }

test "however a team is written, just the people who aren't on it can vote for it" (seed: Int) {
  var rng = random.new(seed)
  members = some_people(edit rng)
  entries = input.read_entries("entry,team\nMoth,{write_team(members, edit rng)}\n")
  for voter in people {
    ballots = input.read_ballots(header + ballot_row(voter, "Moth"), entries, [fun, art, theme])
    expect screening.screen(ballots, entries).counted.is_empty() == members.has(voter)
  }
}

test "just the members who cast no ballot at all are reported" (seed: Int) {
  var rng = random.new(seed)
  members = some_people(edit rng)
  voters = some_people(edit rng)
  entries = input.read_entries("entry,team\nKelp,\nMoth,{write_team(members, edit rng)}\n")
  var rows = ""
  for voter in voters {
    rows.add(ballot_row(voter.upper_ascii(), entries[rng.below(2)].title))
  }

  absent = members
    .filter(member => not voters.has(member))
    .flat_map(member => member.replace(" and ", "&").split('&').map(part => "\"{part.trim()}\""))
  line = "no voter matches {Set.of(absent).keys().join(", ")} of \"Moth\""
  expected: List<Text> = if absent.is_empty() { [] } else { [line] }
  ballots = input.read_ballots(header + rows, entries, [fun, art, theme])
  expect warnings.of(Jam { entries, ballots }.voters(), entries, Renames.empty()) == expected
}

test "a whole name's match doesn't cover a member who is also listed apart from it" {
  expect Team("R&D;Jo  Ray;D").unmatched_members(NameIndex([Person("r&d")])) == ["Jo  Ray", "D"]
}
