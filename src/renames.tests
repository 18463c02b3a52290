import ./input
import ./samples { fun }

fn corrected(list: Str, name: Str) -> Text {
  given = parse(list)
  voter = person(name) else panic("the name is blank")
  Str(given.by_old_name.get(voter)?.new_name else voter)
}

test "a name matches as a voter's does" {
  list = " JO \u{a0}Ann\n=\tJo\u{200b}anne , Rene\u{301}=Bo"
  expect corrected(list, "jo ann") == "joanne" and corrected(list, "RENÉ") == "bo"
  expect corrected("Jo\u{2800}Ann=B\u{7f}o\u{2800}", "jo ann") == "bo"
}

test "only a whole name matches" {
  name = each("ana maria", "an", "diana", "ana & bo", "anna")
  expect corrected("Ana=Anna", name) == name
}

test "several old names may share a new one" {
  expect corrected("Ana=Anna,Bo=Cy,Ann=ANNA", each("Ana", "Ann", "Anna")) == "anna"
}

test "an item is one pair" {
  expect parse(each("", " ", "a=b,", ",a=b", "a=b, ,c=d")) fails :empty_item
  expect parse(each("a", "a=b,c", "a=b=c", "a==b", "a=b=", "a=b;c=d")) fails :not_a_pair(_)
}

test "a name is refused exactly when a ballot would be refused for it" {
  name =
    each("", "x", "x & y") + each("", " ", "\u{200b}", ";", "\n", "\u{2028}", "\t") + each("", "z")
  entries = input.read_entries("entry,team\nMoth,\n")
  file = "voter,entry,time\n\"{name}\",Moth,2027-01-03T10:00:00Z\n"
  list = each("{name}=a", "a={name}")
  _ = input.read_ballots(file, entries, []) catch _ {
    expect parse(list) fails :blank_name | :several_names(_)
    return
  }

  expect parse(list) succeeds
}

test "an old name is listed once, even with the same new one" {
  expect parse(each("Ana=Anna,Bo=Cy, ANA =Di", "Ana=Anna,ANA=Anna")) fails :repeated("ANA")
}

test "an old name is never a new one, wherever that is in the list" {
  list = each("Ana=Ana", "Ana= a\u{200b}na", "Ana=Bo,Cy=ANA", "Cy=ANA,Ana=Bo", "Bo=Ana,Ana=Bo")
  expect parse(list) fails :old_and_new("Ana")
}

// Each ballot has its own time and rating.
fn ballots_by(voters: [Str]) -> List<Ballot> {
  var file = "voter,entry,time,fun\n"
  for at, voter in voters { file.add("{voter},Moth,2027-01-03T10:0{at}:00Z,{1 + at}\n") }
  input.read_ballots(file, input.read_entries("entry,team\nMoth,\n"), [fun])
}

test "a corrected ballot keeps its place and all but its voter" {
  expect parse("Ana=Anna,jon_42=Jon")
      .correct_ballots(ballots_by(["ana", "Anna", "JON_42", "Ana", "bo"]))
    == ballots_by(["Anna", "Anna", "Jon", "Anna", "bo"])
}

test "the first old name that's on no ballot is reported as it was typed" {
  expect parse("Ana=Anna, ZED =bo,Yan=bo")
    .correct_ballots(ballots_by(["Ana", "Zed Lee", "bo"])) fails :no_ballot("ZED")
  expect parse("Ana=Anna").correct_ballots([]) fails :no_ballot("Ana")
}

test "outer Braille blanks are kept in a refusal's old name, and not in a warning's new one" {
  given = parse(" \u{2800}Ana = Anna\u{2800} ")
  expect given.correct_ballots([]) fails :no_ballot("\u{2800}Ana")
  expect given.new_names().values() == ["Anna"]
}

fn is_on(list: Str, team: Str, voter: Str) -> Bool {
  entries = parse(list).correct_teams([Entry { title: "Moth", team: Team(team) }])
  entries[0].team.has(Person(voter))
}

test "a team that lists an old name has the new one, however it's written" {
  expect is_on("Ana=Anna", each("ANA", "Bo; Ana", "Ana&Bo", "Cy, Bo, and Ana", "Anna"), "anna")
  expect is_on("R&D=Rita", each("R&D", "Sandy and R&D"), "rita")
  expect is_on("Rita=R&D", "Sandy and Rita", "r&d")
}

test "nobody else joins a team" {
  expect not is_on("Ana=Anna,Bo=Cy", each("", "Ana Maria", "Bo", "Cy"), "anna")
  expect not is_on("Rita=R&D", "Sandy and Rita", each("r", "d", "sandy and r&d"))
}
