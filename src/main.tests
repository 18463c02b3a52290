// These tests run the real main on a simulated machine.
import tasks
import server/scenarios { CommandResult, read_file, run_command, start_command, write_file }
import ./runs { ballots_csv, charts_in, entries_csv, refusal, with_tool }
import ./samples { art, fun, theme }

test "a small jam's standings" with scenarios {
  expected = """
    9 ballots: 7 counted, 1 replaced by a later one, 1 for the voter's own team

    Fun (overall mean 3.000)
    Place  Entry  Votes  Average  Score  Plausible
        1  Moth       3    4.667  3.625         1*
        2  Kelp       3    2.000  2.625         2*
        –  Axle       0        –      –          –
        –  Zinc       1    1.000      –          –
    * Fewer than 10 votes, so this range may be too narrow.

    Art (overall mean 3.000)
    Place  Entry  Votes  Average  Score  Plausible
       =1  Kelp       3    3.000  3.000       1–2*
       =1  Moth       3    3.000  3.000       1–2*
        –  Axle       0        –      –          –
        –  Zinc       0        –      –          –
    * Fewer than 10 votes, so this range may be too narrow.

    Theme (no votes)
    Place  Entry  Votes  Average  Score  Plausible
        –  Axle       0        –      –          –
        –  Kelp       0        –      –          –
        –  Moth       0        –      –          –
        –  Zinc       0        –      –          –

    """
  with_tool(() => {
    expect run_command("b e") == CommandResult { stdout: expected }
  })
}

test "the minimum and the pull can be chosen" with scenarios {
  with_tool(() => {
    printed = run_command("b e --min-votes 1 --pull 1").stdout
    expect printed.contains("    3  Zinc       1    1.000  2.000")
  })
}

test "the defaults are the documented ones" with scenarios {
  with_tool(() => {
    expect run_command("b e").exit_code == 0
    svg = read_file("charts/fun.svg") else panic("the chart is missing")
    expect svg.contains("fewer than 3 votes") and svg.contains("adding 5 votes")
    expect svg.contains("1,000 resamples of the voters (seed 1)")
  })
}

test "respelling a name gets neither a second say nor a vote for one's own team" with scenarios {
  with_tool(() => {
    standings = run_command("b e").stdout.lines()[1..].join("\n")

    // Bo's ballot looks later than his one at 12:00, but its offset makes it earlier.
    write_file(
      "b",
      "{ballots_csv}\n BO ,moth,2027-01-03T13:30:00+02:00,1,1,1\nCy,KELP ,2027-01-04T10:00:00Z,5,5,5",
    )
    printed = run_command("b e").stdout
    expect printed.lines()[0]
      == "11 ballots: 7 counted, 2 replaced by a later one, 2 for the voter's own team"
    expect printed.lines()[1..].join("\n") == standings
  })
}

test "a name that looks the same gets neither a second say nor an own-team vote" with scenarios {
  name = each("Ann\u{a0}Lee", "Ann  Lee", "Ann Lee\u{200b}", "\u{202a}Ann Lee\u{202c}")
  with_tool(() => {
    write_file("e", "entry,team\nMoth,Ann Lee\nKelp,bo\n")
    write_file(
      "b",
      """
        voter,entry,time,fun,art,theme
        Ann Lee,Kelp,2027-01-03T10:00:00Z,1,1,1
        {name},Kelp,2027-01-03T11:00:00Z,1,1,1
        {name},Moth,2027-01-03T11:00:00Z,5,5,5
        """,
    )
    expect run_command("b e").stdout.lines()[0]
      == "3 ballots: 1 counted, 1 replaced by a later one, 1 for the voter's own team"
  })
}

test "a team that's pasted with soft line breaks can't vote for itself" with scenarios {
  line_break = each("\u{b}", "\u{2028}")
  with_tool(() => {
    write_file("e", "entry,team\nMoth,fay{line_break}ann\nKelp,\nZinc,\n")
    expect run_command("b e").stdout.lines()[0]
      == "9 ballots: 7 counted, 1 replaced by a later one, 1 for the voter's own team"
  })
}

test "a team written as Ann & Bo can't vote for itself" with scenarios {
  team = each("Ann & Bo", "Ann&Bo", "Ann AND Bo", "Fay, Ann, and Bo")
  with_tool(() => {
    write_file("e", "entry,team\nMoth,\"{team}\"\nKelp,\nZinc,\n")
    expect run_command("b e").stdout.lines()[0]
      == "9 ballots: 6 counted, 0 replaced by a later one, 3 for the voter's own team"
  })
}

test "the later of two ballots in one microsecond counts, in either order" with scenarios {
  earlier = "bo,Moth,2027-01-03T10:00:00.000000100Z,1,,\n"
  later = "bo,Moth,2027-01-03T10:00:00.000000101Z,5,,\n"
  rows = each(earlier + later, later + earlier)
  with_tool(() => {
    write_file("b", "voter,entry,time,fun,art,theme\n{rows}")
    expect run_command("b e").stdout.lines()[2] == "Fun (overall mean 5.000)"
  })
}

test "a form may ask for a comment after each rating" with scenarios {
  with_tool(() => {
    write_file(
      "b",
      "voter,entry,time,fun,Why?,art,Why?,theme,Why?\nbo,Moth,2027-01-03T10:00:00Z,5,Yay,4,,3,Hm\n",
    )
    write_file("e", "entry,team\nMoth,\nKelp,bo\n")
    ran = run_command("b e")
    expect ran.stderr == ""
    expect ran.stdout.lines().filter(line => line.contains("overall mean"))
      == ["Fun (overall mean 5.000)", "Art (overall mean 4.000)", "Theme (overall mean 3.000)"]
  })
}

test "a spreadsheet's empty rows are skipped, in both files" with scenarios {
  with_tool(() => {
    without = run_command("b e")
    write_file("b", "{ballots_csv}\n,,,,,\n")
    expect run_command("b e") == without
    write_file("e", "{entries_csv},\n")
    expect run_command("b e") == without
  })
}

test "an option that's out of range is refused" with scenarios {
  option = each("--min-votes 0", "--pull 0", "--pull 1000001", "--resamples 0", "--seed x")
  with_tool(() => {
    refused = run_command("b e {option}")
    expect refused.exit_code == 2 and refused.stdout == ""
  })
}

test "bad input is reported with its file and line" with scenarios {
  with_tool(() => {
    expect run_command("x e") == refusal("x: no such file or folder")
    expect run_command("e b") == refusal("b: line 1: there's no column called \"team\"")

    write_file("zero", "{ballots_csv}\nfay,Moth,2027-01-03T10:00:00Z,3,0,3")
    expect run_command("zero e")
      == refusal("zero: line 11: expected 1 to 5 or an empty cell for art, but got \"0\"")
  })
}

test "a column that's needed may only be there once" with scenarios {
  (file, headings, repeated) =
    each(("e", "entry,team,team", "team"), ("b", "voter,entry,time,fun,art,theme, Fun", "fun"))
  with_tool(() => {
    write_file(file, headings)
    expect run_command("b e")
      == refusal("{file}: line 1: there's more than one column called \"{repeated}\"")
  })
}

test "each kind of bad row says what's wrong" with scenarios {
  (file, row, message) = each(
    ("e", ",fay", "line 6: the entry has no title"),
    ("e", "MOTH,fay", `line 6: the entry "MOTH" is listed twice`),
    ("e", "Reed,fay,gus", "a row has a different number of cells than the header, on line 6"),
    ("b", ",Moth,2027-01-03T10:00:00Z,1,1,1", "line 11: the ballot has no voter"),
    (
      "b",
      "a;b,Moth,2027-01-03T10:00:00Z,1,1,1",
      `line 11: the voter "a;b" has a comma, a semicolon or a line break in it`,
    ),
    ("b", "fay,Reed,2027-01-03T10:00:00Z,1,1,1", `line 11: "Reed" isn't in the list of entries`),
    (
      "b",
      "fay,Moth,noon,1,1,1",
      `line 11: expected a time such as 2027-01-03T18:30:00Z, but got "noon"`,
    ),
  )
  with_tool(() => {
    write_file(file, if file == "e" { "{entries_csv}{row}" } else { "{ballots_csv}\n{row}" })
    expect run_command("b e") == refusal("{file}: {message}")
  })
}

test "a spilled team warns of nobody, and changes no chart" with scenarios {
  with_tool(() => {
    expect run_command("b e --resamples 2").exit_code == 0
    before = charts_in("charts")
    write_file("e", "entry,team,url,\nKelp,\"bo\nJon\",,\n,,,\nZinc,,,\nMoth,,, ann\n")
    message = `"ann" is in a column with no heading, but a team belongs in one column`
    expect run_command("b e") == refusal("e: line 6: {message}")
    expect charts_in("charts") == before
  })
}

// Changes one byte of the text, or truncates it there.
fn damage(text: Str, position: u16, new_byte: u8?) -> Text {
  var damaged = copy text.bytes
  index = Int(position) % damaged.size
  if new_byte is some(byte) { damaged[index] = byte } else { damaged.truncate(index) }
  damaged.utf8_lossy()
}

test "damaged ballots are refused or ranked, with no panic or hang" (position: u16, new_byte: u8?) {
  text = damage(ballots_csv, position, new_byte)
  entries = input.read_entries(entries_csv)
  _ = tasks.isolated(limits: tasks.Limits { cpu: :total(1s), memory: 1 << 28 }, () => {
    ballots = input.read_ballots(text, entries, [fun, art, theme]) catch _ { return 0 }
    counted = screening.screen(ballots, entries).counted
    rules = Rules { min_votes: 1, pull: 5 }
    plan = Plan { seed: 1, resamples: 3 }
    report.standings(results.of(counted, entries, :category(fun), rules, plan)).size
  })
}

test "damaged entries are refused or drawn, with no panic" (position: u16, new_byte: u8?) {
  entries = input.read_entries(damage(entries_csv, position, new_byte)) catch _ { return }
  rules = Rules { min_votes: 1, pull: 5 }
  plan = Plan { seed: 1, resamples: 3 }
  svg = chart.draw(results.of([], entries, :category(fun), rules, plan), rules, plan)
  expect svg.count(">no votes<") == entries.size
}

test "a reader that goes away ends the tool with 141" with scenarios {
  with_tool(() => {
    process = start_command("b e")
    process.close_output()
    expect process.wait_for_exit(1m) == 141
  })
}
