// Whole runs on files that are odd, bad or damaged.
import tasks
import server/scenarios { run_command, write_file }
import ./chart
import ./input
import ./ranking { Rules }
import ./report
import ./resampling { Plan }
import ./results
import ./runs { ballots_csv, charts_in, entries_csv, refusal, with_tool }
import ./samples { art, fun, theme }
import ./screening

// Changes one byte of the text, or truncates it there.
fn damage(text: Str, position: u16, new_byte: u8?) -> Text {
  var damaged = copy text.bytes
  index = Int(position) % damaged.size
  if new_byte is some(byte) { damaged[index] = byte } else { damaged.truncate(index) }
  damaged.utf8_lossy()
}

test "a form may ask for a comment after each rating" with scenarios {
  with_tool(() => {
    write_file(
      "b",
      "voter,entry,time,fun,Why?,art,Why?,theme,Why?\nbo,Moth,2027-01-03T10:00:00Z,5,Yay,4,,3,Hm\n",
    )
    write_file("e", "entry,team\nMoth,\nKelp,bo\n")
    ran = run_command("b e")
    expect ran.stderr == ""
    expect ran.stdout.lines().filter(line => line.contains("overall mean"))
      == ["Fun (overall mean 5.000)", "Art (overall mean 4.000)", "Theme (overall mean 3.000)"]
  })
}

test "a spreadsheet's empty rows are skipped, in both files" with scenarios {
  with_tool(() => {
    without = run_command("b e")
    write_file("b", "{ballots_csv}\n,,,,,\n")
    expect run_command("b e") == without
    write_file("e", "{entries_csv},\n")
    expect run_command("b e") == without
  })
}

test "bad input is reported with its file and line" with scenarios {
  with_tool(() => {
    expect run_command("x e") == refusal("x: no such file or folder")
    expect run_command("e b") == refusal("b: line 1: there's no column called \"team\"")

    write_file("zero", "{ballots_csv}\nfay,Moth,2027-01-03T10:00:00Z,3,0,3")
    expect run_command("zero e")
      == refusal("zero: line 11: expected 1 to 5 or an empty cell for art, but got \"0\"")
  })
}

test "a column that's needed may only be there once" with scenarios {
  (file, headings, repeated) =
    each(("e", "entry,team,team", "team"), ("b", "voter,entry,time,fun,art,theme, Fun", "fun"))
  with_tool(() => {
    write_file(file, headings)
    expect run_command("b e")
      == refusal("{file}: line 1: there's more than one column called \"{repeated}\"")
  })
}

test "each kind of bad row says what's wrong" with scenarios {
  (file, row, message) = each(
    ("e", ",fay", "line 6: the entry has no title"),
    ("e", "MOTH,fay", `line 6: the entry "MOTH" is listed twice`),
    ("e", "Reed,fay,gus", "a row has a different number of cells than the header, on line 6"),
    ("b", ",Moth,2027-01-03T10:00:00Z,1,1,1", "line 11: the ballot has no voter"),
    (
      "b",
      "a;b,Moth,2027-01-03T10:00:00Z,1,1,1",
      `line 11: the voter "a;b" has a comma, a semicolon or a line break in it`,
    ),
    ("b", "fay,Reed,2027-01-03T10:00:00Z,1,1,1", `line 11: "Reed" isn't in the list of entries`),
    (
      "b",
      "fay,Moth,noon,1,1,1",
      `line 11: expected a time such as 2027-01-03T18:30:00Z, but got "noon"`,
    ),
  )
  with_tool(() => {
    write_file(file, if file == "e" { "{entries_csv}{row}" } else { "{ballots_csv}\n{row}" })
    expect run_command("b e") == refusal("{file}: {message}")
  })
}

test "a spilled team warns of nobody, and changes no chart" with scenarios {
  with_tool(() => {
    expect run_command("b e --resamples 2").exit_code == 0
    before = charts_in("charts")
    write_file("e", "entry,team,url,\nKelp,\"bo\nJon\",,\n,,,\nZinc,,,\nMoth,,, ann\n")
    message = `"ann" is in a column with no heading, but a team belongs in one column`
    expect run_command("b e") == refusal("e: line 6: {message}")
    expect charts_in("charts") == before
  })
}

test "damaged ballots are refused or ranked, with no panic or hang" (position: u16, new_byte: u8?) {
  text = damage(ballots_csv, position, new_byte)
  entries = input.read_entries(entries_csv)
  _ = tasks.isolated(limits: tasks.Limits { cpu: :total(1s), memory: 1 << 28 }, () => {
    ballots = input.read_ballots(text, entries, [fun, art, theme]) catch _ { return 0 }
    counted = screening.screen(ballots, entries).counted
    rules = Rules { min_votes: 1, pull: 5 }
    plan = Plan { seed: 1, resamples: 3 }
    report.standings(results.of(counted, entries, :category(fun), rules, plan)).size
  })
}

test "damaged entries are refused or drawn, with no panic" (position: u16, new_byte: u8?) {
  entries = input.read_entries(damage(entries_csv, position, new_byte)) catch _ { return }
  rules = Rules { min_votes: 1, pull: 5 }
  plan = Plan { seed: 1, resamples: 3 }
  svg = chart.draw(results.of([], entries, :category(fun), rules, plan), rules, plan)
  expect svg.count(">no votes<") == entries.size
}
