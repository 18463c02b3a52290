// Whole runs that decide which ballots count.
import server/scenarios { run_command, write_file }
import ./runs { ballots_csv, with_tool }

test "respelling a name gets neither a second say nor a vote for one's own team" with scenarios {
  with_tool(() => {
    standings = run_command("b e").stdout.lines()[1..].join("\n")

    // Bo's ballot looks later than his one at 12:00, but its offset makes it earlier.
    write_file(
      "b",
      "{ballots_csv}\n BO ,moth,2027-01-03T13:30:00+02:00,1,1,1\nCy,KELP ,2027-01-04T10:00:00Z,5,5,5",
    )
    printed = run_command("b e").stdout
    expect printed.lines()[0]
      == "11 ballots: 7 counted, 2 replaced by a later one, 2 for the voter's own team"
    expect printed.lines()[1..].join("\n") == standings
  })
}

test "a name that looks the same gets neither a second say nor an own-team vote" with scenarios {
  name = each("Ann\u{a0}Lee", "Ann  Lee", "Ann Lee\u{200b}", "\u{202a}Ann Lee\u{202c}")
  with_tool(() => {
    write_file("e", "entry,team\nMoth,Ann Lee\nKelp,bo\n")
    write_file(
      "b",
      """
        voter,entry,time,fun,art,theme
        Ann Lee,Kelp,2027-01-03T10:00:00Z,1,1,1
        {name},Kelp,2027-01-03T11:00:00Z,1,1,1
        {name},Moth,2027-01-03T11:00:00Z,5,5,5
        """,
    )
    expect run_command("b e").stdout.lines()[0]
      == "3 ballots: 1 counted, 1 replaced by a later one, 1 for the voter's own team"
  })
}

test "a team that's pasted with soft line breaks can't vote for itself" with scenarios {
  line_break = each("\u{b}", "\u{2028}")
  with_tool(() => {
    write_file("e", "entry,team\nMoth,fay{line_break}ann\nKelp,\nZinc,\n")
    expect run_command("b e").stdout.lines()[0]
      == "9 ballots: 7 counted, 1 replaced by a later one, 1 for the voter's own team"
  })
}

test "a team written as Ann & Bo can't vote for itself" with scenarios {
  team = each("Ann & Bo", "Ann&Bo", "Ann AND Bo", "Fay, Ann, and Bo")
  with_tool(() => {
    write_file("e", "entry,team\nMoth,\"{team}\"\nKelp,\nZinc,\n")
    expect run_command("b e").stdout.lines()[0]
      == "9 ballots: 6 counted, 0 replaced by a later one, 3 for the voter's own team"
  })
}

test "the later of two ballots in one microsecond counts, in either order" with scenarios {
  earlier = "bo,Moth,2027-01-03T10:00:00.000000100Z,1,,\n"
  later = "bo,Moth,2027-01-03T10:00:00.000000101Z,5,,\n"
  rows = each(earlier + later, later + earlier)
  with_tool(() => {
    write_file("b", "voter,entry,time,fun,art,theme\n{rows}")
    expect run_command("b e").stdout.lines()[2] == "Fun (overall mean 5.000)"
  })
}
