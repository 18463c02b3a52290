// Whole runs, with the answers that the project's owner gave for them.
import server/scenarios { CommandResult, run_command }
import ./main

fn expect_run(ballots: Str, entries: Str, expected: CommandResult) {
  scenarios.run(main.main, autostart: false, files: [("b", ballots), ("e", entries)], () => {
    expect run_command("b e") == expected
  })
}

test "Moth ties with Kelp once Ann's and Bo's own votes are removed" with scenarios {
  entries = "entry,team\nMoth,Ann & Bo\nKelp,\n"
  ballots = """
    voter,entry,time,fun,art,theme
    Ann,Moth,2027-01-03T10:00:00Z,5,5,5
    Bo,Moth,2027-01-03T10:00:00Z,5,5,5
    eli,Moth,2027-01-03T10:00:00Z,4,2,
    eli,Kelp,2027-01-03T10:00:00Z,4,5,
    fay,Moth,2027-01-03T10:00:00Z,4,2,
    fay,Kelp,2027-01-03T10:00:00Z,4,5,
    gus,Moth,2027-01-03T10:00:00Z,4,2,
    gus,Kelp,2027-01-03T10:00:00Z,4,5,

    """
  stdout = """
    8 ballots: 6 counted, 0 replaced by a later one, 2 for the voter's own team

    Fun (overall mean 4.000)
    Place  Entry  Votes  Average  Score  Plausible
       =1  Kelp       3    4.000  4.000         1*
       =1  Moth       3    4.000  4.000         1*
    * Fewer than 10 votes, so this range may be too narrow.

    Art (overall mean 3.500)
    Place  Entry  Votes  Average  Score  Plausible
        1  Kelp       3    5.000  4.063         1*
        2  Moth       3    2.000  2.938         2*
    * Fewer than 10 votes, so this range may be too narrow.

    Theme (no votes)
    Place  Entry  Votes  Average  Score  Plausible
        –  Kelp       0        –      –          –
        –  Moth       0        –      –          –

    """
  expect_run(ballots, entries, CommandResult { stdout })
}

test "a team may mix commas and joiners" with scenarios {
  entries = "entry,team\nMoth,\"Ann&Bo, Cy AND Di, Ed, and Jo Ray\"\n"
  ballots = """
    voter,entry,time,fun,art,theme
    ann,Moth,2027-01-03T10:00:00Z,5,5,5
    bo,Moth,2027-01-03T10:00:00Z,5,5,5
    cy,Moth,2027-01-03T10:00:00Z,5,5,5
    di,Moth,2027-01-03T10:00:00Z,5,5,5
    ed,Moth,2027-01-03T10:00:00Z,5,5,5
    Jo Ray,Moth,2027-01-03T10:00:00Z,5,5,5
    eli,Moth,2027-01-03T10:00:00Z,2,,
    fay,Moth,2027-01-03T10:00:00Z,2,,
    gus,Moth,2027-01-03T10:00:00Z,2,,

    """
  stdout = """
    9 ballots: 3 counted, 0 replaced by a later one, 6 for the voter's own team

    Fun (overall mean 2.000)
    Place  Entry  Votes  Average  Score  Plausible
        1  Moth       3    2.000  2.000         1*
    * Fewer than 10 votes, so this range may be too narrow.

    Art (no votes)
    Place  Entry  Votes  Average  Score  Plausible
        –  Moth       0        –      –          –

    Theme (no votes)
    Place  Entry  Votes  Average  Score  Plausible
        –  Moth       0        –      –          –

    """
  expect_run(ballots, entries, CommandResult { stdout })
}

test "a voter's name may have a joiner, and is never split" with scenarios {
  entries = "entry,team\nMoth,R&D;Sandy;Salt and Pepper\n"
  ballots = """
    voter,entry,time,fun,art,theme
    r&d,Moth,2027-01-03T10:00:00Z,5,5,5
    Sandy,Moth,2027-01-03T10:00:00Z,5,5,5
    salt and pepper,Moth,2027-01-03T10:00:00Z,5,5,5
    S,Moth,2027-01-03T10:00:00Z,3,,
    y,Moth,2027-01-03T10:00:00Z,4,,
    Sandy & Co,Moth,2027-01-03T10:00:00Z,4,,

    """
  stdout = """
    6 ballots: 3 counted, 0 replaced by a later one, 3 for the voter's own team

    Fun (overall mean 3.667)
    Place  Entry  Votes  Average  Score  Plausible
        1  Moth       3    3.667  3.667         1*
    * Fewer than 10 votes, so this range may be too narrow.

    Art (no votes)
    Place  Entry  Votes  Average  Score  Plausible
        –  Moth       0        –      –          –

    Theme (no votes)
    Place  Entry  Votes  Average  Score  Plausible
        –  Moth       0        –      –          –

    """
  expect_run(ballots, entries, CommandResult { stdout })
}

test "a misspelled member is reported, and his vote still counts" with scenarios {
  entries = "entry,team\nMoth,Jon; Bo & Cy;JON\n"
  ballots = """
    voter,entry,time,fun,art,theme
    John,Moth,2027-01-03T10:00:00Z,5,,
    bo,Moth,2027-01-03T10:00:00Z,5,,
    eli,Moth,2027-01-03T10:00:00Z,3,,
    fay,Moth,2027-01-03T10:00:00Z,2,,

    """
  stdout = """
    4 ballots: 3 counted, 0 replaced by a later one, 1 for the voter's own team

    Fun (overall mean 3.333)
    Place  Entry  Votes  Average  Score  Plausible
        1  Moth       3    3.333  3.333         1*
    * Fewer than 10 votes, so this range may be too narrow.

    Art (no votes)
    Place  Entry  Votes  Average  Score  Plausible
        –  Moth       0        –      –          –

    Theme (no votes)
    Place  Entry  Votes  Average  Score  Plausible
        –  Moth       0        –      –          –

    """
  stderr = "jam-bars: warning: no voter matches \"Jon\", \"Cy\" of \"Moth\"\n"
  expect_run(ballots, entries, CommandResult { stdout, stderr })
}

test "nine votes are marked, and neither ten nor an unranked entry's are" with scenarios {
  entries = "entry,team\nMoth,\nKelp,\n"
  ballots = """
    voter,entry,time,fun,art,theme
    v0,Moth,2027-01-03T10:00:00Z,5,4,3
    v0,Kelp,2027-01-03T10:00:00Z,2,1,
    v1,Moth,2027-01-03T10:00:00Z,5,4,3
    v1,Kelp,2027-01-03T10:00:00Z,2,1,
    v2,Moth,2027-01-03T10:00:00Z,5,4,
    v2,Kelp,2027-01-03T10:00:00Z,2,,
    v3,Moth,2027-01-03T10:00:00Z,5,4,
    v3,Kelp,2027-01-03T10:00:00Z,2,,
    v4,Moth,2027-01-03T10:00:00Z,5,4,
    v4,Kelp,2027-01-03T10:00:00Z,2,,
    v5,Moth,2027-01-03T10:00:00Z,5,4,
    v5,Kelp,2027-01-03T10:00:00Z,2,,
    v6,Moth,2027-01-03T10:00:00Z,5,4,
    v6,Kelp,2027-01-03T10:00:00Z,2,,
    v7,Moth,2027-01-03T10:00:00Z,5,4,
    v7,Kelp,2027-01-03T10:00:00Z,2,,
    v8,Moth,2027-01-03T10:00:00Z,5,4,
    v8,Kelp,2027-01-03T10:00:00Z,2,,
    v9,Moth,2027-01-03T10:00:00Z,5,,
    v9,Kelp,2027-01-03T10:00:00Z,2,,

    """
  stdout = """
    20 ballots: 20 counted, 0 replaced by a later one, 0 for the voter's own team

    Fun (overall mean 3.500)
    Place  Entry  Votes  Average  Score  Plausible
        1  Moth      10    5.000  4.500          1
        2  Kelp      10    2.000  2.500          2

    Art (overall mean 3.455)
    Place  Entry  Votes  Average  Score  Plausible
        1  Moth       9    4.000  3.805         1*
        –  Kelp       2    1.000      –          –
    * Fewer than 10 votes, so this range may be too narrow.

    Theme (overall mean 3.000)
    Place  Entry  Votes  Average  Score  Plausible
        –  Kelp       0        –      –          –
        –  Moth       2    3.000      –          –

    """
  expect_run(ballots, entries, CommandResult { stdout })
}

test "an empty row is in no count, but a ballot that skips everything is" with scenarios {
  entries = "entry,team\n,\nMoth,\n,\n"
  ballots = """
    voter,entry,time,fun,art,theme
    ,,,,,
    eli,Moth,2027-01-03T10:00:00Z,4,,
     , ,
    fay,Moth,2027-01-03T10:00:00Z,5,,
    gus,Moth,2027-01-03T10:00:00Z,3,,
    hal,Moth,2027-01-03T10:00:00Z,,,
    ,,,,,
    ,,,,,

    """
  stdout = """
    4 ballots: 4 counted, 0 replaced by a later one, 0 for the voter's own team

    Fun (overall mean 4.000)
    Place  Entry  Votes  Average  Score  Plausible
        1  Moth       3    4.000  4.000         1*
    * Fewer than 10 votes, so this range may be too narrow.

    Art (no votes)
    Place  Entry  Votes  Average  Score  Plausible
        –  Moth       0        –      –          –

    Theme (no votes)
    Place  Entry  Votes  Average  Score  Plausible
        –  Moth       0        –      –          –

    """
  expect_run(ballots, entries, CommandResult { stdout })
}

test "a row with only a note is refused, at its true line" with scenarios {
  entries = "entry,team\nMoth,\n"
  ballots = """
    voter,entry,time,fun,art,theme,note
    ,,,,,,
    eli,Moth,2027-01-03T10:00:00Z,4,4,4,
    ,,,,,,
    ,,,,,,great game

    """
  stderr = "jam-bars: b: line 5: the ballot has no voter\n"
  expect_run(ballots, entries, CommandResult { exit_code: 2, stderr })
}
