// Whole runs, with the answers that the project's owner gave for them.
import server/scenarios { CommandResult, read_file, run_command }
import ./main

fn expect_run(ballots: Str, entries: Str, expected: CommandResult, options: Str = "") {
  scenarios.run(main.main, autostart: false, files: [("b", ballots), ("e", entries)], () => {
    expect run_command("b e {options}") == expected
  })
}

test "Moth ties with Kelp once Ann's and Bo's own votes are removed" with scenarios {
  entries = "entry,team\nMoth,Ann & Bo\nKelp,\n"
  ballots = """
    voter,entry,time,fun,art,theme
    Ann,Moth,2027-01-03T10:00:00Z,5,5,5
    Bo,Moth,2027-01-03T10:00:00Z,5,5,5
    eli,Moth,2027-01-03T10:00:00Z,4,2,
    eli,Kelp,2027-01-03T10:00:00Z,4,5,
    fay,Moth,2027-01-03T10:00:00Z,4,2,
    fay,Kelp,2027-01-03T10:00:00Z,4,5,
    gus,Moth,2027-01-03T10:00:00Z,4,2,
    gus,Kelp,2027-01-03T10:00:00Z,4,5,

    """
  stdout = """
    8 ballots: 6 counted, 0 replaced by a later one, 2 for the voter's own team

    Fun (overall mean 4.000)
    Place  Entry  Votes  Average  Score  Plausible
       =1  Kelp       3    4.000  4.000         1*
       =1  Moth       3    4.000  4.000         1*
    * Fewer than 10 votes, so this range may be too narrow.

    Art (overall mean 3.500)
    Place  Entry  Votes  Average  Score  Plausible
        1  Kelp       3    5.000  4.063         1*
        2  Moth       3    2.000  2.938         2*
    * Fewer than 10 votes, so this range may be too narrow.

    Theme (no votes)
    Place  Entry  Votes  Average  Score  Plausible
        –  Kelp       0        –      –          –
        –  Moth       0        –      –          –

    """
  expect_run(ballots, entries, CommandResult { stdout })
}

test "a team may mix commas and joiners" with scenarios {
  entries = "entry,team\nMoth,\"Ann&Bo, Cy AND Di, Ed, and Jo Ray\"\n"
  ballots = """
    voter,entry,time,fun,art,theme
    ann,Moth,2027-01-03T10:00:00Z,5,5,5
    bo,Moth,2027-01-03T10:00:00Z,5,5,5
    cy,Moth,2027-01-03T10:00:00Z,5,5,5
    di,Moth,2027-01-03T10:00:00Z,5,5,5
    ed,Moth,2027-01-03T10:00:00Z,5,5,5
    Jo Ray,Moth,2027-01-03T10:00:00Z,5,5,5
    eli,Moth,2027-01-03T10:00:00Z,2,,
    fay,Moth,2027-01-03T10:00:00Z,2,,
    gus,Moth,2027-01-03T10:00:00Z,2,,

    """
  stdout = """
    9 ballots: 3 counted, 0 replaced by a later one, 6 for the voter's own team

    Fun (overall mean 2.000)
    Place  Entry  Votes  Average  Score  Plausible
        1  Moth       3    2.000  2.000         1*
    * Fewer than 10 votes, so this range may be too narrow.

    Art (no votes)
    Place  Entry  Votes  Average  Score  Plausible
        –  Moth       0        –      –          –

    Theme (no votes)
    Place  Entry  Votes  Average  Score  Plausible
        –  Moth       0        –      –          –

    """
  expect_run(ballots, entries, CommandResult { stdout })
}

test "a voter's name may have a joiner, and is never split" with scenarios {
  entries = "entry,team\nMoth,R&D;Sandy;Salt and Pepper\n"
  ballots = """
    voter,entry,time,fun,art,theme
    r&d,Moth,2027-01-03T10:00:00Z,5,5,5
    Sandy,Moth,2027-01-03T10:00:00Z,5,5,5
    salt and pepper,Moth,2027-01-03T10:00:00Z,5,5,5
    S,Moth,2027-01-03T10:00:00Z,3,,
    y,Moth,2027-01-03T10:00:00Z,4,,
    Sandy & Co,Moth,2027-01-03T10:00:00Z,4,,

    """
  stdout = """
    6 ballots: 3 counted, 0 replaced by a later one, 3 for the voter's own team

    Fun (overall mean 3.667)
    Place  Entry  Votes  Average  Score  Plausible
        1  Moth       3    3.667  3.667         1*
    * Fewer than 10 votes, so this range may be too narrow.

    Art (no votes)
    Place  Entry  Votes  Average  Score  Plausible
        –  Moth       0        –      –          –

    Theme (no votes)
    Place  Entry  Votes  Average  Score  Plausible
        –  Moth       0        –      –          –

    """
  expect_run(ballots, entries, CommandResult { stdout })
}

test "a misspelled member is reported, and his vote still counts" with scenarios {
  entries = "entry,team\nMoth,Jon; Bo & Cy;JON\n"
  ballots = """
    voter,entry,time,fun,art,theme
    John,Moth,2027-01-03T10:00:00Z,5,,
    bo,Moth,2027-01-03T10:00:00Z,5,,
    eli,Moth,2027-01-03T10:00:00Z,3,,
    fay,Moth,2027-01-03T10:00:00Z,2,,

    """
  stdout = """
    4 ballots: 3 counted, 0 replaced by a later one, 1 for the voter's own team

    Fun (overall mean 3.333)
    Place  Entry  Votes  Average  Score  Plausible
        1  Moth       3    3.333  3.333         1*
    * Fewer than 10 votes, so this range may be too narrow.

    Art (no votes)
    Place  Entry  Votes  Average  Score  Plausible
        –  Moth       0        –      –          –

    Theme (no votes)
    Place  Entry  Votes  Average  Score  Plausible
        –  Moth       0        –      –          –

    """
  stderr = "jam-bars: warning: no voter matches \"Jon\", \"Cy\" of \"Moth\"\n"
  expect_run(ballots, entries, CommandResult { stdout, stderr })
}

test "nine votes are marked, and neither ten nor an unranked entry's are" with scenarios {
  entries = "entry,team\nMoth,\nKelp,\n"
  ballots = """
    voter,entry,time,fun,art,theme
    v0,Moth,2027-01-03T10:00:00Z,5,4,3
    v0,Kelp,2027-01-03T10:00:00Z,2,1,
    v1,Moth,2027-01-03T10:00:00Z,5,4,3
    v1,Kelp,2027-01-03T10:00:00Z,2,1,
    v2,Moth,2027-01-03T10:00:00Z,5,4,
    v2,Kelp,2027-01-03T10:00:00Z,2,,
    v3,Moth,2027-01-03T10:00:00Z,5,4,
    v3,Kelp,2027-01-03T10:00:00Z,2,,
    v4,Moth,2027-01-03T10:00:00Z,5,4,
    v4,Kelp,2027-01-03T10:00:00Z,2,,
    v5,Moth,2027-01-03T10:00:00Z,5,4,
    v5,Kelp,2027-01-03T10:00:00Z,2,,
    v6,Moth,2027-01-03T10:00:00Z,5,4,
    v6,Kelp,2027-01-03T10:00:00Z,2,,
    v7,Moth,2027-01-03T10:00:00Z,5,4,
    v7,Kelp,2027-01-03T10:00:00Z,2,,
    v8,Moth,2027-01-03T10:00:00Z,5,4,
    v8,Kelp,2027-01-03T10:00:00Z,2,,
    v9,Moth,2027-01-03T10:00:00Z,5,,
    v9,Kelp,2027-01-03T10:00:00Z,2,,

    """
  stdout = """
    20 ballots: 20 counted, 0 replaced by a later one, 0 for the voter's own team

    Fun (overall mean 3.500)
    Place  Entry  Votes  Average  Score  Plausible
        1  Moth      10    5.000  4.500          1
        2  Kelp      10    2.000  2.500          2

    Art (overall mean 3.455)
    Place  Entry  Votes  Average  Score  Plausible
        1  Moth       9    4.000  3.805         1*
        –  Kelp       2    1.000      –          –
    * Fewer than 10 votes, so this range may be too narrow.

    Theme (overall mean 3.000)
    Place  Entry  Votes  Average  Score  Plausible
        –  Kelp       0        –      –          –
        –  Moth       2    3.000      –          –

    """
  expect_run(ballots, entries, CommandResult { stdout })
}

test "an empty row is in no count, but a ballot that skips everything is" with scenarios {
  entries = "entry,team\n,\nMoth,\n,\n"
  ballots = """
    voter,entry,time,fun,art,theme
    ,,,,,
    eli,Moth,2027-01-03T10:00:00Z,4,,
     , ,
    fay,Moth,2027-01-03T10:00:00Z,5,,
    gus,Moth,2027-01-03T10:00:00Z,3,,
    hal,Moth,2027-01-03T10:00:00Z,,,
    ,,,,,
    ,,,,,

    """
  stdout = """
    4 ballots: 4 counted, 0 replaced by a later one, 0 for the voter's own team

    Fun (overall mean 4.000)
    Place  Entry  Votes  Average  Score  Plausible
        1  Moth       3    4.000  4.000         1*
    * Fewer than 10 votes, so this range may be too narrow.

    Art (no votes)
    Place  Entry  Votes  Average  Score  Plausible
        –  Moth       0        –      –          –

    Theme (no votes)
    Place  Entry  Votes  Average  Score  Plausible
        –  Moth       0        –      –          –

    """
  expect_run(ballots, entries, CommandResult { stdout })
}

test "a row with only a note is refused, at its true line" with scenarios {
  entries = "entry,team\nMoth,\n"
  ballots = """
    voter,entry,time,fun,art,theme,note
    ,,,,,,
    eli,Moth,2027-01-03T10:00:00Z,4,4,4,
    ,,,,,,
    ,,,,,,great game

    """
  stderr = "jam-bars: b: line 5: the ballot has no voter\n"
  expect_run(ballots, entries, CommandResult { exit_code: 2, stderr })
}

test "a ballot's own Overall is a category, and other columns are ignored" with scenarios {
  options = "--categories 'Level Design, Overall'"
  entries = "entry,team\nMoth,Ann\nKelp,\n"
  ballots = """
    voter,entry,time,fun,OVERALL,level  design
    eli,Moth,2027-01-03T10:00:00Z,great,5,2
    fay,Moth,2027-01-03T10:00:00Z,great,5,2
    gus,Moth,2027-01-03T10:00:00Z,great,5,2
    eli,Kelp,2027-01-03T10:00:00Z,0,3,4
    fay,Kelp,2027-01-03T10:00:00Z,0,3,4
    gus,Kelp,2027-01-03T10:00:00Z,0,3,4
    ann,Moth,2027-01-03T10:00:00Z,,5,5
    hal,Kelp,2027-01-03T10:00:00Z,,1,1
    hal,Kelp,2027-01-03T11:00:00Z,5,,

    """
  stdout = """
    9 ballots: 7 counted, 1 replaced by a later one, 1 for the voter's own team

    Level Design (overall mean 3.000)
    Place  Entry  Votes  Average  Score  Plausible
        1  Kelp       3    4.000  3.375         1*
        2  Moth       3    2.000  2.625         2*
    * Fewer than 10 votes, so this range may be too narrow.

    Overall (overall mean 4.000)
    Place  Entry  Votes  Average  Score  Plausible
        1  Moth       3    5.000  4.375         1*
        2  Kelp       3    3.000  3.625         2*
    * Fewer than 10 votes, so this range may be too narrow.

    """
  expect_run(ballots, entries, CommandResult { stdout }, options)
}

test "the overall goes by an entry's fewest votes in the listed categories" with scenarios {
  options = "--categories Fun,Audio,Theme --overall 'AUDIO, fun = 2'"
  entries = "entry,team\nMoth,\nKelp,\nMute,\nBus,\n"
  ballots = """
    voter,entry,time,fun,audio,theme
    eli,Moth,2027-01-03T10:00:00Z,5,2,
    fay,Moth,2027-01-03T10:00:00Z,5,2,
    gus,Moth,2027-01-03T10:00:00Z,5,2,
    eli,Kelp,2027-01-03T10:00:00Z,3,5,4
    fay,Kelp,2027-01-03T10:00:00Z,3,5,4
    gus,Kelp,2027-01-03T10:00:00Z,3,5,4
    eli,Mute,2027-01-03T10:00:00Z,4,,2
    fay,Mute,2027-01-03T10:00:00Z,4,,2
    gus,Mute,2027-01-03T10:00:00Z,4,,2
    eli,Bus,2027-01-03T10:00:00Z,1,1,
    fay,Bus,2027-01-03T10:00:00Z,1,2,
    gus,Bus,2027-01-03T10:00:00Z,1,,

    """
  stdout = """
    12 ballots: 12 counted, 0 replaced by a later one, 0 for the voter's own team

    Fun (overall mean 3.250)
    Place  Entry  Votes  Average  Score  Plausible
        1  Moth       3    5.000  3.906         1*
        2  Mute       3    4.000  3.531         2*
        3  Kelp       3    3.000  3.156         3*
        4  Bus        3    1.000  2.406         4*
    * Fewer than 10 votes, so this range may be too narrow.

    Audio (overall mean 3.000)
    Place  Entry  Votes  Average  Score  Plausible
        1  Kelp       3    5.000  3.750         1*
        2  Moth       3    2.000  2.625         2*
        –  Bus        2    1.500      –          –
        –  Mute       0        –      –          –
    * Fewer than 10 votes, so this range may be too narrow.

    Theme (overall mean 3.000)
    Place  Entry  Votes  Average  Score  Plausible
        1  Kelp       3    4.000  3.375         1*
        2  Mute       3    2.000  2.625         2*
        –  Bus        0        –      –          –
        –  Moth       0        –      –          –
    * Fewer than 10 votes, so this range may be too narrow.

    Overall (1 × Audio, 2 × Fun)
    Place  Entry  Votes  Average  Score  Plausible
        1  Moth       3    4.000  3.479         1*
        2  Kelp       3    3.667  3.354         2*
        –  Bus        2    1.167      –          –
        –  Mute       0        –      –          –
    * Fewer than 10 votes, so this range may be too narrow.

    """
  expect_run(ballots, entries, CommandResult { stdout }, options)
}

test "different scores can tie overall" with scenarios {
  options = "--categories Fun,Art --overall fun=2,art=1 --pull 4"
  entries = "entry,team\nMoth,\nKelp,\nBus,\n"
  ballots = """
    voter,entry,time,fun,art
    eli,Moth,2027-01-03T10:00:00Z,5,1
    fay,Moth,2027-01-03T10:00:00Z,5,1
    gus,Moth,2027-01-03T10:00:00Z,5,1
    eli,Kelp,2027-01-03T10:00:00Z,4,3
    fay,Kelp,2027-01-03T10:00:00Z,4,3
    gus,Kelp,2027-01-03T10:00:00Z,4,3
    eli,Bus,2027-01-03T10:00:00Z,2,2
    fay,Bus,2027-01-03T10:00:00Z,2,2
    gus,Bus,2027-01-03T10:00:00Z,2,2

    """
  stdout = """
    9 ballots: 9 counted, 0 replaced by a later one, 0 for the voter's own team

    Fun (overall mean 3.667)
    Place  Entry  Votes  Average  Score  Plausible
        1  Moth       3    5.000  4.238         1*
        2  Kelp       3    4.000  3.810         2*
        3  Bus        3    2.000  2.952         3*
    * Fewer than 10 votes, so this range may be too narrow.

    Art (overall mean 2.000)
    Place  Entry  Votes  Average  Score  Plausible
        1  Kelp       3    3.000  2.429         1*
        2  Bus        3    2.000  2.000         2*
        3  Moth       3    1.000  1.571         3*
    * Fewer than 10 votes, so this range may be too narrow.

    Overall (2 × Fun, 1 × Art)
    Place  Entry  Votes  Average  Score  Plausible
       =1  Kelp       3    3.667  3.349         1*
       =1  Moth       3    3.667  3.349         1*
        3  Bus        3    2.000  2.635         3*
    * Fewer than 10 votes, so this range may be too narrow.

    """
  expect_run(ballots, entries, CommandResult { stdout }, options)
}

test "the overall is exact with the largest pull and weight" with scenarios {
  options = "--overall fun=100,art=50,theme=49 --pull 1000000"
  entries = "entry,team\nMoth,\nKelp,\n"
  ballots = """
    voter,entry,time,fun,art,theme
    eli,Moth,2027-01-03T10:00:00Z,5,2,3
    fay,Moth,2027-01-03T10:00:00Z,5,2,3
    gus,Moth,2027-01-03T10:00:00Z,5,2,3
    eli,Kelp,2027-01-03T10:00:00Z,4,3,4
    fay,Kelp,2027-01-03T10:00:00Z,4,3,4
    gus,Kelp,2027-01-03T10:00:00Z,4,3,4

    """
  stdout = """
    6 ballots: 6 counted, 0 replaced by a later one, 0 for the voter's own team

    Fun (overall mean 4.500)
    Place  Entry  Votes  Average  Score  Plausible
        1  Moth       3    5.000  4.500         1*
        2  Kelp       3    4.000  4.500         2*
    * Fewer than 10 votes, so this range may be too narrow.

    Art (overall mean 2.500)
    Place  Entry  Votes  Average  Score  Plausible
        1  Kelp       3    3.000  2.500         1*
        2  Moth       3    2.000  2.500         2*
    * Fewer than 10 votes, so this range may be too narrow.

    Theme (overall mean 3.500)
    Place  Entry  Votes  Average  Score  Plausible
        1  Kelp       3    4.000  3.500         1*
        2  Moth       3    3.000  3.500         2*
    * Fewer than 10 votes, so this range may be too narrow.

    Overall (100 × Fun, 50 × Art, 49 × Theme)
    Place  Entry  Votes  Average  Score  Plausible
        1  Moth       3    3.754  3.751         1*
        2  Kelp       3    3.749  3.751         2*
    * Fewer than 10 votes, so this range may be too narrow.

    """
  expect_run(ballots, entries, CommandResult { stdout }, options)
}

test "voters are drawn once for all categories, so their moods cancel out" with scenarios {
  options = "--categories Fun,Art --overall fun,art"
  entries = "entry,team\nMoth,\nKelp,\nBus,\n"
  ballots = """
    voter,entry,time,fun,art
    v0,Moth,2027-01-03T10:00:00Z,2,5
    v0,Kelp,2027-01-03T10:00:00Z,4,2
    v0,Bus,2027-01-03T10:00:00Z,1,
    v1,Moth,2027-01-03T10:00:00Z,5,2
    v1,Kelp,2027-01-03T10:00:00Z,2,4
    v1,Bus,2027-01-03T10:00:00Z,1,1
    v2,Moth,2027-01-03T10:00:00Z,2,5
    v2,Kelp,2027-01-03T10:00:00Z,4,2
    v2,Bus,2027-01-03T10:00:00Z,1,1
    v3,Moth,2027-01-03T10:00:00Z,5,2
    v3,Kelp,2027-01-03T10:00:00Z,2,4
    v3,Bus,2027-01-03T10:00:00Z,1,1
    v4,Moth,2027-01-03T10:00:00Z,2,5
    v4,Kelp,2027-01-03T10:00:00Z,4,2
    v4,Bus,2027-01-03T10:00:00Z,1,1
    v5,Moth,2027-01-03T10:00:00Z,5,2
    v5,Kelp,2027-01-03T10:00:00Z,2,4
    v5,Bus,2027-01-03T10:00:00Z,1,1
    v6,Moth,2027-01-03T10:00:00Z,2,5
    v6,Kelp,2027-01-03T10:00:00Z,4,2
    v6,Bus,2027-01-03T10:00:00Z,1,1
    v7,Moth,2027-01-03T10:00:00Z,5,2
    v7,Kelp,2027-01-03T10:00:00Z,2,4
    v7,Bus,2027-01-03T10:00:00Z,1,1
    v8,Moth,2027-01-03T10:00:00Z,2,5
    v8,Kelp,2027-01-03T10:00:00Z,4,2
    v8,Bus,2027-01-03T10:00:00Z,1,1
    v9,Moth,2027-01-03T10:00:00Z,5,2
    v9,Kelp,2027-01-03T10:00:00Z,2,4
    v9,Bus,2027-01-03T10:00:00Z,1,1

    """
  stdout = """
    30 ballots: 30 counted, 0 replaced by a later one, 0 for the voter's own team

    Fun (overall mean 2.500)
    Place  Entry  Votes  Average  Score  Plausible
        1  Moth      10    3.500  3.167        1–2
        2  Kelp      10    3.000  2.833        1–2
        3  Bus       10    1.000  1.500          3

    Art (overall mean 2.552)
    Place  Entry  Votes  Average  Score  Plausible
        1  Moth      10    3.500  3.184        1–2
        2  Kelp      10    3.000  2.851        1–2
        3  Bus        9    1.000  1.554         3*
    * Fewer than 10 votes, so this range may be too narrow.

    Overall (1 × Fun, 1 × Art)
    Place  Entry  Votes  Average  Score  Plausible
        1  Moth      10    3.500  3.175          1
        2  Kelp      10    3.000  2.842          2
        3  Bus        9    1.000  1.527         3*
    * Fewer than 10 votes, so this range may be too narrow.

    """
  expect_run(ballots, entries, CommandResult { stdout }, options)
}

test "a resample may draw no votes in a category" with scenarios {
  options = "--categories Fun,Audio --overall fun,audio --min-votes 1"
  entries = "entry,team\nMoth,\nKelp,\n"
  ballots = """
    voter,entry,time,fun,audio
    eli,Moth,2027-01-03T10:00:00Z,4,
    eli,Kelp,2027-01-03T10:00:00Z,3,
    fay,Moth,2027-01-03T10:00:00Z,,1
    fay,Kelp,2027-01-03T10:00:00Z,,5

    """
  stdout = """
    4 ballots: 4 counted, 0 replaced by a later one, 0 for the voter's own team

    Fun (overall mean 3.500)
    Place  Entry  Votes  Average  Score  Plausible
        1  Moth       1    4.000  3.583         1*
        2  Kelp       1    3.000  3.417         2*
    * Fewer than 10 votes, so this range may be too narrow.

    Audio (overall mean 3.000)
    Place  Entry  Votes  Average  Score  Plausible
        1  Kelp       1    5.000  3.333         1*
        2  Moth       1    1.000  2.667         2*
    * Fewer than 10 votes, so this range may be too narrow.

    Overall (1 × Fun, 1 × Audio)
    Place  Entry  Votes  Average  Score  Plausible
        1  Kelp       1    4.000  3.375       1–2*
        2  Moth       1    2.500  3.125       1–2*
    * Fewer than 10 votes, so this range may be too narrow.

    """
  expect_run(ballots, entries, CommandResult { stdout }, options)
}

test "the overall can't use a column that isn't a category" with scenarios {
  options = "--overall fun,audio"
  entries = "entry,team\nMoth,\n"
  ballots = """
    voter,entry,time,fun,art,theme,audio
    eli,Moth,2027-01-03T10:00:00Z,5,4,3,2
    fay,Moth,2027-01-03T10:00:00Z,5,4,3,2
    gus,Moth,2027-01-03T10:00:00Z,5,4,3,2

    """
  stderr = """
    jam-bars: --overall: "audio" isn't one of the --categories

    """
  expect_run(ballots, entries, CommandResult { exit_code: 2, stderr }, options)
}

test "two categories can't share a file" with scenarios {
  options = "--categories 'Level Design,level-design'"
  entries = "entry,team\nMoth,\n"
  ballots = """
    voter,entry,time,Level Design,level-design
    eli,Moth,2027-01-03T10:00:00Z,5,4
    fay,Moth,2027-01-03T10:00:00Z,5,4
    gus,Moth,2027-01-03T10:00:00Z,5,4

    """
  stderr = """
    jam-bars: --categories: "Level Design" and "level-design" would both be saved as level-design.svg

    """
  expect_run(ballots, entries, CommandResult { exit_code: 2, stderr }, options)
}

test "Ana's later ballot replaces Anna's, and Ana Maria is left alone" with scenarios {
  options = "--rename Ana=Anna"
  entries = "entry,team\nMoth,\n"
  ballots = """
    voter,entry,time,fun,art,theme
    Ana,Moth,2027-01-03T12:00:00Z,5,4,
    Anna,Moth,2027-01-03T10:00:00Z,1,1,1
    Ana Maria,Moth,2027-01-03T11:00:00Z,3,2,3
    bo,Moth,2027-01-03T11:00:00Z,4,4,5

    """
  stdout = """
    4 ballots: 3 counted, 1 replaced by a later one, 0 for the voter's own team

    Fun (overall mean 4.000)
    Place  Entry  Votes  Average  Score  Plausible
        1  Moth       3    4.000  4.000         1*
    * Fewer than 10 votes, so this range may be too narrow.

    Art (overall mean 3.333)
    Place  Entry  Votes  Average  Score  Plausible
        1  Moth       3    3.333  3.333         1*
    * Fewer than 10 votes, so this range may be too narrow.

    Theme (overall mean 4.000)
    Place  Entry  Votes  Average  Score  Plausible
        –  Moth       2    4.000      –          –

    """
  expect_run(ballots, entries, CommandResult { stdout }, options)
}

test "jon_42 is Jonathan, whose vote for Moth is for his own team" with scenarios {
  options = "--rename jon_42=Jonathan --categories Fun"
  entries = "entry,team\nMoth,Jonathan\nKelp,bo\n"
  ballots = """
    voter,entry,time,fun
    jon_42,Moth,2027-01-03T10:00:00Z,5
    jon_42,Kelp,2027-01-03T10:00:00Z,2
    bo,Moth,2027-01-03T11:00:00Z,4
    cy,Moth,2027-01-03T11:00:00Z,3
    di,Moth,2027-01-03T11:00:00Z,4

    """
  stdout = """
    5 ballots: 4 counted, 0 replaced by a later one, 1 for the voter's own team

    Fun (overall mean 3.250)
    Place  Entry  Votes  Average  Score  Plausible
        1  Moth       3    3.667  3.406         1*
        –  Kelp       1    2.000      –          –
    * Fewer than 10 votes, so this range may be too narrow.

    """
  expect_run(ballots, entries, CommandResult { stdout }, options)
}

test "of three names' ballots at one time, the lowest in the file counts" with scenarios {
  options = "--rename ' JO = Joanne , jo  ann=joanne' --categories Fun"
  entries = "entry,team\nMoth,\n"
  ballots = """
    voter,entry,time,fun
    Jo Ann,Moth,2027-01-03T10:00:00Z,1
    JOANNE,Moth,2027-01-03T10:00:00Z,2
    jo,Moth,2027-01-03T10:00:00Z,5
    bo,Moth,2027-01-03T11:00:00Z,4
    cy,Moth,2027-01-03T11:00:00Z,4

    """
  stdout = """
    5 ballots: 3 counted, 2 replaced by a later one, 0 for the voter's own team

    Fun (overall mean 4.333)
    Place  Entry  Votes  Average  Score  Plausible
        1  Moth       3    4.333  4.333         1*
    * Fewer than 10 votes, so this range may be too narrow.

    """
  expect_run(ballots, entries, CommandResult { stdout }, options)
}

test "a rename applies to a jam's own categories and to the overall" with scenarios {
  options = "--rename Ana=Anna --categories Fun,Audio --overall fun=2,audio"
  entries = "entry,team\nMoth,\nKelp,\n"
  ballots = """
    voter,entry,time,fun,audio
    Ana,Kelp,2027-01-03T10:00:00Z,5,5
    Anna,Kelp,2027-01-03T11:00:00Z,5,4
    bo,Kelp,2027-01-03T10:00:00Z,5,5
    Ana,Moth,2027-01-03T10:00:00Z,3,2
    bo,Moth,2027-01-03T10:00:00Z,4,2
    cy,Moth,2027-01-03T10:00:00Z,4,3

    """
  stdout = """
    6 ballots: 5 counted, 1 replaced by a later one, 0 for the voter's own team

    Fun (overall mean 4.200)
    Place  Entry  Votes  Average  Score  Plausible
        1  Moth       3    3.667  4.000         1*
        –  Kelp       2    5.000      –          –
    * Fewer than 10 votes, so this range may be too narrow.

    Audio (overall mean 3.200)
    Place  Entry  Votes  Average  Score  Plausible
        1  Moth       3    2.333  2.875         1*
        –  Kelp       2    4.500      –          –
    * Fewer than 10 votes, so this range may be too narrow.

    Overall (2 × Fun, 1 × Audio)
    Place  Entry  Votes  Average  Score  Plausible
        1  Moth       3    3.222  3.625         1*
        –  Kelp       2    4.833      –          –
    * Fewer than 10 votes, so this range may be too narrow.

    """
  expect_run(ballots, entries, CommandResult { stdout }, options)
}

test "a chain, a mistyped voter and a semicolon in a rename are refused" with scenarios {
  (list, message) = each(
    ("Ana=Anna,ANNA=bo", `"ANNA" is both an old name and a new one`),
    ("Ana=Anna,Zed=bo", `no ballot has the voter "Zed"`),
    ("Ana=Anna;bo", `"Anna;bo" has a semicolon or a line break in it`),
  )
  entries = "entry,team\nMoth,\n"
  ballots = """
    voter,entry,time,fun,art,theme
    Ana,Moth,2027-01-03T12:00:00Z,5,4,
    Anna,Moth,2027-01-03T10:00:00Z,1,1,1
    Ana Maria,Moth,2027-01-03T11:00:00Z,3,2,3
    bo,Moth,2027-01-03T11:00:00Z,4,4,5

    """
  stderr = "jam-bars: --rename: {message}\n"
  expect_run(ballots, entries, CommandResult { exit_code: 2, stderr }, "--rename '{list}'")
}

test "O’Neil is O'Neil, whose vote for Moth is for his own team" with scenarios {
  options = "--categories Fun"
  entries = "entry,team\nMoth,O'Neil\nKelp,\n"
  ballots = """
    voter,entry,time,fun
    Cy,Moth,2027-01-03T10:00:00Z,4
    Cy,Kelp,2027-01-03T10:00:00Z,4
    Di,Moth,2027-01-03T10:00:00Z,4
    Di,Kelp,2027-01-03T10:00:00Z,4
    Ed,Moth,2027-01-03T10:00:00Z,4
    Ed,Kelp,2027-01-03T10:00:00Z,4
    O'Neil,Kelp,2027-01-03T10:00:00Z,4
    O’Neil,Moth,2027-01-03T10:00:00Z,5

    """
  stdout = """
    8 ballots: 7 counted, 0 replaced by a later one, 1 for the voter's own team

    Fun (overall mean 4.000)
    Place  Entry  Votes  Average  Score  Plausible
       =1  Kelp       4    4.000  4.000         1*
       =1  Moth       3    4.000  4.000         1*
    * Fewer than 10 votes, so this range may be too narrow.

    """
  expect_run(ballots, entries, CommandResult { stdout }, options)
}

test "any apostrophe matches in voters, titles and renames, and Darcy is someone else"
    with scenarios {
  options = "--categories Fun --rename \"Lil' Bo=Bo\""
  entries = "entry,team\nDon’t Look,\n"
  ballots = """
    voter,entry,time,fun
    D'Arcy,Don't Look,2027-01-03T10:00:00Z,1
    d‘arcy,Don’t Look,2027-01-03T12:00:00Z,5
    DʼArcy,DONʼT LOOK,2027-01-03T11:00:00Z,2
    Darcy,Don't Look,2027-01-03T10:00:00Z,3
    lil’ bo,Don't Look,2027-01-03T11:00:00Z,2
    Bo,Don't Look,2027-01-03T10:00:00Z,5

    """
  stdout = """
    6 ballots: 3 counted, 3 replaced by a later one, 0 for the voter's own team

    Fun (overall mean 3.333)
    Place  Entry       Votes  Average  Score  Plausible
        1  Don’t Look      3    3.333  3.333         1*
    * Fewer than 10 votes, so this range may be too narrow.

    """
  expect_run(ballots, entries, CommandResult { stdout }, options)
}

test "a member who spills into an unnamed column is refused" with scenarios {
  options = "--categories Fun"
  entries = "entry,team,\nKelp,,\nMoth,Ann,Bo\n"
  ballots = """
    voter,entry,time,fun
    Cy,Moth,2027-01-03T10:00:00Z,4
    Cy,Kelp,2027-01-03T10:00:00Z,4
    Di,Moth,2027-01-03T10:00:00Z,4
    Di,Kelp,2027-01-03T10:00:00Z,4
    Ed,Moth,2027-01-03T10:00:00Z,4
    Ed,Kelp,2027-01-03T10:00:00Z,4
    Ann,Kelp,2027-01-03T10:00:00Z,4
    Bo,Moth,2027-01-03T10:00:00Z,5

    """
  stderr =
    "jam-bars: e: line 3: \"Bo\" is in a column with no heading, but a team belongs in one column\n"
  expect_run(ballots, entries, CommandResult { exit_code: 2, stderr }, options)
}

test "an unnamed column may come before the team, or be empty" with scenarios {
  options = "--categories Fun"
  entries = ",entry,team,url,\n0,Kelp,,kelp.html,\n1,Moth,\"Ann,Bo\",moth.html, \n"
  ballots = """
    voter,entry,time,fun
    Cy,Moth,2027-01-03T10:00:00Z,4
    Cy,Kelp,2027-01-03T10:00:00Z,4
    Di,Moth,2027-01-03T10:00:00Z,4
    Di,Kelp,2027-01-03T10:00:00Z,4
    Ed,Moth,2027-01-03T10:00:00Z,4
    Ed,Kelp,2027-01-03T10:00:00Z,4
    Ann,Kelp,2027-01-03T10:00:00Z,4
    Bo,Moth,2027-01-03T10:00:00Z,5

    """
  stdout = """
    8 ballots: 7 counted, 0 replaced by a later one, 1 for the voter's own team

    Fun (overall mean 4.000)
    Place  Entry  Votes  Average  Score  Plausible
       =1  Kelp       4    4.000  4.000         1*
       =1  Moth       3    4.000  4.000         1*
    * Fewer than 10 votes, so this range may be too narrow.

    """
  expect_run(ballots, entries, CommandResult { stdout }, options)
}

test "a Braille blank is a space, and a control character is ignored" with scenarios {
  options = "--categories Fun"
  entries = "entry,team\nMoth,Ann;Bo Li\nKelp,\n"
  ballots = """
    voter,entry,time,fun
    Cy,Moth,2027-01-03T10:00:00Z,4
    Cy,Kelp,2027-01-03T10:00:00Z,4
    Di,Moth,2027-01-03T10:00:00Z,4
    Di,Kelp,2027-01-03T10:00:00Z,4
    Ed,Moth,2027-01-03T10:00:00Z,4
    Ed,Kelp,2027-01-03T10:00:00Z,4
    Ann,Kelp,2027-01-03T10:00:00Z,4
    Bo Li,Kelp,2027-01-03T10:00:00Z,4
    Ann\u{2800},Moth,2027-01-03T10:00:00Z,5
    Bo\u{2800}Li,Moth,2027-01-03T10:00:00Z,5
    C\u{7f}y,Moth,2027-01-03T09:00:00Z,5
    Di\u{1f},Ke\u{8}lp,2027-01-03T09:00:00Z,1

    """
  stdout = """
    12 ballots: 8 counted, 2 replaced by a later one, 2 for the voter's own team

    Fun (overall mean 4.000)
    Place  Entry  Votes  Average  Score  Plausible
       =1  Kelp       5    4.000  4.000         1*
       =1  Moth       3    4.000  4.000         1*
    * Fewer than 10 votes, so this range may be too narrow.

    """
  expect_run(ballots, entries, CommandResult { stdout }, options)
}

test "a voter who's only a Braille blank and a control character is refused" with scenarios {
  options = "--categories Fun"
  entries = "entry,team\nMoth,\n"
  ballots = """
    voter,entry,time,fun
    Cy,Moth,2027-01-03T10:00:00Z,4
    \u{2800}\u{90},Moth,2027-01-03T10:00:00Z,5

    """
  stderr = "jam-bars: b: line 3: the ballot has no voter\n"
  expect_run(ballots, entries, CommandResult { exit_code: 2, stderr }, options)
}

test "repeats of --categories and --overall add to their lists" with scenarios {
  options = "--categories Art --overall fun=2 --categories Fun --overall art"
  entries = "entry,team\nMoth,\nKelp,\n"
  ballots = """
    voter,entry,time,fun,art
    Cy,Moth,2027-01-03T10:00:00Z,5,3
    Cy,Kelp,2027-01-03T10:00:00Z,2,4
    Di,Moth,2027-01-03T10:00:00Z,5,3
    Di,Kelp,2027-01-03T10:00:00Z,2,4
    Ed,Moth,2027-01-03T10:00:00Z,5,3
    Ed,Kelp,2027-01-03T10:00:00Z,2,4

    """
  stdout = """
    6 ballots: 6 counted, 0 replaced by a later one, 0 for the voter's own team

    Art (overall mean 3.500)
    Place  Entry  Votes  Average  Score  Plausible
        1  Kelp       3    4.000  3.688         1*
        2  Moth       3    3.000  3.313         2*
    * Fewer than 10 votes, so this range may be too narrow.

    Fun (overall mean 3.500)
    Place  Entry  Votes  Average  Score  Plausible
        1  Moth       3    5.000  4.063         1*
        2  Kelp       3    2.000  2.938         2*
    * Fewer than 10 votes, so this range may be too narrow.

    Overall (2 × Fun, 1 × Art)
    Place  Entry  Votes  Average  Score  Plausible
        1  Moth       3    4.333  3.813         1*
        2  Kelp       3    2.667  3.188         2*
    * Fewer than 10 votes, so this range may be too narrow.

    """
  expect_run(ballots, entries, CommandResult { stdout }, options)
}

test "a mistyped new name is reported, and its vote still counts" with scenarios {
  options = "--categories Fun --rename jon_42=Jonathon"
  entries = "entry,team\nMoth,Jonathan\nKelp,\n"
  ballots = """
    voter,entry,time,fun
    Cy,Moth,2027-01-03T10:00:00Z,4
    Di,Moth,2027-01-03T10:00:00Z,4
    Ed,Moth,2027-01-03T10:00:00Z,4
    Jonathan,Kelp,2027-01-03T10:00:00Z,4
    jon_42,Moth,2027-01-03T10:00:00Z,5

    """
  stdout = """
    5 ballots: 5 counted, 0 replaced by a later one, 0 for the voter's own team

    Fun (overall mean 4.200)
    Place  Entry  Votes  Average  Score  Plausible
        1  Moth       4    4.250  4.222         1*
        –  Kelp       1    4.000      –          –
    * Fewer than 10 votes, so this range may be too narrow.

    """
  stderr = "jam-bars: warning: --rename: no voter or member matches \"Jonathon\"\n"
  expect_run(ballots, entries, CommandResult { stdout, stderr }, options)
}

test "titles are listed without regard to case, but by the apostrophes they have" with scenarios {
  options = "--categories Fun"
  entries =
    "entry,team\nZinc,\nDon’t Blink,\nDon't Look,\nbus,\nIt’s Dark,\nIt's Late,\naxle,\nKelp,\n"
  ballots = """
    voter,entry,time,fun
    Cy,Zinc,2027-01-03T10:00:00Z,4
    Cy,Don’t Blink,2027-01-03T10:00:00Z,4
    Cy,Don't Look,2027-01-03T10:00:00Z,4
    Cy,bus,2027-01-03T10:00:00Z,4
    Di,Zinc,2027-01-03T10:00:00Z,4
    Di,Don’t Blink,2027-01-03T10:00:00Z,4
    Di,Don't Look,2027-01-03T10:00:00Z,4
    Di,bus,2027-01-03T10:00:00Z,4
    Ed,Zinc,2027-01-03T10:00:00Z,4
    Ed,Don’t Blink,2027-01-03T10:00:00Z,4
    Ed,Don't Look,2027-01-03T10:00:00Z,4
    Ed,bus,2027-01-03T10:00:00Z,4

    """
  stdout = """
    12 ballots: 12 counted, 0 replaced by a later one, 0 for the voter's own team

    Fun (overall mean 4.000)
    Place  Entry        Votes  Average  Score  Plausible
       =1  bus              3    4.000  4.000         1*
       =1  Don't Look       3    4.000  4.000         1*
       =1  Don’t Blink      3    4.000  4.000         1*
       =1  Zinc             3    4.000  4.000         1*
        –  axle             0        –      –          –
        –  It's Late        0        –      –          –
        –  It’s Dark        0        –      –          –
        –  Kelp             0        –      –          –
    * Fewer than 10 votes, so this range may be too narrow.

    """
  expect_run(ballots, entries, CommandResult { stdout }, options)
}

test "a second --pull replaces the first" with scenarios {
  options = "--categories Fun --pull 1 --pull 4"
  entries = "entry,team\nLucky,\nLoved,\nDull,\n"
  ballots = """
    voter,entry,time,fun
    v0,Lucky,2027-01-03T10:00:00Z,5
    v1,Lucky,2027-01-03T10:00:00Z,5
    v2,Lucky,2027-01-03T10:00:00Z,5
    v0,Loved,2027-01-03T10:00:00Z,4
    v1,Loved,2027-01-03T10:00:00Z,5
    v2,Loved,2027-01-03T10:00:00Z,4
    v3,Loved,2027-01-03T10:00:00Z,5
    v4,Loved,2027-01-03T10:00:00Z,4
    v5,Loved,2027-01-03T10:00:00Z,5
    v6,Loved,2027-01-03T10:00:00Z,4
    v7,Loved,2027-01-03T10:00:00Z,5
    v8,Loved,2027-01-03T10:00:00Z,4
    v9,Loved,2027-01-03T10:00:00Z,5
    v10,Loved,2027-01-03T10:00:00Z,4
    v11,Loved,2027-01-03T10:00:00Z,5
    v0,Dull,2027-01-03T10:00:00Z,1
    v1,Dull,2027-01-03T10:00:00Z,1
    v2,Dull,2027-01-03T10:00:00Z,1
    v3,Dull,2027-01-03T10:00:00Z,1
    v4,Dull,2027-01-03T10:00:00Z,1
    v5,Dull,2027-01-03T10:00:00Z,1
    v6,Dull,2027-01-03T10:00:00Z,1
    v7,Dull,2027-01-03T10:00:00Z,1
    v8,Dull,2027-01-03T10:00:00Z,1
    v9,Dull,2027-01-03T10:00:00Z,1
    v10,Dull,2027-01-03T10:00:00Z,1
    v11,Dull,2027-01-03T10:00:00Z,1

    """
  stdout = """
    27 ballots: 27 counted, 0 replaced by a later one, 0 for the voter's own team

    Fun (overall mean 3.000)
    Place  Entry  Votes  Average  Score  Plausible
        1  Loved     12    4.500  4.125        1–2
        2  Lucky      3    5.000  3.857       1–2*
        3  Dull      12    1.000  1.500          3
    * Fewer than 10 votes, so this range may be too narrow.

    """
  expect_run(ballots, entries, CommandResult { stdout }, options)
}

test "a spreadsheet's export is read by its headings, and its times exactly" with scenarios {
  options = "--categories Fun"
  entries = "entry,team\nMoth,\n"
  rows = """
    Fun,Why?,Time,Entry,Why?,Voter
    5,"Short, sweet",2027-01-03T12:00:00Z,Moth,,Cy
    1,,2027-01-03T13:30:00+02:00,Moth,,Cy
    4,,2027-01-03T10:00:00.000000002Z,Moth,,Di
    1,,2027-01-03T10:00:00.000000001Z,Moth,,Di
    2,,2027-01-03 10:00:00,Moth,,Ed
    1,,2027-01-03T10:30:00+01:00,Moth,,Ed

    """
  ballots = "\u{feff}" + rows.replace("\n", "\r\n")
  stdout = """
    6 ballots: 3 counted, 3 replaced by a later one, 0 for the voter's own team

    Fun (overall mean 3.667)
    Place  Entry  Votes  Average  Score  Plausible
        1  Moth       3    3.667  3.667         1*
    * Fewer than 10 votes, so this range may be too narrow.

    """
  expect_run(ballots, entries, CommandResult { stdout }, options)
}

test "a new name is reported after the members, even if a team lists its old one" with scenarios {
  options = "--categories Fun --rename Ana=Anna"
  entries = "entry,team\nMoth,Ana & Jon\n"
  ballots = """
    voter,entry,time,fun
    Ana,Moth,2027-01-03T10:00:00Z,5
    Cy,Moth,2027-01-03T10:00:00Z,4
    Di,Moth,2027-01-03T10:00:00Z,3
    Ed,Moth,2027-01-03T10:00:00Z,3

    """
  stdout = """
    4 ballots: 3 counted, 0 replaced by a later one, 1 for the voter's own team

    Fun (overall mean 3.333)
    Place  Entry  Votes  Average  Score  Plausible
        1  Moth       3    3.333  3.333         1*
    * Fewer than 10 votes, so this range may be too narrow.

    """
  stderr = """
    jam-bars: warning: no voter matches "Jon" of "Moth"
    jam-bars: warning: --rename: no voter or member matches "Anna"

    """
  expect_run(ballots, entries, CommandResult { stdout, stderr }, options)
}

test "a new name with a joiner matches a run of members" with scenarios {
  options = "--categories Fun --rename 'rd_7=R&D'"
  entries = "entry,team\nMoth,Sandy and R&D\nKelp,\n"
  ballots = """
    voter,entry,time,fun
    rd_7,Moth,2027-01-03T10:00:00Z,5
    rd_7,Kelp,2027-01-03T10:00:00Z,2
    Sandy,Kelp,2027-01-03T10:00:00Z,2
    Cy,Kelp,2027-01-03T10:00:00Z,2
    Cy,Moth,2027-01-03T10:00:00Z,4

    """
  stdout = """
    5 ballots: 4 counted, 0 replaced by a later one, 1 for the voter's own team

    Fun (overall mean 2.500)
    Place  Entry  Votes  Average  Score  Plausible
        1  Kelp       3    2.000  2.313         1*
        –  Moth       1    4.000      –          –
    * Fewer than 10 votes, so this range may be too narrow.

    """
  expect_run(ballots, entries, CommandResult { stdout }, options)
}

test "a bad rating names its category in lower case, with its own apostrophe" with scenarios {
  entries = "entry,team\nMoth,\n"
  ballots = "voter,entry,time,Judge's Pick\nCy,Moth,2027-01-03T10:00:00Z,0\n"
  stderr = "jam-bars: b: line 2: expected 1 to 5 or an empty cell for judge’s pick, but got \"0\"\n"
  scenarios.run(main.main, autostart: false, files: [("b", ballots), ("e", entries)], () => {
    expect run_command("b e --categories 'Judge’s Pick'") == CommandResult { exit_code: 2, stderr }
    expect read_file("charts/judge’s-pick.svg") is none
  })
}

test "ballots in a file called fun.svg are left as they were" with scenarios {
  entries = "entry,team\nMoth,\n"
  ballots = "voter,entry,time,fun\nCy,Moth,2027-01-03T10:00:00Z,4\n"
  stderr = "jam-bars: fun.svg would overwrite an input\n"
  scenarios.run(main.main, autostart: false, files: [("fun.svg", ballots), ("e", entries)], () => {
    expect run_command("fun.svg e --categories Fun -o .") == CommandResult { exit_code: 2, stderr }
    expect read_file("fun.svg") == ballots
  })
}
