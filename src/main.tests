// Whole runs: the standings, and the options that take a number. Each other subject has a file
// called main_SUBJECT.tests, and their shared helpers are in runs.tests.
import server/scenarios { CommandResult, read_file, run_command, start_command }
import ./runs { with_tool }

test "a small jam's standings" with scenarios {
  expected = """
    9 ballots: 7 counted, 1 replaced by a later one, 1 for the voter's own team

    Fun (overall mean 3.000)
    Place  Entry  Votes  Average  Score  Plausible
        1  Moth       3    4.667  3.625         1*
        2  Kelp       3    2.000  2.625         2*
        –  Axle       0        –      –          –
        –  Zinc       1    1.000      –          –
    * Fewer than 10 votes, so this range may be too narrow.

    Art (overall mean 3.000)
    Place  Entry  Votes  Average  Score  Plausible
       =1  Kelp       3    3.000  3.000       1–2*
       =1  Moth       3    3.000  3.000       1–2*
        –  Axle       0        –      –          –
        –  Zinc       0        –      –          –
    * Fewer than 10 votes, so this range may be too narrow.

    Theme (no votes)
    Place  Entry  Votes  Average  Score  Plausible
        –  Axle       0        –      –          –
        –  Kelp       0        –      –          –
        –  Moth       0        –      –          –
        –  Zinc       0        –      –          –

    """
  with_tool(() => {
    expect run_command("b e") == CommandResult { stdout: expected }
  })
}

test "the minimum and the pull can be chosen" with scenarios {
  with_tool(() => {
    printed = run_command("b e --min-votes 1 --pull 1").stdout
    expect printed.contains("    3  Zinc       1    1.000  2.000")
  })
}

test "the defaults are the documented ones" with scenarios {
  with_tool(() => {
    expect run_command("b e").exit_code == 0
    svg = read_file("charts/fun.svg") else panic("the chart is missing")
    expect svg.contains("fewer than 3 votes") and svg.contains("adding 5 votes")
    expect svg.contains("1,000 resamples of the voters (seed 1)")
  })
}

test "an option that's out of range is refused" with scenarios {
  option = each("--min-votes 0", "--pull 0", "--pull 1000001", "--resamples 0", "--seed x")
  with_tool(() => {
    refused = run_command("b e {option}")
    expect refused.exit_code == 2 and refused.stdout == ""
  })
}

test "a reader that goes away ends the tool with 141" with scenarios {
  with_tool(() => {
    process = start_command("b e")
    process.close_output()
    expect process.wait_for_exit(1m) == 141
  })
}
