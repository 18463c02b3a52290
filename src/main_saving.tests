// Whole runs that save their charts, or fail to.
import server/scenarios { check_concurrent, read_file, run_command, write_file }
import ./runs { ballots_csv, charts_in, entries_csv, refusal, with_tool }
import ./samples { art, fun, theme }

test "each category's chart is saved, in charts/ unless another folder is named" with scenarios {
  (option, folder) = each(("", "charts"), (" -o new/place", "new/place"))
  with_tool(() => {
    expect run_command("b e{option}").exit_code == 0
    for category in [fun, art, theme] {
      svg = read_file("{folder}/{category.key}.svg") else panic("the chart is missing")
      expect svg.contains("<title>{category.title} ratings</title>")
    }
  })
}

test "bad input leaves the earlier charts alone" with scenarios {
  with_tool(() => {
    expect run_command("b e").exit_code == 0
    before = read_file("charts/fun.svg")
    write_file("b", "{ballots_csv}\nfay,Moth,2027-01-03T10:00:00Z,1,1,9")
    expect run_command("b e").exit_code == 2
    expect read_file("charts/fun.svg") == before
  })
}

test "a chart never overwrites an input" with scenarios {
  (inputs, contents) = each(("theme.svg e", ballots_csv), ("b theme.svg", entries_csv))
  with_tool(() => {
    write_file("theme.svg", contents)
    expect run_command("{inputs} -o .") == refusal("theme.svg would overwrite an input")
    expect read_file("theme.svg") == contents and read_file("fun.svg") is none
  })
}

test "overall.svg is only touched by a run that makes it, and never if it's an input"
    with scenarios {
  (inputs, contents) = each(("overall.svg e", ballots_csv), ("b overall.svg", entries_csv))
  with_tool(() => {
    write_file("overall.svg", contents)
    expect run_command("{inputs} -o . --overall fun")
      == refusal("overall.svg would overwrite an input")
    expect read_file("fun.svg") is none
    expect run_command("{inputs} -o .").exit_code == 0 and read_file("overall.svg") == contents
  })
}

test "a chart that can't be saved is reported" with scenarios {
  with_tool(() => {
    write_file("taken", "")
    refused = run_command("b e -o taken")
    expect refused.exit_code == 3 and refused.stdout == "" and refused.stderr.contains("taken")
  })
}

test "whatever fails, each chart is whole, and all are new if the run succeeded" with scenarios {
  with_tool(() => {
    expect run_command("b e --resamples 2").exit_code == 0
    expect run_command("b e --resamples 3 -o wanted").exit_code == 0
    earlier = charts_in("charts")
    wanted = charts_in("wanted")

    has_succeeded = simulate(() => run_command("b e --resamples 3").exit_code == 0)
    for at, svg in charts_in("charts") {
      expect svg == wanted[at] or (svg == earlier[at] and not has_succeeded)
    }
  })
}

test "two runs at once act as if one ran after the other" with scenarios {
  with_tool(() => check_concurrent("b e --resamples 2", "b e --resamples 3"))
}
