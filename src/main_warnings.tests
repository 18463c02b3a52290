// Whole runs that warn of names that may be mistyped.
import random
import server/scenarios { CommandResult, run_command, write_file }
import ./runs { ballots_csv, charts_in, entries_csv, refusal, with_tool }

// Each is another person, and none is a part of another.
const known_names: List<Text> = ["Jon", "Jo Ray", "O'Neil", "R&D", "Salt and Pepper", "蛾"]

test "members who match no voter are reported by entry, and change no result" with scenarios {
  with_tool(() => {
    quiet = run_command("b e -o quiet")
    write_file("e", "entry,team\nMoth, Jon ;ann & Al;JON\nKelp,bo;cy\nZinc,jon\nAxle,dee and Eva\n")
    stderr = """
      jam-bars: warning: no voter matches "Jon", "Al" of "Moth"
      jam-bars: warning: no voter matches "jon" of "Zinc"
      jam-bars: warning: no voter matches "Eva" of "Axle"

      """
    expect run_command("b e") == CommandResult { stdout: quiet.stdout, stderr }
    expect charts_in("charts") == charts_in("quiet")
  })
}

test "a rename ends the warning about just its own member" with scenarios {
  with_tool(() => {
    write_file("e", "{entries_csv}Reed,Eva & Jon\n")
    expect run_command("b e --rename eve=EVA").stderr
      == "jam-bars: warning: no voter matches \"Jon\" of \"Reed\"\n"
  })
}

test "just the new names that are in neither file are reported" (seed: Int) with scenarios {
  var rng = random.new(seed)
  var ballots = "voter,entry,time,fun\n", teams: List<Text> = ["old 0", "Al"]
  var strangers = List<Text>()
  for name in known_names {
    has_voted = rng.below(3) == 0
    is_member = rng.below(3) == 0
    if has_voted {
      ballots.add("{name},{["Moth", "Kelp"][rng.below(2)]},2027-01-03T10:00:00Z,\n")
    }

    if is_member {
      teams[rng.below(2)].add([";", " & ", " and "][rng.below(3)] + name)
    }

    if not has_voted and not is_member { strangers.push(name) }
  }

  var pairs = List<Text>(), expected = List<Text>()
  for at in 0..1 + rng.below(8) {
    name = known_names[rng.below(known_names.size)]
    written = if rng.below(2) == 0 { name } else { name.upper_ascii().replace("'", "’") }
    ballots.add("old {at},Moth,2027-01-03T10:00:00Z,5\n")
    pairs.push("old {at}={["", " ", "\u{2800}"][rng.below(3)]}{written} ")
    if strangers.find(name) is some(found) {
      _ = strangers.remove(found)
      expected.push("jam-bars: warning: --rename: no voter or member matches \"{written}\"")
    }
  }

  with_tool(() => {
    write_file("b", ballots)
    write_file("e", "entry,team\nMoth,{teams[0]}\nKelp,{teams[1]}\n")
    ran = run_command("b e --categories Fun --resamples 2 --rename \"{pairs.join(",")}\"")

    // Al never votes, so there's always a warning about a member for these to follow.
    about_members = ran.stderr.lines().filter(line => line.contains("no voter matches"))
    expect ran.exit_code == 0 and not about_members.is_empty()
    expect ran.stderr == (about_members.map(line => "{line}") + expected).join("\n") + "\n"
  })
}

test "a new name's warning changes no result, and a refused run prints none" with scenarios {
  with_tool(() => {
    quiet = run_command("b e -o quiet")
    stderr = `jam-bars: warning: --rename: no voter or member matches "Ev\x1ba"` + "\n"
    expect run_command("b e --rename eve=Ev\u{1b}a") == CommandResult { ..quiet, stderr }
    expect charts_in("charts") == charts_in("quiet")

    write_file("art.svg", entries_csv)
    expect run_command("b art.svg -o . --rename eve=Eva")
      == refusal("art.svg would overwrite an input")
  })
}

test "a warning is one whole line, whatever is in it" with scenarios {
  long = "x".repeat(5000)
  with_tool(() => {
    write_file("e", "{entries_csv}\"Night\nBus\",\u{1b}[31m;{long}\n")
    expect run_command("b e").stderr
      == `jam-bars: warning: no voter matches "\x1b[31m", "` + long + `" of "Night\x0aBus"` + "\n"
  })
}

test "a run that's refused for bad input prints no warning" with scenarios {
  with_tool(() => {
    write_file("art.svg", "{entries_csv}Reed,Jon\n")
    expect run_command("b art.svg -o .") == refusal("art.svg would overwrite an input")
    write_file("b", "{ballots_csv}\n,Moth,,,,")
    expect run_command("b art.svg") == refusal("b: line 11: the ballot has no voter")
  })
}
