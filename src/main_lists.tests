// Whole runs with the options that take lists: --categories, --overall and --rename.
import random
import server/scenarios { CommandResult, read_file, run_command, write_file }
import ./runs { ballots_csv, charts_in, entries_csv, refusal, with_tool }
import ./samples { apostrophes }

// Returns one or more of the items in any order. Now and then, one more makes the list a bad one.
fn draw_list(items: [Text], edit rng: random.Rng) -> List<Text> {
  var list = copy items
  rng.shuffle(edit list)
  list.truncate(1 + rng.below(list.size))
  if rng.below(8) == 0 {
    list.insert(rng.below(list.size + 1), ["", list[0]][rng.below(2)])
  }

  list
}

test "a jam's own categories get tables and charts, and no other chart changes" with scenarios {
  with_tool(() => {
    usual = run_command("b e").stdout.split_text("\n\n").map(table => "{table}")
    before = charts_in("charts")
    write_file("b", ballots_csv.replace("fun,art,theme", "AUDIO,level design,fun"))
    tables = [usual[0], usual[2].replace("Art", "Level  Design"), usual[1].replace("Fun", "Audio")]
    expect run_command("b e --categories ' Level  Design, Audio'")
      == CommandResult { stdout: tables.join("\n\n") + "\n" }
    expect read_file("charts/level-design.svg") == before[1].replace(">Art", ">Level  Design")
    expect read_file("charts/audio.svg") == before[0].replace(">Fun", ">Audio")
    expect charts_in("charts") == before
  })
}

test "each category needs its column, and mustn't overwrite an input" with scenarios {
  with_tool(() => {
    expect run_command("b e --categories 'Fun,Level Design'")
      == refusal("b: line 1: there's no column called \"level design\"")
    write_file("level-design.svg", ballots_csv.replace("theme", "level design"))
    expect run_command("level-design.svg e -o . --categories 'Fun,Level Design'")
      == refusal("level-design.svg would overwrite an input")
    expect read_file("fun.svg") is none
  })
}

test "a category matches with any apostrophe, and is shown with its own" with scenarios {
  title = "Judge{each(apostrophes)}s Pick"
  other = "Judge{each(apostrophes)}s Pick"
  lower = title.lower_ascii()
  options = "--categories \"{title}\" --overall \"{other}\""
  with_tool(() => {
    expect run_command("b e {options}")
      == refusal("b: line 1: there's no column called \"{lower}\"")

    write_file("b", ballots_csv.replace("fun", other))
    printed = run_command("b e {options}").stdout.lines()
    expect printed.has("{title} (overall mean 3.000)") and printed.has("Overall (1 × {title})")
    expect read_file("charts/{lower.replace(" ", "-")}.svg") is not none

    write_file("b", "voter,entry,time,{other}\nbo,Moth,2027-01-03T10:00:00Z,0\n")
    expect run_command("b e {options}")
      == refusal("b: line 2: expected 1 to 5 or an empty cell for {lower}, but got \"0\"")

    write_file("b", "voter,entry,time,{title},{other}\n")
    expect run_command("b e {options}")
      == refusal("b: line 1: there's more than one column called \"{lower}\"")
  })
}

test "a bad list of categories says what's wrong, and saves no chart" with scenarios {
  long = "x".repeat(41)
  (rest, message) = each(
    ("a,b,c,d,e,f,g,h,i,j", "there are more than 10 categories"),
    ("", "a name is blank"),
    ("{long}", "\"{long}\" has more than 40 characters"),
    ("../art", `"../art" has =, a slash, a backslash or a control character in it`),
    ("Time", `the column "Time" can't be a category`),
    ("FUN", `"FUN" is listed twice`),
    ("A B,a-b", `"A B" and "a-b" would both be saved as a-b.svg`),
  )
  with_tool(() => {
    expect run_command("b e --categories 'Fun,{rest}'") == refusal("--categories: {message}")
    expect read_file("charts/fun.svg") is none
  })
}

test "a bad overall says what's wrong, and saves no chart" with scenarios {
  (options, message) = each(
    ("''", "a name is blank"),
    ("fun,audio", `"audio" isn't one of the --categories`),
    ("fun,Fun=2", `"Fun" is listed twice`),
    ("fun=0", `expected a whole weight from 1 to 100, but got "0"`),
    (
      "fun --categories Fun,OVERALL",
      `overall.svg is already the chart of "OVERALL" in --categories`,
    ),
  )
  with_tool(() => {
    expect run_command("b e --overall {options}") == refusal("--overall: {message}")
    expect read_file("charts/fun.svg") is none and read_file("charts/overall.svg") is none
  })
}

test "a renamed member can't vote for their team, whichever name it has" with scenarios {
  member = each("Jonathan", "jon_42", "Jon & Al")
  voter = each("Jonathan", "jon_42", "Jon & Al")
  ballots = """
    voter,entry,time,fun,art,theme
    jon_42,Kelp,2027-01-03T10:00:00Z,1,1,1
    Jon & Al,Kelp,2027-01-03T11:00:00Z,2,2,2
    {voter},Moth,2027-01-03T10:00:00Z,5,5,5
    """
  with_tool(() => {
    write_file("e", "entry,team\nMoth,{member}\nKelp,\n")
    write_file("b", ballots)
    ran = run_command("b e --rename 'jon_42=Jonathan,Jon & Al=Jonathan'")
    expect ran.stdout.lines()[0]
      == "3 ballots: 1 counted, 1 replaced by a later one, 1 for the voter's own team"

    // The team is never warned of, but the new name is if neither file has it.
    warning = "jam-bars: warning: --rename: no voter or member matches \"Jonathan\"\n"
    expect ran.stderr == if member == "Jonathan" or voter == "Jonathan" { "" } else { warning }
    expect read_file("b") == ballots
  })
}

test "a bad rename says what's wrong, warns of nobody and changes no chart" with scenarios {
  (list, message) = each(
    ("", "an item is empty"),
    ("eve=Eva,bo", `expected OLD=NEW, but got "bo"`),
    ("eve=", "a name is blank"),
    ("eve=a;b", `"a;b" has a semicolon or a line break in it`),
    ("eve=Eva,EVE=Eva", `"EVE" is renamed twice`),
    ("eve=EVE", `"eve" is both an old name and a new one`),
    ("eve=Eva,Jon=bo", `no ballot has the voter "Jon"`),
  )
  with_tool(() => {
    expect run_command("b e --resamples 2").exit_code == 0
    before = charts_in("charts")
    write_file("e", "{entries_csv}Reed,Jon\n")
    expect run_command("b e --rename '{list}'") == refusal("--rename: {message}")
    expect charts_in("charts") == before
  })
}

test "names that differ only in their apostrophes are one name given twice" with scenarios {
  other = "O{each(apostrophes)}Neil"
  with_tool(() => {
    expect run_command("b e --rename \"O'Neil={other}\"")
      == refusal("--rename: \"O'Neil\" is both an old name and a new one")
    expect run_command("b e --categories \"O'Neil,{other}\"")
      == refusal("--categories: \"{other}\" is listed twice")
    write_file("e", "entry,team\nO'Neil,\n{other},\n")
    expect run_command("b e") == refusal("e: line 3: the entry \"{other}\" is listed twice")
  })
}

test "a name may begin with a dash, and the pairs may be in several lists" with scenarios {
  options = each("-bo-=bo,3v3=eve", "3v3=eve,-bo-=bo", "3v3=eve --rename -bo-=bo")
  with_tool(() => {
    usual = run_command("b e")
    write_file("b", ballots_csv.replace("\nbo,", "\n-bo-,").replace("eve,Zinc", "3v3,Zinc"))
    expect run_command("b e --rename {options}") == usual
  })
}

test "a list means the same however it's split across repeats" (seed: Int) with scenarios {
  var rng = random.new(seed)
  asked = draw_list(["Fun", "Art", "Theme"], edit rng)
  lists = [
    ("--categories", asked),
    ("--overall", draw_list(asked.map(title => "{title}={1 + rng.below(3)}"), edit rng)),
    ("--rename", draw_list(["eve=dee", "cy=bo", "ann=Ann B"], edit rng)),
  ]

  // Each option's pieces stay in order, but they're mixed with the others'.
  var whole = "", pieces = List<(Int, Text)>()
  for (option, items) in lists {
    whole.add(" {option} '{items.join(",")}'")
    var from = 0, turn = 0
    while from < items.size {
      to = from + 1 + rng.below(items.size - from)
      turn += rng.below(3)
      pieces.push((turn, "{option} '{items[from..to].join(",")}'"))
      from = to
    }
  }

  split = pieces.sorted_by(piece => piece.0).map(piece => piece.1).join(" ")
  with_tool(() => {
    ran = run_command("b e --resamples 20 -o whole {whole}")
    expect run_command("b e --resamples 20 -o split {split}") == ran

    saved: List<Text> = if ran.exit_code == 0 { asked + ["Overall"] } else { [] }
    expect charts_in("split", saved) == charts_in("whole", saved)
  })
}

test "the limit of 10 categories is on all of their lists together" with scenarios {
  with_tool(() => {
    expect run_command("b e --categories a,b,c,d,e,f --categories g,h,i,j,k")
      == refusal("--categories: there are more than 10 categories")
  })
}
