// Compares runs on one random jam with each other. These tests don't use the model.
import random
import server/scenarios { read_file, run_command, write_file }
import ./random_jams {
  Row, alone, as_csv, questions, random_overall, random_rows, titles, with_run,
}
import ./runs { charts_in }
import ./samples { apostrophes }

fn table_in(printed: Str, title: Str) -> Text {
  found = printed.split_text("\n\n").first_where(table => table.starts_with("{title} ("))
  (found else panic("the table is missing")).trim_end()
}

test "a category is the same in any company, and as an overall of one" (seed: Int) with scenarios {
  var rng = random.new(seed)
  rows = random_rows(seed, rng.below(60))
  asked = random_overall(seed).map(item => questions[item.question])
  only = asked[rng.below(asked.size)]
  options = "--categories {asked.join(",")} --overall {only}={1 + rng.below(100)} -o other"
  with_run(rows, 2, seed, [], usual => {
    printed =
      run_command("b e --pull 2 --resamples 20 --min-votes 2 --seed={seed} {options}").stdout
    for title in asked {
      file = "{title.lower_ascii()}.svg"
      expect table_in(printed, title) == table_in(usual, title)
      expect read_file("other/{file}") == read_file("charts/{file}")
    }

    expect table_in(printed, "Overall").lines()[1..] == table_in(usual, only).lines()[1..]
  })
}

// Each voter has three names. The plain one is the one in a jam with no typos.
fn name_of(voter: Int, spelling: Int) -> Text {
  match spelling {
    0 => "v{voter}"
    1 => "Typo {voter}"
    else => "x{voter} & y{voter}"
  }
}

// A jam in which ballots and teams use any of those names, and the pairs that correct them.
data Misspelled { ballots: Text, entries: Text, pairs: List<Text> }

fn misspell(rows: [Row], edit rng: random.Rng) -> Misspelled {
  lines = as_csv(rows).lines().map(line => "{line}")
  var ballots = "{lines[0]}\n", pairs = List<Text>()
  var names: List<List<Text>> = List.filled_by(7, voter => [name_of(voter, 0)])
  for at, row in rows {
    name = name_of(row.voter, rng.below(3))
    ballots.add("{lines[at + 1].replace("v{row.voter},", "{name},")}\n")
    if names[row.voter].has(name) { continue }
    names[row.voter].push(name)
    pairs.push("{name.upper_ascii()} = V{row.voter}")
  }

  var entries = "entry,team\n"
  for entry in [2, 0, 3, 1] {
    entries.add("{titles[entry]},{names[entry][rng.below(names[entry].size)]}\n")
  }

  Misspelled { ballots, entries, pairs }
}

// Misspells a random jam, passes its two files and its pairs through `retype`, and corrects it with
// those pairs in two orders. Each run has to give the results of the jam with no typos.
fn check_corrected(seed: Int, retype: fn(Str, edit random.Rng) -> Text) {
  var rng = random.new(seed)
  rows = random_rows(seed, 10 + rng.below(50))
  var jam = misspell(rows, edit rng)
  options = "--pull 2 --resamples 20 --min-votes 2 --seed={seed} --overall fun,theme -o other"
  saved = questions + ["Overall"]
  with_run(rows, 2, seed, alone(0) + alone(2), usual => {
    write_file("b", retype(jam.ballots, edit rng))
    write_file("e", retype(jam.entries, edit rng))
    for _ in 0..2 {
      rng.shuffle(edit jam.pairs)
      pairs = retype(jam.pairs.join(","), edit rng)
      rename = if pairs.is_empty() { "" } else { "--rename \"{pairs}\"" }
      expect run_command("b e {options} {rename}").stdout == usual
      expect charts_in("other", saved) == charts_in("charts", saved)
    }
  })
}

test "renames, in any order, give the results of a jam with no typos" (seed: Int) with scenarios {
  check_corrected(seed, (text, edit _rng) => text)
}

// Puts any of the apostrophes before each digit of a name, so v1 may become v’1.
fn with_apostrophes(text: Str, edit rng: random.Rng) -> Text {
  var written = "", previous = ' '
  for c in text.chars {
    if c.is_digit() and previous is 'v' | 'V' | 'x' | 'X' | 'y' | 'Y' {
      written.add(apostrophes[rng.below(apostrophes.size)])
    }

    written.push_char(c)
    previous = c
  }

  written
}

test "whichever apostrophes the names have, the results are the same" (seed: Int) with scenarios {
  check_corrected(seed, with_apostrophes)
}
