// Compares everything that the command prints with a slow model, written from SPEC.md and NOTES.md.
// The model calls none of the program's code.
import random
import server/scenarios { run_command }
import ./main

const titles: List<Text> = ["A", "B", "C", "D"]
const questions: List<Text> = ["Fun", "Art", "Theme"]

// Voter n is on the team of entry n. The ranges are small, so that repeats and ties are common.
data Row { voter: Int, entry: Int, minute: Int, answers: List<Int?> }

fn random_rows(seed: Int, count: Size) -> List<Row> {
  var rng = random.new(seed)
  List.filled_by(count, _ => Row {
    voter: rng.below(7),
    entry: rng.below(4),
    minute: rng.below(3),
    answers: List.filled_by(3, _ => if rng.below(4) == 0 { none } else { 1 + rng.below(5) }),
  })
}

fn as_csv(rows: [Row]) -> Text {
  var text = "voter,entry,time,fun,art,theme\n"
  for row in rows {
    cells = row.answers.map(answer => if answer is some(n) { "{n}" } else { "" }).join(",")
    text.add("v{row.voter},{titles[row.entry]},2027-01-03T10:0{row.minute}:00Z,{cells}\n")
  }

  text
}

fn counted_rows(rows: [Row]) -> List<Row> {
  by_time = rows.sorted_by(row => row.minute)
  var counted = List<Row>()
  for voter in 0..7 {
    for entry in 0..4 {
      latest = by_time.last_where(row => row.voter == voter and row.entry == entry) else continue
      if voter != entry { counted.push(latest) }
    }
  }

  counted
}

fn given(rows: [Row], question: Int, entry: Int) -> List<Int> {
  rows.filter(row => row.entry == entry).filter_map(row => row.answers[question])
}

// The average of an entry's ratings and two more at the mean, as a numerator and a denominator.
fn model_score(rows: [Row], question: Int, entry: Int) -> (Int, Int) {
  all = rows.filter_map(row => row.answers[question])
  padded = given(rows, question, entry).map(rating => rating * all.size) + [all.sum(), all.sum()]
  (padded.sum(), padded.size * all.size)
}

fn model_place(rows: [Row], question: Int, entry: Int, ranked: [Int]) -> Int {
  mine = model_score(rows, question, entry)
  1 + ranked
    .map(rival => model_score(rows, question, rival))
    .count(theirs => theirs.0 * mine.1 > mine.0 * theirs.1)
}

// With 20 resamples, the middle 90% leaves out one at each end.
fn model_range(rows: [Row], question: Int, entry: Int, ranked: [Int], seed: Int) -> Text {
  voters =
    Set.of(rows.filter(row => row.answers[question] is not none).map(row => row.voter)).keys()
  places = List
    .filled_by(20, index => {
      var rng = random.stream(seed, index), drawn = List<Row>()
      for _ in voters {
        voter = voters[rng.below(voters.size)]
        drawn.append(rows.filter(row => row.voter == voter))
      }

      model_place(drawn, question, entry, ranked)
    })
    .sorted()
  actual = model_place(rows, question, entry, ranked)
  best = min(places[1], actual)
  worst = max(places[18], actual)
  if best == worst { "{best}" } else { "{best}–{worst}" }
}

fn decimal(numerator: Int, denominator: Int) -> Text {
  if denominator == 0 { return "–" }
  thousandths = (2000 * numerator + denominator) / (2 * denominator)
  "{thousandths / 1000}.{(thousandths % 1000).zero_pad(3)}"
}

fn model_table(rows: [Row], question: Int, min_votes: Int, seed: Int) -> Text {
  all = rows.filter_map(row => row.answers[question])
  mean = if all.is_empty() { "no votes" } else { "overall mean {decimal(all.sum(), all.size)}" }
  var text = "{questions[question]} ({mean})\nPlace Entry Votes Average Score Plausible\n"

  ranked = [0, 1, 2, 3].filter(entry => given(rows, question, entry).size >= min_votes)
  for place in 1..=4 {
    holders = ranked.filter(entry => model_place(rows, question, entry, ranked) == place)
    for entry in holders {
      mark = if holders.size > 1 { "=" } else { "" }
      (numerator, denominator) = model_score(rows, question, entry)
      text.add("{mark}{place} {votes_and_average(rows, question, entry)} ")
      text.add(
        "{decimal(numerator, denominator)} {model_range(rows, question, entry, ranked, seed)}\n"
      )
    }
  }

  for entry in 0..4 {
    if not ranked.has(entry) {
      text.add("– {votes_and_average(rows, question, entry)} – –\n")
    }
  }

  text
}

fn votes_and_average(rows: [Row], question: Int, entry: Int) -> Text {
  ratings = given(rows, question, entry)
  "{titles[entry]} {ratings.size} {decimal(ratings.sum(), ratings.size)}"
}

test "the standings match a plain model" (seed: Int, size: u8, minimum: u8) with scenarios {
  rows = random_rows(seed, Int(size) % 60)
  min_votes = 1 + Int(minimum) % 4
  counted = counted_rows(rows)
  own = rows.count(row => row.voter == row.entry)

  var expected = "{rows.size.with_noun("ballot")}: {counted.size} counted, "
  expected.add("{rows.size - counted.size - own} replaced by a later one, ")
  expected.add("{own} for the voter's own team\n")
  for question in 0..3 {
    expected.add("\n{model_table(counted, question, min_votes, seed)}")
  }

  entries = "entry,team\nA,v0\nB,v1\nC,v2\nD,v3\n"
  scenarios.run(main.main, autostart: false, files: [("b", as_csv(rows)), ("e", entries)], () => {
    ran = run_command("b e --pull 2 --resamples 20 --min-votes {min_votes} --seed={seed}")
    expect ran.exit_code == 0
    expect ran.stdout.lines().map(line => line.words().list().join(" ")).join("\n") + "\n"
      == expected
  })
}
