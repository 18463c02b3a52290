// Compares what the command prints and draws with a slow model, written from SPEC.md and NOTES.md.
// The model calls none of the program's code.
import random
import server/scenarios { read_file, run_command }
import ./chart_reader { Chart, ChartRow, read_chart }
import ./main

// These are in order if case is ignored. The entries' file lists them in another.
const titles: List<Text> = ["A", "b", "C", "d"]
const questions: List<Text> = ["Fun", "Art", "Theme"]

// Voter n is on the team of entry n. The ranges are small, so that repeats and ties are common.
data Row { voter: Int, entry: Int, minute: Int, answers: List<Int?> }

fn random_answers(skip_one_in: Int, edit rng: random.Rng) -> List<Int?> {
  List.filled_by(3, _ => if rng.below(skip_one_in) == 0 { none } else { 1 + rng.below(5) })
}

fn random_rows(seed: Int, count: Size) -> List<Row> {
  var rng = random.new(seed)
  List.filled_by(count, _ => Row {
    voter: rng.below(7),
    entry: rng.below(4),
    minute: rng.below(3),
    answers: random_answers(4, edit rng),
  })
}

fn as_csv(rows: [Row]) -> Text {
  var text = "voter,entry,time,fun,art,theme\n"
  for row in rows {
    cells = row.answers.map(answer => if answer is some(n) { "{n}" } else { "" }).join(",")
    text.add("v{row.voter},{titles[row.entry]},2027-01-03T10:0{row.minute}:00Z,{cells}\n")
  }

  text
}

// Lists the voters by name, which is the order that a seed draws them from.
fn counted_rows(rows: [Row]) -> List<Row> {
  by_time = rows.sorted_by(row => row.minute)
  var counted = List<Row>()
  for voter in Set.of(rows.map(row => row.voter)).keys().sorted_by(voter => "v{voter}") {
    for entry in 0..4 {
      latest = by_time.last_where(row => row.voter == voter and row.entry == entry) else continue
      if voter != entry { counted.push(latest) }
    }
  }

  counted
}

fn given(rows: [Row], question: Int, entry: Int) -> List<Int> {
  rows.filter(row => row.entry == entry).filter_map(row => row.answers[question])
}

// The average of an entry's ratings and two more at the mean, as a numerator and a denominator.
fn model_score(rows: [Row], question: Int, entry: Int) -> (Int, Int) {
  all = rows.filter_map(row => row.answers[question])
  padded = given(rows, question, entry).map(rating => rating * all.size) + [all.sum(), all.sum()]
  (padded.sum(), padded.size * all.size)
}

fn model_place(rows: [Row], question: Int, entry: Int, ranked: [Int]) -> Int {
  mine = model_score(rows, question, entry)
  1 + ranked
    .map(rival => model_score(rows, question, rival))
    .count(theirs => theirs.0 * mine.1 > mine.0 * theirs.1)
}

// With 20 resamples, the middle 90% leaves out one at each end.
fn model_range(rows: [Row], question: Int, entry: Int, ranked: [Int], seed: Int) -> (Int, Int) {
  voters =
    Set.of(rows.filter(row => row.answers[question] is not none).map(row => row.voter)).keys()
  places = List
    .filled_by(20, index => {
      var rng = random.stream(seed, index), drawn = List<Row>()
      for _ in voters {
        voter = voters[rng.below(voters.size)]
        drawn.append(rows.filter(row => row.voter == voter))
      }

      model_place(drawn, question, entry, ranked)
    })
    .sorted()
  actual = model_place(rows, question, entry, ranked)
  (min(places[1], actual), max(places[18], actual))
}

fn decimal(numerator: Int, denominator: Int) -> Text {
  if denominator == 0 { return "–" }
  thousandths = (2000 * numerator + denominator) / (2 * denominator)
  "{thousandths / 1000}.{(thousandths % 1000).zero_pad(3)}"
}

data Standing { title: Text, ratings: List<Int>, rank: ModelRank? }
data ModelRank { place: Int, is_shared: Bool, score: Text, best: Int, worst: Int }

fn model_standings(rows: [Row], question: Int, min_votes: Int, seed: Int) -> List<Standing> {
  var standings = List<Standing>()
  ranked = [0, 1, 2, 3].filter(entry => given(rows, question, entry).size >= min_votes)
  for place in 1..=4 {
    holders = ranked.filter(entry => model_place(rows, question, entry, ranked) == place)
    for entry in holders {
      (numerator, denominator) = model_score(rows, question, entry)
      score = decimal(numerator, denominator)
      (best, worst) = model_range(rows, question, entry, ranked, seed)
      rank = ModelRank { place, is_shared: holders.size > 1, score, best, worst }
      standings.push(Standing { title: titles[entry], ratings: given(rows, question, entry), rank })
    }
  }

  for entry, title in titles {
    if not ranked.has(entry) {
      standings.push(Standing { title, ratings: given(rows, question, entry), rank: none })
    }
  }

  standings
}

// The place, title, votes and average, and then the score and range if there are any.
fn Standing.cells(self) -> List<Text> {
  average = decimal(@ratings.sum(), @ratings.size)
  rank = @rank else return ["–", @title, "{@ratings.size}", average]
  mark = if rank.is_shared { "=" } else { "" }
  range = if rank.best == rank.worst { "{rank.best}" } else { "{rank.best}–{rank.worst}" }
  star = if @ratings.size <= 9 { "*" } else { "" }
  ["{mark}{rank.place}", @title, "{@ratings.size}", average, rank.score, "{range}{star}"]
}

fn model_notes(standings: [Standing]) -> List<Text> {
  if not standings.any(standing => standing.cells().any(cell => cell.contains("*"))) { return [] }
  ["* Fewer than 10 votes, so this range may be too narrow."]
}

fn model_table(rows: [Row], question: Int, min_votes: Int, seed: Int) -> Text {
  all = rows.filter_map(row => row.answers[question])
  mean = if all.is_empty() { "no votes" } else { "overall mean {decimal(all.sum(), all.size)}" }
  var text = "{questions[question]} ({mean})\nPlace Entry Votes Average Score Plausible\n"
  standings = model_standings(rows, question, min_votes, seed)
  for standing in standings {
    text.add(standing.cells().join(" "))
    text.add(if standing.rank is none { " – –\n" } else { "\n" })
  }

  for note in model_notes(standings) { text.add("{note}\n") }
  text
}

// Runs the command on these ballots, and passes on what it printed.
fn with_run(rows: [Row], min_votes: Int, seed: Int, check: fn(Str)) {
  entries = "entry,team\nC,v2\nA,v0\nd,v3\nb,v1\n"
  scenarios.run(main.main, autostart: false, files: [("b", as_csv(rows)), ("e", entries)], () => {
    ran = run_command("b e --pull 2 --resamples 20 --min-votes {min_votes} --seed={seed}")
    expect ran.exit_code == 0
    check(ran.stdout)
  })
}

fn check_standings(rows: [Row], min_votes: Int, seed: Int) {
  counted = counted_rows(rows)
  own = rows.count(row => row.voter == row.entry)

  var expected = "{rows.size.with_noun("ballot")}: {counted.size} counted, "
  expected.add("{rows.size - counted.size - own} replaced by a later one, ")
  expected.add("{own} for the voter's own team\n")
  for question in 0..3 {
    expected.add("\n{model_table(counted, question, min_votes, seed)}")
  }

  with_run(rows, min_votes, seed, printed => {
    expect printed.lines().map(line => line.words().list().join(" ")).join("\n") + "\n" == expected
  })
}

test "the standings match a plain model" (seed: Int, size: u8, minimum: u8) with scenarios {
  check_standings(random_rows(seed, Int(size) % 60), 1 + Int(minimum) % 4, seed)
}

fn check_charts(rows: [Row], min_votes: Int, seed: Int) {
  with_run(rows, min_votes, seed, _ => {
    for question, name in questions {
      svg = read_file("charts/{name.lower_ascii()}.svg") else panic("the chart is missing")
      standings = model_standings(counted_rows(rows), question, min_votes, seed)
      check_chart(read_chart(svg), name, standings)

      // The unranked entries' heading has all of them below it, and nobody else.
      below = svg.cut_text(">Unranked, with fewer than {min_votes.with_noun("vote")}<").1 else ""
      for standing in standings {
        expect below.contains("<title>{standing.title}</title>") == (standing.rank is none)
      }

      expect svg.contains("adding 2 votes at")
        and svg.contains("20 resamples of the voters (seed {seed})")
    }
  })
}

fn check_chart(chart: Chart, name: Str, standings: [Standing]) {
  all = standings.flat_map(standing => standing.ratings)
  mean = if all.is_empty() { "" } else { " · overall mean {decimal(all.sum(), all.size)}" }
  expect chart.heading == ["{name}", "4 entries · {all.size.with_noun("vote")}{mean}"]

  expect chart.rows.size == standings.size
  var above = chart.heads.y
  for at, standing in standings {
    // A bar is 20 pixels high, and mustn't be covered or cut off.
    row = chart.rows[at]
    expect row.center == chart.heads.center and above + 20.0 <= row.y <= chart.height - 10.0
    above = row.y

    cells = standing.cells()
    expect row.cells().map(cell => cell.text) == cells
    expect chart.cell_under("Votes", row) == cells[2]
      and chart.cell_under("Average", row) == cells[3]
    check_bar(chart, row, standing.ratings)
    if standing.rank is some(rank) {
      expect chart.cell_under("Score", row) == rank.score
      check_strip(row, rank, standings.count(other => other.rank is not none))
    } else {
      expect row.strip() is none
    }
  }

  // Two footnotes are always there. Each is 12 pixels high, and mustn't be covered or cut off.
  expect chart.footnotes()[2..].map(line => line.text) == model_notes(standings)
  for line in chart.footnotes() {
    expect above + 12.0 <= line.number("y") <= chart.height - 12.0
    above = line.number("y")
  }
}

fn check_bar(chart: Chart, row: ChartRow, ratings: [Int]) {
  full = chart.axis()[4].1
  expect full > 0.0
  expect chart.axis()
    == [("100%", -full), ("50%", -full / 2.0), ("0%", 0.0), ("50%", full / 2.0), ("100%", full)]

  parts = chart.bar(row)
  expect parts.map(part => part.rating) == [1, 2, 3, 4, 5].filter(rating => ratings.has(rating))
  if ratings.is_empty() {
    expect row.bar_labels().map(label => label.text) == ["no votes"]
    return
  }

  // The bar is the ratings in a row, lowest first, slid so that the middle of the 3s is at 0.
  per_vote = full / F64(ratings.size)
  middle =
    F64(ratings.count(rating => rating < 3)) + F64(ratings.count(rating => rating == 3)) / 2.0
  expect row.bar_labels().size == parts.size  // With so few voters, each part has room for one.
  for at, part in parts {
    count = ratings.count(rating => rating == part.rating)
    lower = ratings.count(rating => rating < part.rating)
    expect (part.left - (F64(lower) - middle) * per_vote).abs() < 0.01
    expect (part.width - F64(count) * per_vote).abs() < 0.02
    expect part.tooltip == "{count} rated it {part.rating}"

    label = row.bar_labels()[at]
    expect label.text == "{count}" and part.left < label.number("x") < part.left + part.width
  }
}

// The strip runs from first place to last.
fn check_strip(row: ChartRow, rank: ModelRank, ranked_count: Int) {
  strip = row.strip() else panic("the strip is missing")
  for (drawn, place) in [
    (strip.best, rank.best),
    (strip.dot, rank.place),
    (strip.worst, rank.worst),
  ] {
    expect (drawn - F64(place - 1) / F64(max(ranked_count - 1, 1))).abs() < 0.0001
  }
}

test "the saved charts match a plain model" (seed: Int, size: u8, minimum: u8) with scenarios {
  check_charts(random_rows(seed, Int(size) % 60), 1 + Int(minimum) % 4, seed)
}

// Random jams needn't have a tie, so this one has two: for first in fun, and for second in art.
test "the saved charts show ties, an unranked entry and a skipped question" with scenarios {
  var rows: List<Row> = [Row { voter: 4, entry: 3, minute: 0, answers: [1, none, none] }]
  for voter in 4..7 {
    rows.push(Row { voter, entry: 0, minute: 0, answers: [2, 5, none] })
    rows.push(Row { voter, entry: 1, minute: 0, answers: [4, voter - 3, none] })
    rows.push(Row { voter, entry: 2, minute: 0, answers: [voter - 1, 2, none] })
  }

  expect model_standings(rows, 0, 3, 1).map(each => each.cells()[0]) == ["=1", "=1", "3", "–"]
  expect model_standings(rows, 1, 3, 1).map(each => each.cells()[0]) == ["1", "=2", "=2", "–"]
  check_charts(rows, 3, 1)
}

// The random jams above are too small for any range to go unmarked.
test "jams with about 10 votes for each entry match the model" (seed: Int) with scenarios {
  var rng = random.new(seed), rows = List<Row>()
  for voter in 0..12 {
    for entry in 0..4 {
      rows.push(Row { voter, entry, minute: 0, answers: random_answers(8, edit rng) })
    }
  }

  min_votes = 1 + rng.below(12)
  check_standings(rows, min_votes, seed)
  check_charts(rows, min_votes, seed)
}
