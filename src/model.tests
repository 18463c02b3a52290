// Compares what the command prints and draws with a slow model, written from SPEC.md and NOTES.md.
// The model calls none of the program's code.
import random
import server/scenarios { read_file }
import ./chart_reader { Chart, ChartRow, read_chart }
import ./random_jams {
  Listed, Row, alone, busy_rows, questions, random_overall, random_rows, titles, with_run,
}

fn weights_text(listed: [Listed]) -> Text {
  listed.map(item => "{item.weight} × {questions[item.question]}").join(", ")
}

// Each fraction is a numerator and a denominator. If any denominator is 0, so is the mean's.
fn weighted_mean(listed: [Listed], value_in: fn(Int) -> (Int, Int)) -> (Int, Int) {
  var common = 1, total = 0
  for item in listed { common *= value_in(item.question).1 }
  if common == 0 { return (0, 0) }
  for item in listed {
    (numerator, denominator) = value_in(item.question)
    total += item.weight * numerator * (common / denominator)
  }

  (total, common * listed.sum(item => item.weight))
}

// Lists the voters by name, which is the order that a seed draws them from.
fn counted_rows(rows: [Row]) -> List<Row> {
  by_time = rows.sorted_by(row => row.minute)
  var counted = List<Row>()
  for voter in Set.of(rows.map(row => row.voter)).keys().sorted_by(voter => "v{voter}") {
    for entry in 0..4 {
      latest = by_time.last_where(row => row.voter == voter and row.entry == entry) else continue
      if voter != entry { counted.push(latest) }
    }
  }

  counted
}

fn given(rows: [Row], question: Int, entry: Int) -> List<Int> {
  rows.filter(row => row.entry == entry).filter_map(row => row.answers[question])
}

// The average of an entry's ratings and two more at the mean, as a numerator and a denominator.
fn model_score(rows: [Row], question: Int, entry: Int) -> (Int, Int) {
  all = rows.filter_map(row => row.answers[question])
  if all.is_empty() { return (0, 1) }
  padded = given(rows, question, entry).map(rating => rating * all.size) + [all.sum(), all.sum()]
  (padded.sum(), padded.size * all.size)
}

fn weighted_score(rows: [Row], listed: [Listed], entry: Int) -> (Int, Int) {
  weighted_mean(listed, question => model_score(rows, question, entry))
}

fn model_place(rows: [Row], listed: [Listed], entry: Int, ranked: [Int]) -> Int {
  mine = weighted_score(rows, listed, entry)
  1 + ranked
    .map(rival => weighted_score(rows, listed, rival))
    .count(theirs => i128(theirs.0) * mine.1 > i128(mine.0) * theirs.1)
}

// With 20 resamples, the middle 90% leaves out one at each end.
fn model_range(rows: [Row], listed: [Listed], entry: Int, ranked: [Int], seed: Int) -> (Int, Int) {
  answered = rows.filter(row => listed.any(item => row.answers[item.question] is not none))
  voters = Set.of(answered.map(row => row.voter)).keys()
  places = List
    .filled_by(20, index => {
      var rng = random.stream(seed, index), drawn = List<Row>()
      for _ in voters {
        voter = voters[rng.below(voters.size)]
        drawn.append(rows.filter(row => row.voter == voter))
      }

      model_place(drawn, listed, entry, ranked)
    })
    .sorted()
  actual = model_place(rows, listed, entry, ranked)
  (min(places[1], actual), max(places[18], actual))
}

fn decimal(numerator: Int, denominator: Int) -> Text {
  if denominator == 0 { return "–" }
  thousandths = (2000 * numerator + denominator) / (2 * denominator)
  "{thousandths / 1000}.{(thousandths % 1000).zero_pad(3)}"
}

data Standing {
  title: Text,
  listed: List<Listed>,
  ratings: List<List<Int>>,  // A list for each question.
  rank: ModelRank?,
}

data ModelRank { place: Int, is_shared: Bool, score: Text, best: Int, worst: Int }

fn standing_of(rows: [Row], listed: [Listed], entry: Int, take rank: ModelRank?) -> Standing {
  ratings = List.filled_by(3, question => given(rows, question, entry))
  Standing { title: titles[entry], listed, ratings, rank }
}

fn Standing.votes(self) -> Int {
  @listed.map(item => @ratings[item.question].size).sorted()[0]
}

fn Standing.share(self, is_counted: fn(Int) -> Bool) -> (Int, Int) {
  weighted_mean(
    @listed,
    question => (@ratings[question].count(is_counted), @ratings[question].size),
  )
}

fn model_standings(rows: [Row], listed: [Listed], min_votes: Int, seed: Int) -> List<Standing> {
  var standings = List<Standing>()
  ranked = [0, 1, 2, 3].filter(entry => {
    listed.all(item => given(rows, item.question, entry).size >= min_votes)
  })

  for place in 1..=4 {
    holders = ranked.filter(entry => model_place(rows, listed, entry, ranked) == place)
    for entry in holders {
      (numerator, denominator) = weighted_score(rows, listed, entry)
      score = decimal(numerator, denominator)
      (best, worst) = model_range(rows, listed, entry, ranked, seed)
      rank = ModelRank { place, is_shared: holders.size > 1, score, best, worst }
      standings.push(standing_of(rows, listed, entry, rank))
    }
  }

  for entry in 0..4 {
    if not ranked.has(entry) { standings.push(standing_of(rows, listed, entry, none)) }
  }

  standings
}

// The place, title, votes and average, and then the score and range if there are any.
fn Standing.cells(self) -> List<Text> {
  exact = weighted_mean(@listed, question => (@ratings[question].sum(), @ratings[question].size))
  average = decimal(exact.0, exact.1)
  rank = @rank else return ["–", @title, "{@votes()}", average]
  mark = if rank.is_shared { "=" } else { "" }
  range = if rank.best == rank.worst { "{rank.best}" } else { "{rank.best}–{rank.worst}" }
  star = if @votes() <= 9 { "*" } else { "" }
  ["{mark}{rank.place}", @title, "{@votes()}", average, rank.score, "{range}{star}"]
}

fn model_notes(standings: [Standing]) -> List<Text> {
  if not standings.any(standing => standing.cells().any(cell => cell.contains("*"))) { return [] }
  ["* Fewer than 10 votes, so this range may be too narrow."]
}

fn category_heading(rows: [Row], question: Int) -> Text {
  all = rows.filter_map(row => row.answers[question])
  mean = if all.is_empty() { "no votes" } else { "overall mean {decimal(all.sum(), all.size)}" }
  "{questions[question]} ({mean})"
}

fn model_table(heading: Str, standings: [Standing]) -> Text {
  var text = "{heading}\nPlace Entry Votes Average Score Plausible\n"
  for standing in standings {
    text.add(standing.cells().join(" "))
    text.add(if standing.rank is none { " – –\n" } else { "\n" })
  }

  for note in model_notes(standings) { text.add("{note}\n") }
  text
}

fn check_standings(rows: [Row], min_votes: Int, seed: Int, overall: [Listed] = []) {
  counted = counted_rows(rows)
  own = rows.count(row => row.voter == row.entry)

  var expected = "{rows.size.with_noun("ballot")}: {counted.size} counted, "
  expected.add("{rows.size - counted.size - own} replaced by a later one, ")
  expected.add("{own} for the voter's own team\n")
  for question in 0..3 {
    standings = model_standings(counted, alone(question), min_votes, seed)
    expected.add("\n{model_table(category_heading(counted, question), standings)}")
  }

  if not overall.is_empty() {
    standings = model_standings(counted, overall, min_votes, seed)
    expected.add("\n{model_table("Overall ({weights_text(overall)})", standings)}")
  }

  with_run(rows, min_votes, seed, overall, printed => {
    expect printed.lines().map(line => line.words().list().join(" ")).join("\n") + "\n" == expected
  })
}

test "the standings match a plain model" (seed: Int, size: u8, minimum: u8) with scenarios {
  check_standings(random_rows(seed, Int(size) % 60), 1 + Int(minimum) % 4, seed)
}

fn check_charts(rows: [Row], min_votes: Int, seed: Int, overall: [Listed] = []) {
  with_run(rows, min_votes, seed, overall, _ => {
    var tables = List.filled_by(3, question => (questions[question], alone(question)))
    if not overall.is_empty() { tables.push(("Overall", overall)) }
    for (name, listed) in tables {
      svg = read_file("charts/{name.lower_ascii()}.svg") else panic("the chart is missing")
      standings = model_standings(counted_rows(rows), listed, min_votes, seed)
      check_chart(read_chart(svg), name, standings)

      // The unranked entries' heading has all of them below it, and nobody else.
      below = svg.cut_text(">Unranked, with fewer than {min_votes.with_noun("vote")}<").1 else ""
      for standing in standings {
        expect below.contains("<title>{standing.title}</title>") == (standing.rank is none)
      }

      expect svg.contains("adding 2 votes at")
        and svg.contains("20 resamples of the voters (seed {seed})")
    }
  })
}

fn model_subtitle(name: Str, standings: [Standing]) -> Text {
  counts = "4 entries · {standings.sum(standing => standing.votes()).with_noun("vote")}"
  listed = standings[0].listed
  if name == "Overall" { return "{counts} · {weights_text(listed)}" }

  all = standings.flat_map(standing => standing.ratings[listed[0].question])
  if all.is_empty() { counts } else { "{counts} · overall mean {decimal(all.sum(), all.size)}" }
}

fn check_chart(chart: Chart, name: Str, standings: [Standing]) {
  is_overall = name == "Overall"
  expect chart.heading == ["{name}", model_subtitle(name, standings)]

  expect chart.rows.size == standings.size
  var above = chart.heads.y
  for at, standing in standings {
    // A bar is 20 pixels high, and mustn't be covered or cut off.
    row = chart.rows[at]
    expect row.center == chart.heads.center and above + 20.0 <= row.y <= chart.height - 10.0
    above = row.y

    cells = standing.cells()
    expect row.cells().map(cell => cell.text) == cells
    expect chart.cell_under("Votes", row) == cells[2]
      and chart.cell_under("Average", row) == cells[3]
    check_bar(chart, row, standing, is_overall)
    if standing.rank is some(rank) {
      expect chart.cell_under("Score", row) == rank.score
      check_strip(row, rank, standings.count(other => other.rank is not none))
    } else {
      expect row.strip() is none
    }
  }

  // Two footnotes are always there, or three overall. Each is 12 pixels high, and mustn't be
  // covered or cut off.
  expect chart.footnotes()[2 + Int(is_overall)..].map(line => line.text) == model_notes(standings)
  for line in chart.footnotes() {
    expect above + 12.0 <= line.number("y") <= chart.height - 12.0
    above = line.number("y")
  }
}

fn check_bar(chart: Chart, row: ChartRow, standing: Standing, is_overall: Bool) {
  full = chart.axis()[4].1
  expect full > 0.0
  expect chart.axis()
    == [("100%", -full), ("50%", -full / 2.0), ("0%", 0.0), ("50%", full / 2.0), ("100%", full)]

  parts = chart.bar(row)
  expect parts.map(part => part.rating)
    == [1, 2, 3, 4, 5].filter(rating => standing.share(other => other == rating).0 > 0)
  if standing.votes() == 0 {
    note = if is_overall { "no votes in a category" } else { "no votes" }
    expect row.bar_labels().map(label => label.text) == ["{note}"]
    return
  }

  // With so few voters, each of a category's parts has room for its count.
  expect row.bar_labels().size == if is_overall { 0 } else { parts.size }

  // The bar is the ratings in a row, lowest first, slid so that the middle of the 3s is at 0.
  middle = to_float(standing.share(rating => rating < 3))
    + to_float(standing.share(rating => rating == 3)) / 2.0
  for at, part in parts {
    share = standing.share(rating => rating == part.rating)
    lower = to_float(standing.share(rating => rating < part.rating))
    expect (part.left - (lower - middle) * full).abs() < 0.01
    expect (part.width - to_float(share) * full).abs() < 0.02
    if is_overall {
      tenths = (2000 * share.0 + share.1) / (2 * share.1)
      expect part.tooltip == "{tenths / 10}.{tenths % 10}% rated it {part.rating}"
      continue
    }

    count = standing.ratings[standing.listed[0].question].count(rating => rating == part.rating)
    expect part.tooltip == "{count} rated it {part.rating}"

    label = row.bar_labels()[at]
    expect label.text == "{count}" and part.left < label.number("x") < part.left + part.width
  }
}

fn to_float(fraction: (Int, Int)) -> F64 { F64(fraction.0) / F64(fraction.1) }

// The strip runs from first place to last.
fn check_strip(row: ChartRow, rank: ModelRank, ranked_count: Int) {
  strip = row.strip() else panic("the strip is missing")
  for (drawn, place) in [
    (strip.best, rank.best),
    (strip.dot, rank.place),
    (strip.worst, rank.worst),
  ] {
    expect (drawn - F64(place - 1) / F64(max(ranked_count - 1, 1))).abs() < 0.0001
  }
}

test "the saved charts match a plain model" (seed: Int, size: u8, minimum: u8) with scenarios {
  check_charts(random_rows(seed, Int(size) % 60), 1 + Int(minimum) % 4, seed)
}

// Random jams needn't have a tie, so this one has two: for first in fun, and for second in art.
test "the saved charts show ties, an unranked entry and a skipped question" with scenarios {
  var rows: List<Row> = [Row { voter: 4, entry: 3, minute: 0, answers: [1, none, none] }]
  for voter in 4..7 {
    rows.push(Row { voter, entry: 0, minute: 0, answers: [2, 5, none] })
    rows.push(Row { voter, entry: 1, minute: 0, answers: [4, voter - 3, none] })
    rows.push(Row { voter, entry: 2, minute: 0, answers: [voter - 1, 2, none] })
  }

  expect model_standings(rows, alone(0), 3, 1).map(each => each.cells()[0])
    == ["=1", "=1", "3", "–"]
  expect model_standings(rows, alone(1), 3, 1).map(each => each.cells()[0])
    == ["1", "=2", "=2", "–"]
  check_charts(rows, 3, 1)
}

test "jams with about 10 votes for each entry match the model" (seed: Int) with scenarios {
  var rng = random.new(seed)
  rows = busy_rows(edit rng)
  min_votes = 1 + rng.below(12)
  check_standings(rows, min_votes, seed)
  check_charts(rows, min_votes, seed)
}

test "an overall's table and chart match the model" (seed: Int) with scenarios {
  var rng = random.new(seed)
  rows = if rng.below(4) == 0 { busy_rows(edit rng) } else { random_rows(seed, rng.below(40)) }
  min_votes = 1 + rng.below(3)
  check_standings(rows, min_votes, seed, random_overall(seed))
  check_charts(rows, min_votes, seed, random_overall(seed))
}

// A's fun makes up for its art, so it ties with b. Voter 6 alone answers the theme, so some
// resamples draw none, and voter 7 answers nothing, so is never drawn.
test "an overall tie and a category with one voter match the model" (seed: Int) with scenarios {
  var rows: List<Row> = [Row { voter: 7, entry: 3, minute: 0, answers: [none, none, none] }]
  for entry, (fun, art) in [(5, 1), (4, 3), (2, 2)] {
    rows.push(Row { voter: 4, entry, minute: 0, answers: [fun, none, none] })
    rows.push(Row { voter: 5, entry, minute: 0, answers: [none, art, none] })
    rows.push(Row { voter: 6, entry, minute: 0, answers: [none, none, 3] })
  }

  overall = alone(2) + [Listed { question: 0, weight: 2 }] + alone(1)
  expect model_standings(rows, overall, 1, seed).map(each => each.cells()[0])
    == ["=1", "=1", "3", "–"]
  check_standings(rows, 1, seed, overall)
  check_charts(rows, 1, seed, overall)
}
