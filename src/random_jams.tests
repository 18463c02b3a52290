// Draws small jams and runs the command on them, for model.tests and comparisons.tests.
import random
import server/scenarios { run_command }
import ./main

// These are in order if case is ignored. The entries' file lists them in another.
pub const titles: List<Text> = ["A", "b", "C", "d"]
pub const questions: List<Text> = ["Fun", "Art", "Theme"]

// Voter n is on the team of entry n. The ranges are small, so that repeats and ties are common.
pub data Row { voter: Int, entry: Int, minute: Int, answers: List<Int?> }

// A question that counts toward a table.
pub data Listed { question: Int, weight: Int }

pub fn alone(question: Int) -> List<Listed> { [Listed { question, weight: 1 }] }

// Lists one to three of the questions, in any order. Small weights make ties likelier.
pub fn random_overall(seed: Int) -> List<Listed> {
  var rng = random.stream(seed, 99)
  most = if rng.below(3) == 0 { 100 } else { 2 }
  var listed = List.filled_by(3, question => Listed { question, weight: 1 + rng.below(most) })
  rng.shuffle(edit listed)
  listed.truncate(1 + rng.below(3))
  listed
}

fn random_answers(skip_one_in: Int, edit rng: random.Rng) -> List<Int?> {
  List.filled_by(3, _ => if rng.below(skip_one_in) == 0 { none } else { 1 + rng.below(5) })
}

pub fn random_rows(seed: Int, count: Size) -> List<Row> {
  var rng = random.new(seed)
  List.filled_by(count, _ => Row {
    voter: rng.below(7),
    entry: rng.below(4),
    minute: rng.below(3),
    answers: random_answers(4, edit rng),
  })
}

// The jams of `random_rows` are too small for any range to go unmarked.
pub fn busy_rows(edit rng: random.Rng) -> List<Row> {
  var rows = List<Row>()
  for voter in 0..12 {
    for entry in 0..4 {
      rows.push(Row { voter, entry, minute: 0, answers: random_answers(8, edit rng) })
    }
  }

  rows
}

pub fn as_csv(rows: [Row]) -> Text {
  var text = "voter,entry,time,fun,art,theme\n"
  for row in rows {
    cells = row.answers.map(answer => if answer is some(n) { "{n}" } else { "" }).join(",")
    text.add("v{row.voter},{titles[row.entry]},2027-01-03T10:0{row.minute}:00Z,{cells}\n")
  }

  text
}

// Runs the command on these ballots, and passes on what it printed.
pub fn with_run(rows: [Row], min_votes: Int, seed: Int, overall: [Listed], check: fn(Str)) {
  weights = overall.map(item => "{questions[item.question].upper_ascii()}={item.weight}")
  option = if overall.is_empty() { "" } else { "--overall {weights.join(",")}" }
  entries = "entry,team\nC,v2\nA,v0\nd,v3\nb,v1\n"
  scenarios.run(main.main, autostart: false, files: [("b", as_csv(rows)), ("e", entries)], () => {
    ran = run_command("b e --pull 2 --resamples 20 --min-votes {min_votes} --seed={seed} {option}")
    expect ran.exit_code == 0
    check(ran.stdout)
  })
}
