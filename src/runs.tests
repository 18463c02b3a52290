// Helpers for the tests that run the real main on a simulated machine, and a small jam to run it
// on.
import server/scenarios { CommandResult, read_file }
import ./main

pub const entries_csv = "entry,team\nMoth,ann\nKelp,bo;cy\nZinc,\nAxle,dee\n"

// Ann rates her own Moth, Bo changes his mind about it, and nobody rates a theme.
pub const ballots_csv = """
  voter,entry,time,fun,art,theme
  ann,Moth,2027-01-03T10:00:00Z,5,5,5
  bo,Moth,2027-01-03T12:00:00Z,4,3,
  bo,Moth,2027-01-03T11:00:00Z,1,1,1
  cy,Moth,2027-01-03T10:00:00Z,5,3,
  dee,Moth,2027-01-03T10:00:00Z,5,3,
  ann,Kelp,2027-01-03T10:00:00Z,2,2,
  dee,Kelp,2027-01-03T10:00:00Z,3,3,
  eve,Kelp,2027-01-03T10:00:00Z,1,4,
  eve,Zinc,2027-01-03T10:00:00Z,1,,
  """

pub fn with_tool(scene: fn()) {
  scenarios.run(main.main, autostart: false, files: [("b", ballots_csv), ("e", entries_csv)], scene)
}

pub fn refusal(message: Str) -> CommandResult {
  CommandResult { exit_code: 2, stderr: "jam-bars: {message}\n" }
}

// Reads the charts of the usual categories and the overall. Just the `expected` ones must be there.
pub fn charts_in(folder: Str, expected: List<Text> = ["Fun", "Art", "Theme"]) -> List<Text> {
  var charts = List<Text>()
  for title in ["Fun", "Art", "Theme", "Overall"] {
    found = read_file("{folder}/{title.lower_ascii()}.svg")
    expect (found is not none) == expected.has(title)
    if found is some(svg) { charts.push(svg) }
  }

  charts
}
