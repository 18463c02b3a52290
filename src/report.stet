// The standings as plain text.
import unicode
import ./results { Results, absent, average_label }
import ./screening { Screened }

pub fn summary(screened: Screened) -> Text {
  total = screened.counted.size + screened.own_team + screened.replaced
  "{total.with_noun("ballot", "ballots")}: {screened.counted.size.with_commas()} counted, "
    + "{screened.replaced.with_commas()} replaced by a later one, "
    + "{screened.own_team.with_commas()} for the voter's own team\n"
}

pub fn standings(shown: Results) -> Text {
  var rows: List<List<Text>> = [["Place", "Entry", "Votes", "Average", "Score", "Plausible"]]
  for row in shown.ranked {
    rows.push([
      row.place_label(),
      row.title,
      "{row.tally.votes()}",
      average_label(row.tally),
      "{row.score.rounded()}",
      row.plausible_label(),
    ])
  }

  for row in shown.unranked {
    rows.push([absent, row.title, "{row.tally.votes()}", average_label(row.tally), absent, absent])
  }

  note = if shown.mean is some(mean) { "overall mean {mean.rounded()}" } else { "no votes" }
  "{shown.category.title} ({note})\n"
    + unicode.format_table(rows, [:right, :left, :right, :right, :right, :right])
}
