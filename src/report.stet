// The count of ballots and the standings as plain text.
import unicode
import ./results { Results, absent, average_label }
import ./screening { Screened }

pub fn summary(screened: Screened) -> Text {
  total = screened.counted.size + screened.own_team + screened.replaced
  "{total.with_noun("ballot", "ballots")}: {screened.counted.size.with_commas()} counted, "
    + "{screened.replaced.with_commas()} replaced by a later one, "
    + "{screened.own_team.with_commas()} for the voter's own team\n"
}

pub fn standings(shown: Results) -> Text {
  var rows: List<List<Text>> = [["Place", "Entry", "Votes", "Average", "Score", "Plausible"]]
  for row in shown.ranked {
    rows.push([
      row.place_label(),
      row.title,
      "{row.blend.votes()}",
      average_label(row.blend),
      "{row.score.rounded()}",
      row.plausible_label(),
    ])
  }

  for row in shown.unranked {
    rows.push([absent, row.title, "{row.blend.votes()}", average_label(row.blend), absent, absent])
  }

  note = match shown.subject {
    :category(_) => if shown.mean is some(mean) {
      "overall mean {mean.rounded()}"
    } else {
      "no votes"
    }
    :overall(criteria) => criteria.map(criterion => criterion.label()).join(", ")
  }

  footnote = if shown.few_votes_note() is some(line) { "{line}\n" } else { "" }
  "{shown.subject.title()} ({note})\n"
    + unicode.format_table(rows, [:right, :left, :right, :right, :right, :right])
    + footnote
}
