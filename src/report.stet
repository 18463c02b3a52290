// The count of ballots and the standings as plain text.
import unicode
import ./results { Results }
import ./screening { Screened }
import ./wording { absent, average_label, few_votes_note, place_label, plausible_label }

pub fn summary(screened: Screened) -> Text {
  total = screened.counted.size + screened.own_team + screened.replaced
  "{total.with_noun("ballot", "ballots")}: {screened.counted.size.with_commas()} counted, "
    + "{screened.replaced.with_commas()} replaced by a later one, "
    + "{screened.own_team.with_commas()} for the voter's own team\n"
}

pub fn standings(shown: Results) -> Text {
  var rows: List<List<Text>> = [["Place", "Entry", "Votes", "Average", "Score", "Plausible"]]
  for row in shown.ranked {
    rows.push([
      place_label(row),
      row.title,
      "{row.blend.votes()}",
      average_label(row.blend),
      "{row.score.rounded()}",
      plausible_label(row),
    ])
  }

  for row in shown.unranked {
    rows.push([absent, row.title, "{row.blend.votes()}", average_label(row.blend), absent, absent])
  }

  note = match shown.subject {
    :category(_) => if shown.mean is some(mean) {
      "overall mean {mean.rounded()}"
    } else {
      "no votes"
    }
    :overall(criteria) => criteria.map(criterion => criterion.label()).join(", ")
  }

  footnote = if few_votes_note(shown) is some(line) { "{line}\n" } else { "" }
  "{shown.subject.title()} ({note})\n"
    + unicode.format_table(rows, [:right, :left, :right, :right, :right, :right])
    + footnote
}
