// The warnings and the standings as plain text.
import unicode
import ./jam { Ballot, Entry }
import ./names { Person }
import ./results { Results, absent, average_label }
import ./screening { Screened }
import ./team { Voters }

// `ballots` holds every ballot in the file, since one that doesn't count still matches its voter.
// So do `old_names`, which were on the ballots before they were corrected.
pub fn warnings(ballots: [Ballot], entries: [Entry], old_names: [Person] = []) -> List<Text> {
  var voters = Voters()
  for ballot in ballots { voters.add(ballot.voter) }
  for name in old_names { voters.add(name) }

  var lines = List<Text>()
  for entry in entries {
    quoted = entry.team.unmatched(voters).map(name => "\"{name}\"")
    if quoted.is_empty() { continue }
    lines.push("no voter matches {quoted.join(", ")} of \"{entry.title}\"")
  }

  lines
}

pub fn rename_warning(new_name: Str) -> Text {
  "--rename: no voter or member matches \"{new_name}\""
}

pub fn summary(screened: Screened) -> Text {
  total = screened.counted.size + screened.own_team + screened.replaced
  "{total.with_noun("ballot", "ballots")}: {screened.counted.size.with_commas()} counted, "
    + "{screened.replaced.with_commas()} replaced by a later one, "
    + "{screened.own_team.with_commas()} for the voter's own team\n"
}

pub fn standings(shown: Results) -> Text {
  var rows: List<List<Text>> = [["Place", "Entry", "Votes", "Average", "Score", "Plausible"]]
  for row in shown.ranked {
    rows.push([
      row.place_label(),
      row.title,
      "{row.blend.votes()}",
      average_label(row.blend),
      "{row.score.rounded()}",
      row.plausible_label(),
    ])
  }

  for row in shown.unranked {
    rows.push([absent, row.title, "{row.blend.votes()}", average_label(row.blend), absent, absent])
  }

  note = match shown.subject {
    :category(_) => if shown.mean is some(mean) {
      "overall mean {mean.rounded()}"
    } else {
      "no votes"
    }
    :overall(criteria) => criteria.map(criterion => criterion.label()).join(", ")
  }

  footnote = if shown.few_votes_note() is some(line) { "{line}\n" } else { "" }
  "{shown.subject.title()} ({note})\n"
    + unicode.format_table(rows, [:right, :left, :right, :right, :right, :right])
    + footnote
}
