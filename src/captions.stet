// The words on a chart that depend on whether it's a category's or the overall's. The drawing is
// the same for both.
import markup
import ./blend { Blend }
import ./categories { Subject }
import ./jam { Rating }
import ./label
import ./ranking { Rules }
import ./resampling { Plan }
import ./results { Results }

// Only the overall's weights can take more than one line, which is `room` pixels wide.
pub fn subtitle_lines(shown: Results, room: Int) -> List<Text> {
  votes = shown.ranked.sum(row => row.blend.votes()) + shown.unranked.sum(row => row.blend.votes())
  entries = (shown.ranked.size + shown.unranked.size).with_noun("entry", "entries")
  counts = "{entries} · {votes.with_noun("vote", "votes")}"
  match shown.subject {
    :category(_) => {
      mean = shown.mean else return [counts]
      ["{counts} · overall mean {mean.rounded()}"]
    }
    :overall(criteria) => wrap_list("{counts} ·", criteria.map(each => each.label()), room)
  }
}

// Lists the items after `start`, with commas. None of them is split between two lines.
fn wrap_list(start: Str, items: [Text], room: Int) -> List<Text> {
  var lines: List<Text> = [start]
  for at, item in items {
    listed = if at + 1 < items.size { "{item}," } else { item }
    longer = "{lines[lines.size - 1]} {listed}"
    if label.unjoined_width(longer) <= room {
      lines[lines.size - 1] = longer
    } else {
      lines.push(listed)
    }
  }

  lines
}

// How much of a bar one rating has. It's always in the tooltip, and may be on the bar if it fits.
pub data PartCaption { amount: Text, is_on_bar: Bool }

pub fn of_part(subject: Subject, blend: Blend, rating: Rating) -> PartCaption {
  match subject {
    :category(_) => PartCaption { amount: "{blend.count(rating)}", is_on_bar: true }
    :overall(_) => PartCaption { amount: "{blend.share(rating).percent()}%", is_on_bar: false }
  }
}

// What stands in for the bar of an entry that has none.
pub fn no_votes(subject: Subject) -> Str {
  match subject {
    :category(_) => "no votes"
    :overall(_) => "no votes in a category"
  }
}

// The footnotes that say how to read the chart.
pub fn explanations(subject: Subject, rules: Rules, plan: Plan) -> List<Html> {
  added = rules.pull.with_noun("vote", "votes")
  var notes: List<Html> = match subject {
    :category(_) => [
      "Bars show shares of an entry's votes, labeled with counts. The score is its average after adding {added} at the overall mean. An = marks an exact tie.",
    ]
    :overall(_) => [
      "Bars show the weighted mean of each rating's shares of an entry's votes in these categories. Votes is the fewest that it has in any of them.",
      "Score is the weighted mean of its scores, each of them its average after adding {added} at that category's mean. An = marks an exact tie.",
    ]
  }

  notes.push(
    "Plausible places cover the middle {resampling.coverage_percent}% of {plan.resamples.with_noun("resample", "resamples")} of the voters (seed {plan.seed}). The dot is the actual place."
  )
  notes
}
