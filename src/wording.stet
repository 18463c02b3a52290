// The words for a row's numbers, which the standings and the chart share.
import ./blend { Blend }
import ./resampling { PlaceRange }
import ./results { Ranked, Results }

pub fn place_label(row: Ranked) -> Text {
  claim result.starts_with("=") == row.is_tied

  if row.is_tied { "={row.place}" } else { "{row.place}" }
}

// Resampling can only reuse opinions that were given, so a range from fewer votes is marked.
const enough_votes = 10

fn has_few_votes(row: Ranked) -> Bool { row.blend.votes() < enough_votes }

pub fn plausible_label(row: Ranked) -> Text {
  claim result.ends_with("*") == row.blend.parts.any(part => part.tally.counts.sum() < 10)

  PlaceRange { best, worst } = row.plausible
  range = if best == worst { "{best}" } else { "{best}–{worst}" }
  if has_few_votes(row) { "{range}*" } else { range }
}

// Explains the mark, if any range has one.
pub fn few_votes_note(shown: Results) -> Text? {
  claim (result is not none)
    == shown.ranked.any(row => row.blend.parts.any(part => part.tally.counts.sum() < 10))

  if not shown.ranked.any(row => has_few_votes(row)) { return none }
  "* Fewer than {enough_votes} votes, so this range may be too narrow."
}

// What's shown for a number that an entry doesn't have.
pub const absent = "–"

pub fn average_label(blend: Blend) -> Text {
  if blend.average() is some(average) { "{average.rounded()}" } else { absent }
}
