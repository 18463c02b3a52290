# Notes

## Open questions
SPEC.md is silent on these. Each has the answer that the program uses today.

- **Should a team member who matches no voter be reported?** It isn't, since many never vote. But a
  team written as `ann & bo` or `ann、bo`, a member in a column of their own, or O'Neil for O’Neil,
  lets own-team votes count with no warning. The alternative is to list unmatched members.
- **Are IŞIK and Işık, or İpek and ipek, one person?** No, so such a voter can be counted twice, or
  for their own team. Treating i, ı, I and İ as one letter would merge Ilgın with İlgin instead.
- **Should a thinly supported entry's range be wider, or carry a warning?** It's plain resampling, as
  SPEC.md asks. In simulated jams, the range held the place that a game's true quality deserved 89%
  of the time with fifty votes, but only 63% with three. The chart doesn't say so.
- **Should the three charts be replaced together?** They're saved one by one, so a run that's killed
  or fails while saving may leave older charts beside newer ones. Running it again mends that.
- **Should a file have to end with a line break?** No, since many exports don't. So one that's cut
  off just after a row's last comma reads as a skipped question.
- **Should a spreadsheet's empty row, `,,,,,`, be skipped?** It's refused, with its line.
- **Does a later ballot that skips a question keep the earlier answer?** No. "Only the latest ballot
  counts", so it replaces the whole of the earlier one, and a blank ballot withdraws a vote.
- **Which is latest, when two ballots have the same time?** The one further down the file. Times
  are compared to the nanosecond.
- **Is "the overall mean" one number, or one for each category?** One for each category, over all of
  its counted votes, including those for unranked entries. The minimum is also for each category.
- **How hard is the pull, and what is the minimum?** Five imaginary votes, and three real ones, since
  SPEC.md speaks of ranking an entry that has three. Options change both.
- **What follows a tie?** A gap, as in 1, 2, 2, 4.

## Rules that must always hold
1. I get one say on each entry: my latest ballot, and no other.
2. Nobody's vote for their own team counts.
3. A question that I skipped is no vote at all, and never a low one.
4. A few lucky votes weigh less than broad support: a score lies between the entry's own average and
   the overall mean, and more votes move it toward the entry's own.
5. My place is one more than the number of ranked entries that scored higher, so exact ties share it.
   An entry with too few votes is shown, has no place, and takes nobody else's.
6. The bars are honest: low ratings go left, high ones go right, neutral ones straddle the center
   evenly, and each is as wide as its share of the votes.
7. The same ballots and seed give the same ranges, and my range includes my place.

## Other rules
- Tied entries are listed by title, and so are unranked ones, which show an average but no score.
- A repeated vote for one's own team is reported as an own-team vote, and not as a replaced one.
- A team's members may be separated by semicolons, commas or line breaks, so a voter's name that has
  one of those is refused. A team may be empty, and a person may be on several.
- A voter's name or a title with nothing visible in it is refused as blank.
- A column that's needed is refused if its heading is there twice. Other headings may repeat.
- The minimum isn't applied again in a resample. A ranked entry that draws no votes scores the mean.
- Someone who never answered a category's question isn't resampled in it.
- Every bar has the same scale, 100% to each side. A very long title is shortened, with a tooltip.
- Bad input changes no chart, and a chart never overwrites an input. Each chart is saved whole.
