# Notes

## Rules that must always hold
1. I get one say on each entry: my latest ballot, and no other, among all the names that `--rename`
   gives me.
2. Nobody's vote for their own team counts, whichever of the allowed ways the team is written, and
   whichever of their names in `--rename` it has.
3. A question that I skipped is no vote at all, and never a low one.
4. A few lucky votes weigh less than broad support: in a category, a score lies between the entry's
   own average and the overall mean, and more votes move it toward the entry's own.
5. My place is one more than the number of ranked entries that scored higher, so exact ties share it
   and leave a gap, as in 1, 2, 2, 4. An entry with too few votes is shown, has no place, and takes
   nobody else's. My overall place goes by the exact weighted scores, for any pull and weights.
6. The bars are honest: low ratings go left, high ones go right, neutral ones straddle the center
   evenly, and each is as wide as its share of the votes, on one scale of 100% to each side. Overall,
   that share is the weighted mean of its shares.
7. The same ballots and seed give the same ranges, and my range includes my place.
8. A range is marked exactly when it rests on fewer than 10 votes, in the standings and the chart
   alike, whatever the options. Overall, an entry's votes are its fewest in a listed category.
9. A category's table and chart are the same whichever other categories I ask for, with or without
   `--overall`. An overall of just that category has exactly its rows, ranges included.
10. None of these ever changes the standings or a chart:
    - adding empty rows after a file's header
    - reordering the pairs in `--rename`
    - splitting a list across repeats of its option
    - swapping one of `'`, `’`, `‘` and `ʼ` for another in a voter's or a member's name

## Other rules
### Ballots
- Of two ballots with the same time, to the nanosecond, the one further down the file is the later.
- A later ballot replaces the whole of an earlier one, so a skip in it withdraws the earlier answer.
- A repeated vote for one's own team is reported as an own-team vote, and not as a replaced one.
- A file needn't end with a line break, so one that's cut off just after a row's last comma reads as
  a skipped question.

### Names and teams
- A name, a title or a heading with nothing visible in it is blank. A blank voter or title is refused,
  even in a row that has only invisible characters or Braille blanks.
- A voter's name that has a semicolon, a comma or a line break is refused.
- A team may be empty, and a person may be on several.
- `and` separates members in any case, if it has a space, an `&` or the name's edge on each side. A
  voter is on a team if their name matches any run of neighboring members, so `Ann & Bo` can't vote
  for `Ann & Bo & Cy`.
- If a team's `Ana` is someone else, `--rename Ana=Anna` still costs Anna her vote for that entry.

### Lists in options
- A name in `--rename` or `--categories` is checked once its outer spaces, including tabs and line
  breaks, are gone. One in `--rename` has to be UTF-8. A category's characters are Unicode code
  points, so an accent that's typed separately counts as one.
- An empty item, as after a last comma, is refused. A weight is only digits.
- `--overall` only matches a name, so it ignores a control character that `--categories` would refuse.
- Two charts' files are the same if they differ only in case or in how an accent is typed, since
  some disks take them to be.

### Warnings and messages
- Any ballot shows that a member, an OLD or a NEW is a voter, whatever its entry, and whether or not
  it counts.
- Warnings come before the standings, with the teams in the order of the entries file. A run that's
  refused for bad input prints none.
- A warning names each of a team's unmatched members, or each unmatched NEW, once, as first written
  and in that order, without outer spaces or Braille blanks. `Ann & Bo` is reported as its separate
  members, unless that whole name matches a voter. A NEW is reported even if a team lists its OLD.
- A refusal quotes the first OLD that has no ballot, or the first cell that spilled. One about the
  ballots names a category in lower case.

### Standings and charts
- Tied entries are listed by title, and so are unranked ones. That order ignores case, but tells
  apostrophes apart, so `Don't Look` comes before `Don’t Blink`.
- A resample doesn't apply the minimum again, so a ranked entry that draws no votes scores the mean.
  Someone who never answered a category's question isn't resampled in it.
- A chart's own title and its weights are never shortened. The weights go on to more lines, and a
  chart is widened if its title or one weight still wouldn't fit.
- The overall chart's heading adds up its Votes column, and its tooltips give a percentage to one
  decimal, with a half rounded up.
- Bad input changes no chart, and a chart never overwrites an input.
- The charts are saved one by one, so a run that's killed or fails while saving may leave older
  charts beside newer ones. Running it again mends that.
