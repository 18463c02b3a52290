# Notes

## Open questions
None.

## Rules that must always hold
1. I get one say on each entry: my latest ballot, and no other, among all the names that `--rename`
   gives me.
2. Nobody's vote for their own team counts, whichever of the allowed ways the team is written, and
   whichever of their names in `--rename` it has.
3. A question that I skipped is no vote at all, and never a low one.
4. A few lucky votes weigh less than broad support: in a category, a score lies between the entry's
   own average and the overall mean, and more votes move it toward the entry's own.
5. My place is one more than the number of ranked entries that scored higher, so exact ties share it.
   An entry with too few votes is shown, has no place, and takes nobody else's. My overall place
   goes by the exact weighted scores, for any pull and weights.
6. The bars are honest: low ratings go left, high ones go right, neutral ones straddle the center
   evenly, and each is as wide as its share of the votes. Overall, that's the weighted mean of its
   shares.
7. The same ballots and seed give the same ranges, and my range includes my place.
8. A range is marked exactly when it rests on fewer than 10 votes, in the standings and the chart
   alike, whatever the options. Overall, an entry's votes are its fewest in a listed category.
9. Adding empty rows after a file's header never changes a result.
10. A category's table and chart are the same whichever other categories I ask for, with or without
    `--overall`.
11. An overall ranking of one category has exactly that category's rows, ranges included.
12. The order of the pairs in `--rename` never changes the standings or a chart.
13. Swapping one of `'`, `’`, `‘` and `ʼ` for another in a voter's or a member's name never changes
    the standings or a chart.
14. Splitting a list across repeats of its option never changes the standings or a chart.

## Other rules
- A later ballot replaces the whole of an earlier one, so a skip in it withdraws the earlier answer.
- Of two ballots with the same time, to the nanosecond, the one further down the file is the later.
- Each category has its own overall mean, over all of its counted votes, including those for unranked
  entries.
- A gap follows a tie, as in 1, 2, 2, 4.
- Tied entries are listed by title, and so are unranked ones, which show an average but no score.
- A repeated vote for one's own team is reported as an own-team vote, and not as a replaced one.
- A voter's name that has a semicolon, a comma or a line break is refused. A team may be empty, and a
  person may be on several.
- `and` separates members in any case, if it has a space, an `&` or the name's edge on each side.
- A voter is on a team if their name matches any run of neighboring members, so `Ann & Bo` can't vote
  for `Ann & Bo & Cy`.
- A warning names each unmatched member once, as first written in that team and in that order. Any
  ballot is a match, whatever its entry, and whether or not it counted. `Ann & Bo` is reported as its
  separate members, unless that whole name matches a voter.
- Warnings come before the standings: those about members in the order of the entries file, and then
  those about NEWs. A run that's refused for bad input prints none.
- A warning names each unmatched NEW once, as first written and in that order, without outer spaces or
  Braille blanks. A NEW gets one even if a team lists its OLD.
- IŞIK and Işık, or İpek and ipek, are two people, so such a voter can be counted twice, or for their
  own team.
- A voter's name or a title with nothing visible in it is refused as blank. So a row that has only
  invisible characters or Braille blanks is refused, and isn't skipped as empty.
- A name in `--rename` is checked as a ballot's is, once its outer spaces and line breaks are gone.
  It has to be UTF-8, and may begin with a dash.
- I'm on every team that lists any of my names in `--rename`, and that team gets no warning about me.
  So if a team's `Ana` is someone else, `Ana=Anna` costs Anna her vote for that entry.
- Any ballot shows that an OLD is a voter, whether or not it counts. If several OLDs have none, the
  message gives the first.
- A list of categories or weights that begins with a dash has to be joined to its option, as in
  `--categories=-x`, even in a repeat. A repeat of an option that takes no list replaces its value.
- A column that's needed is refused if its heading is there twice. Other headings may repeat.
- A heading with nothing visible in it is blank. The message about a spilled team quotes the first
  cell that spilled.
- A category's name is checked once its outer spaces, including tabs and line breaks, are gone. Its
  characters are Unicode code points, so an accent that's typed separately counts as one.
- A control character is refused in `--categories`, which gives a category its name, and ignored in
  `--overall`, which only matches one.
- An empty item in either list, as after a last comma, is refused. A weight is only digits.
- Two charts' files are the same if they differ only in case or in how an accent is typed, since
  some disks take them to be.
- A message about the ballots names a category in lower case, with the apostrophes that it has in
  `--categories`. Its chart's file keeps those too.
- A file needn't end with a line break, so one that's cut off just after a row's last comma reads as
  a skipped question.
- The minimum isn't applied again in a resample. A ranked entry that draws no votes scores the mean.
- Someone who never answered a category's question isn't resampled in it.
- Every bar has the same scale, 100% to each side.
- A long title is shortened to end before the bars, with a tooltip. The viewer picks the font, so its
  width is a generous estimate.
- A chart's own title and its weights are never shortened. The weights go on to more lines, and a
  chart is widened if its title or one weight still wouldn't fit.
- The overall chart's heading adds up its Votes column, so each entry gives its fewest.
- The overall chart's tooltips give a percentage to one decimal, with a half rounded up.
- Bad input changes no chart, and a chart never overwrites an input. Each chart is saved whole.
- The charts are saved one by one, so a run that's killed or fails while saving may leave older
  charts beside newer ones. Running it again mends that.
