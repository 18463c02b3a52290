# jam-bars

jam-bars turns a game jam's ballots into standings that are fair even when one entry got three votes
and another got fifty. It's for the organizers of a jam whose players rate the entries from 1 to 5,
for fun, art and theme or in categories of the jam's own. It prints a table for each category, and
saves a chart in which low ratings go left and high ones go right.

## Try it
Run these commands in this folder. They build the program, and rank the demo jam.

    stet build
    tmp/main demo/ballots.csv demo/entries.csv

The output begins:

    274 ballots: 260 counted, 10 replaced by a later one, 4 for the voter's own team

    Fun (overall mean 3.385)
    Place  Entry                      Votes  Average  Score  Plausible
        1  Moth & Flame                  52    4.442  4.350          1
        2  Tiny Tidepool                  3    5.000  3.990       2–4*
        3  Last Light Laundromat         38    3.921  3.859        2–4

Tiny Tidepool has a perfect average, but it rests on only three votes, so Moth & Flame wins. To see
the charts, open charts/fun.svg, charts/art.svg or charts/theme.svg in a browser.

## How it ranks
Votes for one's own team are removed, and only a voter's latest ballot for an entry is kept. A
skipped question is no vote at all. Then each entry gets a score in each category:

    score = (sum of the entry's ratings + pull × overall mean) / (its votes + pull)

The overall mean is the average of all of that category's counted votes, even those for unranked
entries. So it's as if every entry had five more votes at that mean, since the pull is 5 unless you
choose another. That moves an entry with few votes a long way, and one with many hardly at all.

Scores are compared exactly, and shown to three decimals. A true tie shares a place and is marked,
as in `=8`. An entry needs three votes to be ranked, unless you choose another minimum. With fewer,
it's shown with its average, but has no score or place.

The Plausible column says where an entry might have come with a different crowd. The category's
voters are drawn at random, with replacement and with all of their ratings, and the ranked entries
are ranked again. That's called a resample. The range is the middle 90% of an entry's places in the
resamples, widened if need be to hold its real one.

Resampling can only reuse opinions that were given, so three voters who agree get a narrower range
than they may deserve. In simulated jams, the range held the deserved place 89% of the time with
fifty votes, but only 63% with three. So a range from fewer than 10 votes in its category is marked,
as in `2–4*`, and its table and chart end with a line that says why.

## Your own jam
You need two UTF-8 CSV files. The first has a row for each ballot, and a column for each category.

    voter,entry,time,fun,art,theme
    eli,Moth & Flame,2027-01-03T18:30:00Z,5,4,

A rating is 1 to 5, or empty for a skipped question. A time is written as shown (RFC 3339), and is
UTC if it has no offset. The second file lists every entry once, with its team.

    entry,team
    Moth & Flame,ada;ben

Write a team's members as they're named on the ballots, all in the one column. Separate them with
commas, semicolons, line breaks, `&` or the word `and`, so `Ann, Bo, and Cy` is three people and
`Sandy` is one. A team with commas needs quotes around it.

Columns may be in any order, and other columns are ignored, unless a team may have spilled into one.
Case and extra spaces don't matter in a name, a title or a heading. A bad row, such as one with a
rating of 0 or an entry that isn't listed, stops the run and gives its line.

### Read the warnings
A member who's spelled differently on a ballot is taken for someone else, and their vote for their
own team counts. So the members who match no voter are listed on standard error, in a line for each
entry.

    jam-bars: warning: no voter matches "Jon", "Cy" of "Moth"

That changes no result and no exit code, since they may just not have voted. If a voter's name is
wrong, correct it with `--rename`. The limit is that a misspelled member gets no warning if another
ballot has the team's spelling. So if Jon rates one entry as `Jon` and his own as `John`, both
count.

## Options
| Option | Default | Meaning |
|-|-|-|
| `-o`, `--out DIR` | charts | The folder for the charts. Those that this run makes replace earlier ones, and others are left alone. |
| `--categories LIST` | Fun,Art,Theme | The 1 to 10 categories, in the order of their tables. |
| `--overall LIST` | | Adds a last table and overall.svg, from some of those categories with weights, as in `fun=2,art`. |
| `--rename LIST` | | Corrects voters' names, as in `jon_42=Jonathan,Ana=Anna`. |
| `--min-votes N` | 3 | The votes that an entry needs to be ranked in a category. |
| `--pull N` | 5 | The imaginary votes at the overall mean that each entry is given, from 1 to 1,000,000. |
| `--seed N` | 1 | Chooses the resamples. It never changes a score or a place. |
| `--resamples N` | 1000 | How many times the voters are resampled, from 1 to 100,000. |

The program exits with 2 for a bad option or input, and with 3 if it couldn't write its output.

### Choosing the categories
With `--categories "Fun,Level Design"`, the ballots need a column for each of those two. The second
table and chart are titled `Level Design`, and that chart is saved as level-design.svg.

### Adding an overall ranking
    tmp/main demo/ballots.csv demo/entries.csv --overall "fun=2,art"

This adds a ranking in which fun counts twice as much as art, and theme doesn't count. Each listed
category has a whole weight from 1 to 100, or 1 if there's no `=`. The option can't be used with a
category called Overall. The table and the chart combine the listed categories like this:

- Votes is the fewest that the entry has in any of them. The minimum and the `*` go by that.
- Average and Score are the weighted means of its exact averages and scores. Places and ties are
  exact.
- A resample draws, once for them all, from everyone who answered any of them. A category that draws
  no votes scores every entry alike.
- Each part of a bar is the weighted mean of that rating's shares, however many voted in each.

### Correcting a name
    tmp/main demo/ballots.csv demo/entries.csv --rename "jo=jude,dax=dara"

In each `OLD=NEW` pair, every ballot whose voter is OLD is taken as cast by NEW. So with `Ana=Anna`,
only the latest of Ana's and Anna's ballots for an entry counts. Only a whole name matches, which
leaves `Ana Maria` alone. NEW needn't have ballots already, several OLDs may share it, and the order
of the pairs doesn't matter. The files aren't changed.

A team may list her by either name. She can't vote for it, and that team gets no warning about her.

A mistyped NEW is taken for someone else, whose vote for her team may count. So each NEW that's the
voter of no ballot and is on no team, as the two files are written, gets a line after the other
warnings. That changes no result and no exit code. The limit is that a typo that spells someone
else's name isn't noticed.

    jam-bars: warning: --rename: no voter or member matches "Jonathon"

The run is refused if an item isn't one pair, if a ballot would be refused for one of the names, or
if an OLD is listed twice, is also a NEW or is on no ballot. The limit is that a name with `=` in it
can't be used here.

## What's proved and what's tested
In short, it's proved which ballots count, and that the scores and places follow from them. Reading
the files, matching names, resampling, printing and drawing are only tested.

The proofs start from the ballots and options as they were read, and stop at the results and the
bar's layout. So they take it as given who is the same voter, and who is on a team. `stet prove`
checks the proofs, and `stet test --scripts` runs the tests.

These are proved for every input, of each run that finishes:
- A ballot counts exactly when it's the voter's latest for that entry and isn't for their own team,
  so nobody is counted twice (src/screening.stet). The command ranks just those ballots, with the
  minimum and the pull that you gave (src/main.stet).
- `--rename` corrects the names before any ballot is removed (src/renames.stet):
  - Each ballot by an OLD becomes its NEW's, and nothing else about the ballots changes.
  - A well-formed list is refused exactly when one of its OLDs is on no ballot.
  - No NEW is an OLD, so no pair acts on another's result.
  - Nobody's vote counts for a team that lists any of their names. A NEW is added to a team only if
    the team lists one of its OLDs.
- No two categories share a column, and the overall lists only those categories, each at most once
  (src/categories.stet).
- These hold in a category's results, and in the overall's (src/results.stet, src/wording.stet):
  - Every entry has exactly one row. No two entries have the same title (src/input.stet).
  - A row's count of each rating is the number of counted ballots that gave it to that entry, so a
    skip is in none of them.
  - A category's overall mean is that of all its counted answers, and a score is the formula above,
    applied to that entry's counted answers. An overall score is the exact weighted mean of those.
  - An entry is ranked exactly when it has the minimum of votes, in every listed category for the
    overall. Its place is one more than the number of ranked entries that scored higher, so exact
    ties share a place, and nothing else does.
  - The ranked rows are in order of place, and `=` marks exactly the places that are shared.
  - A row's plausible range is its own entry's, holds its place, and lies between 1 and the number
    of ranked entries.
  - A range's label ends with `*` exactly when its row has fewer than 10 votes, in any listed
    category for the overall, and there's a note to explain that exactly when there's such a row.
    Showing them is only tested.
- An entry's range covers its real place and the middle 90% of its places in the resamples, and is
  no wider than that (src/resampling.stet). What those places are is only tested.
- In a category, a score lies between the entry's average and the mean. Of two equal averages above
  the mean, the one with more votes wins (src/score.stet).
- Whatever the weights, an entry that scores no lower than another in any listed category isn't
  behind it overall, and is ahead if it scores higher in one. So an overall of one category orders
  the entries as that category does (src/weighted.stet).
- In a bar's layout, neutral votes are centered, low ones are to their left and high ones to their
  right. Each part is as wide as its share of the votes, to within 0.02 pixels. Overall, that share
  is the weighted mean of its shares in the categories (src/bar.stet).

The rest is only tested:
- Tests cover reading the options and the files, splitting teams and matching names. That decides
  who is the same voter, who is on a team and who is named in a warning. They also cover which lists
  of categories and weights are refused, that each table is given the ones that were asked for, and
  that a team that spilled into another column is refused.
- They check that swapping a name's apostrophes, or splitting a list across repeats of its option,
  changes no standings or chart. Which characters match an apostrophe, a space or nothing is tried
  for all of Unicode.
- For `--rename`, they cover reading the pairs, which lists of them are well-formed, that their
  order changes no standings or chart, and which NEWs get a warning.
- For a resample, they cover drawing its voters by your seed, adding up their votes, and ranking
  them with your pull and weights. The ranking itself is proved (src/ranking.stet), but not what
  it's handed. They also check that the same ballots and seed give the same output.
- They check that a category's table and chart don't depend on the other categories, and that an
  overall of one category has exactly its rows, ranges included.
- They cover rounding, listing tied and unranked entries by title, how the first line splits the
  removed ballots between replaced ones and own-team votes, and turning the results into text and
  SVG. On random jams, src/model.tests compares a plain model with all of the printed standings, and
  with the bars, places, scores, ranges and mean that it reads back from each saved chart.
- They check that a long title ends before the bars, against widths that were measured in one
  browser, and that a chart's own title and weights fit on it.
- They cover saving, including that each chart is whole after a crash or a disk fault.

Overflow and indexes are checked at run time. Nothing proves that a run can't stop at such a check.

## Rare cases and limits
### Names and titles
A voter's name may have `&` or `and` in it, and is never split. So the voter `R&D` can't vote for
the team `R&D;Sandy` or `Sandy and R&D`. The limit is that nor can a stranger called `R`.

The apostrophes `’`, `‘` and `ʼ` match `'` in names, titles and headings, and in the options too. So
`O’Neil` is `O'Neil`, though `ONeil` isn't. Text is shown as it was written. The limit is that no
other look-alikes match, such as `´` for `'`, or a Cyrillic `а` for `a`.

Invisible characters don't matter in a name, a title or a heading. Those are Unicode's default
ignorable characters, and the control characters that aren't spaces or line breaks. The Braille
blank, U+2800, counts as a space there, and within a team.

Turkish İ and ı don't match i and I. So `IŞIK` and `Işık` are two people, and such a voter can be
counted twice, or for their own team.

### The files
A team that has commas and no quotes spills into the next columns. So a row of the second file is
refused if it has anything visible under a blank heading, anywhere to the right of `team`. The limit
is that a spill into a column that has a heading isn't noticed.

A file is refused if a heading that's needed is there twice, but other headings may repeat. After
the header, a row whose cells are all empty or only spaces is skipped.

### The options
A category's name has 1 to 40 characters, with something visible and no `=`, `/`, `\` or control
character, and isn't `voter`, `entry` or `time`. No two categories may share a column or a file.

If `--categories`, `--overall` or `--rename` is given more than once, its lists are read as one, in
the order given. So `--overall fun=2 --overall art` is `--overall fun=2,art`. The default categories
apply only if there's no `--categories`. Any other option takes the last value that it's given.

A list of categories or weights that begins with a dash has to be joined to its option, as in
`--categories=-x`. A list for `--rename` needn't be.

### The charts
A long title is shortened to end before the bars, and its tooltip has all of it. The viewer picks
the font, so a title's width is an estimate. One with a mark such as U+0489 on each letter can run
under its bar.

### Size
A million ballots for 10,000 entries took 7 seconds and 270 MB on four cores. With ten categories
and an overall of them all, they took 55 seconds and 410 MB. Memory grows by about 16 bytes for each
entry in each resample. On the same ballots, 10,000 renames added 4 seconds. One whose OLD has `&`
or `and` in it costs more, and 1,000 of those added 8 seconds.
