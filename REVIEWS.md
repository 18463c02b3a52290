# Reviews

## 2027-01-08, at 650e2a5
One small bug. Nothing was found in the scores, places, ranges, bars or `--rename`.

### Bug: some invisible characters make a second voter, whose own-team vote counts
entries.csv, and then ballots.csv, where `<U+2800>` stands for that one character. It's the Braille
blank, which people paste into forms for an invisible name.

    entry,team
    Moth,Ann
    Kelp,

    voter,entry,time,fun
    Ann,Kelp,2027-01-03T10:00:00Z,3
    Ann<U+2800>,Moth,2027-01-03T10:00:00Z,5
    Bo,Moth,2027-01-03T10:00:00Z,3
    Bo,Kelp,2027-01-03T10:00:00Z,4

Run `tmp/main ballots.csv entries.csv --categories Fun --min-votes 1`.

- **Right:** 3 counted and 1 for the voter's own team, and Kelp wins by 3.381 to 3.278, as it does
  with U+200B there. README.md says that invisible characters don't matter in a name.
- **Seen:** 4 counted, and Moth wins by 3.821 to 3.679, with no warning.

The control characters U+0008, U+001F, U+007F and U+0090 also let that vote count, and `Bo` and
`Bo<U+007F>` each get a say on one entry. A voter named only by one of these five is accepted, as is
a title that's only U+2800, though NOTES.md says that one with nothing visible is refused as blank.

### Gaps for the owner to decide
Each follows from a rule or a limit in README.md or NOTES.md. Each was run, and gave no warning.
1. **A misspelled member is missed if they got their name right once.** With the team `Jon` for Moth,
   `Jon` rates Kelp and `John` rates Moth. John's five counts, and Moth wins. Likewise the voter
   `Ann & Bo` can vote for the team `Ann and Bo`, unreported if Ann and Bo each voted too.
2. **A rename can take away a fair vote** (the open question in NOTES.md). With the team `Ana` and
   `--rename Ana=Anna`, Anna's vote for it is removed, even if that Ana is someone else. So `R=Rob`
   doesn't free a stranger called `R` to vote for the team `R&D` either, though editing the ballots
   would.
3. **A file that's cut off after a row's last comma withdraws a vote.** A last row of
   `Bo,Moth,2027-01-03T10:00:00Z,` with no line break replaces Bo's earlier five with a skip.
4. **A ballot that's dated in the future can't be corrected by voting again.** Bo's 1 from 2072 beats
   the 5 from 2027 below it. That matters only if voters or their clocks set the time.
5. **`IŞIK` and `Işık` are both counted** for one entry. `--rename IŞIK=Işık` mends it, once noticed.

### What was tried
- 1,500 random jams against a separate model in exact fractions, with renames in two orders, joined
  teams, time zones, ties, skips and weights. The counts, tables and the charts' bars all agreed. The
  demo's ranges for Fun matched a separate resampling.
- Odd names, teams, titles, categories, times, ratings and lists of pairs, and each number option at
  its limits. CSV with a byte-order mark, bare CRs, stray quotes, UTF-16 or a repeated header.
- Input from pipes, charts that link to an input or to each other, and six runs into one folder at
  once. No input was overwritten, and the charts were all from one run.
- A million ballots for 10,000 entries took 7 seconds, or 21 with an overall and 8,000 renames.
  10,000 tied entries and a team of 2,000 took about a second each.
- In Chromium, the demo's overall chart, and 31 long titles in various scripts, of which none reached
  the bars. Few fonts were installed, so that says little about Chinese or Korean.

## 2027-01-08, again, at 960b2c2
One cosmetic bug. Nothing was found in the counts, places, ranges, warnings or saving. No code has
changed since the review above, so its bug and gaps are still open.

### Bug: a title in "glitch text" runs under its bar
The title is `Glitch in the Attic` with the combining mark U+0489 after each character, a style that
people paste from fancy-text sites.

    python3 -c '
    t = "".join(c + "\u0489" for c in "Glitch in the Attic")
    print(f"entry,team\n{t},", file=open("entries.csv", "w"))
    print(f"voter,entry,time,fun\nAnn,{t},2027-01-03T10:00:00Z,1", file=open("ballots.csv", "w"))'
    tmp/main ballots.csv entries.csv --categories Fun --min-votes 1

Open charts/fun.svg in Chromium.

- **Right:** the title ends before the bars, whole or shortened. NOTES.md says that it does, by a
  generous estimate of its width.
- **Seen:** it isn't shortened, and its last 81 pixels, with all of `Attic`, are hidden under the bar.
  `Do Not Open the Door in the Cellar` overruns by 167 pixels. U+0488 does the same.

The fonts were Liberation Sans and DejaVu Sans, which has both marks. Others may differ. The same
titles fit when they're plain, or struck through with U+0336.

### More gaps for the owner to decide
Each was run, and gave no warning. The first two changed the winner.
1. **A member who spills into the next column is off the team.** `Moth,Ann,Bo` is refused under the
   header `entry,team`, but not under `entry,team,`, which a spreadsheet would write on saving that
   file. Bo is then ignored, and Bo's five for Moth counts.
2. **A mistyped NEW isn't noticed.** With the team `Jonathan` and `--rename jon_42=Jonathon`, jon_42's
   own-team vote counts. There's no warning if he also cast a ballot as Jonathan.
3. **A phone's apostrophe makes a second voter.** `O'Neil` and `O’Neil` each get a say on one entry.
4. **Two stray quotes in an ignored column swallow the ballots between them,** if the export doesn't
   escape quotes. With the comment `"great` on one row and `runs on my 27"` two rows down, four
   ballots are read as two. It's valid CSV, and only the total shows it.
5. **A second `--overall` or `--categories` replaces the first,** though a second `--rename` adds to
   it. So `--overall fun=2 --overall art` ranks by art alone, as the table's title does say.
6. **Flags that differ only in invisible characters match.** `Tom` with England's flag and `Tom` with
   Scotland's are one voter, so one's ballot replaces the other's.

### What was tried
- 1,511 ranges from 300 small jams, overall and in a category with many skips, against the exact odds
  over every possible draw of voters. All agreed, to within sampling error. The demo's output was the
  same on one, two and four cores.
- The warnings and the three counts of 3,000 random jams against a separate model, with `&` and `and`
  in teams, voters and both sides of a rename, and with odd case, spaces and accents. All agreed.
- In Chromium, long titles made of each of 18,224 characters. Only 160 overran, and those that were
  looked at were lone Korean jamo, which no installed font has. Emoji, right-to-left text, markup and
  control characters in titles, and overlaps between labels for 3 to 12,000 entries. The only overlap
  was of a range such as `10343–11998*` with its score.
- 32 odd category names as files, odd `--out` paths, a folder, pipe or link in a chart's place, a limit
  on file size, and closed output. Of 200 runs that were sent a signal to stop at a random moment, none
  left a partial chart, and one more run mended the mix of old and new.
- Names and titles of 50,000 characters, teams of 10,000 `&`, 2,000 columns, and a million ballots from
  one voter each took under a second. 100,000 resamples took 17 seconds and 2 GB for 2,000 entries in
  one category, and 78 seconds for 500 entries in ten categories and their overall.
