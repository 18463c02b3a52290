# Reviews

## 2027-01-08, at 650e2a5
One small bug. Nothing was found in the scores, places, ranges, bars or `--rename`.

### Bug: some invisible characters make a second voter, whose own-team vote counts
entries.csv, and then ballots.csv, where `<U+2800>` stands for that one character. It's the Braille
blank, which people paste into forms for an invisible name.

    entry,team
    Moth,Ann
    Kelp,

    voter,entry,time,fun
    Ann,Kelp,2027-01-03T10:00:00Z,3
    Ann<U+2800>,Moth,2027-01-03T10:00:00Z,5
    Bo,Moth,2027-01-03T10:00:00Z,3
    Bo,Kelp,2027-01-03T10:00:00Z,4

Run `tmp/main ballots.csv entries.csv --categories Fun --min-votes 1`.

- **Right:** 3 counted and 1 for the voter's own team, and Kelp wins by 3.381 to 3.278, as it does
  with U+200B there. README.md says that invisible characters don't matter in a name.
- **Seen:** 4 counted, and Moth wins by 3.821 to 3.679, with no warning.

The control characters U+0008, U+001F, U+007F and U+0090 also let that vote count, and `Bo` and
`Bo<U+007F>` each get a say on one entry. A voter named only by one of these five is accepted, as is
a title that's only U+2800, though NOTES.md says that one with nothing visible is refused as blank.

### Gaps for the owner to decide
Each follows from a rule or a limit in README.md or NOTES.md. Each was run, and gave no warning.
1. **A misspelled member is missed if they got their name right once.** With the team `Jon` for Moth,
   `Jon` rates Kelp and `John` rates Moth. John's five counts, and Moth wins. Likewise the voter
   `Ann & Bo` can vote for the team `Ann and Bo`, unreported if Ann and Bo each voted too.
2. **A rename can take away a fair vote** (the open question in NOTES.md). With the team `Ana` and
   `--rename Ana=Anna`, Anna's vote for it is removed, even if that Ana is someone else. So `R=Rob`
   doesn't free a stranger called `R` to vote for the team `R&D` either, though editing the ballots
   would.
3. **A file that's cut off after a row's last comma withdraws a vote.** A last row of
   `Bo,Moth,2027-01-03T10:00:00Z,` with no line break replaces Bo's earlier five with a skip.
4. **A ballot that's dated in the future can't be corrected by voting again.** Bo's 1 from 2072 beats
   the 5 from 2027 below it. That matters only if voters or their clocks set the time.
5. **`IŞIK` and `Işık` are both counted** for one entry. `--rename IŞIK=Işık` mends it, once noticed.

### What was tried
- 1,500 random jams against a separate model in exact fractions, with renames in two orders, joined
  teams, time zones, ties, skips and weights. The counts, tables and the charts' bars all agreed. The
  demo's ranges for Fun matched a separate resampling.
- Odd names, teams, titles, categories, times, ratings and lists of pairs, and each number option at
  its limits. CSV with a byte-order mark, bare CRs, stray quotes, UTF-16 or a repeated header.
- Input from pipes, charts that link to an input or to each other, and six runs into one folder at
  once. No input was overwritten, and the charts were all from one run.
- A million ballots for 10,000 entries took 7 seconds, or 21 with an overall and 8,000 renames.
  10,000 tied entries and a team of 2,000 took about a second each.
- In Chromium, the demo's overall chart, and 31 long titles in various scripts, of which none reached
  the bars. Few fonts were installed, so that says little about Chinese or Korean.
