# Notes

## Open questions
SPEC.md is silent on these. Each has the answer that the program uses today.

- **Does a later ballot that skips a question keep the earlier answer?** No. "Only the latest ballot
  counts", so it replaces the whole of the earlier one, and a blank ballot withdraws a vote.
- **Which is latest, when two ballots have the same time?** The one further down the file.
- **Is "the overall mean" one number, or one for each category?** One for each category, over all of
  its counted votes, including those for unranked entries. The minimum is also for each category.
- **How hard is the pull, and what is the minimum?** Five imaginary votes, and three real ones, since
  SPEC.md speaks of ranking an entry that has three. Options change both.
- **What follows a tie?** A gap, as in 1, 2, 2, 4.

## Rules that must always hold
1. I get one say on each entry: my latest ballot, and no other.
2. Nobody's vote for their own team counts.
3. A question that I skipped is no vote at all, and never a low one.
4. A few lucky votes don't beat broad support: a score lies between the entry's own average and the
   overall mean, and more votes move it toward the entry's own.
5. My place is one more than the number of ranked entries that scored higher, so exact ties share it.
   An entry with too few votes is shown, has no place, and takes nobody else's.
6. The bars are honest: low ratings go left, high ones go right, neutral ones straddle the center
   evenly, and each is as wide as its share of the votes.
7. The same ballots and seed give the same ranges, and my range includes my place.
