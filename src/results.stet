// Puts together the results of one category or of the overall, in the order that they're shown.
import ./blend { Blend }
import ./categories { Subject }
import ./jam { Ballot, Entry }
import ./measures { Measures, has_minimum, is_blend_of, is_mean_of, is_weighted_score_of, measure }
import ./names { sort_key }
import ./ranking { Rank, Rules }
import ./resampling { PlaceRange, Plan }
import ./score { Fraction }
import ./weighted { Mean }

pub data Results {
  subject: Subject,
  mean: Fraction?,           // This is none for the overall, or if nobody answered the question.
  ranked: List<Ranked>,      // Best first, and by title within a tie.
  unranked: List<Unranked>,  // By title, so that their order doesn't suggest a ranking.
}

pub data Ranked {
  title: Text,
  blend: Blend,
  score: Mean,
  place: Int,
  is_tied: Bool,
  plausible: PlaceRange,
}

pub data Unranked { title: Text, blend: Blend }

// Its place follows from the scores, it's marked as tied just if another row has that place, and
// its range holds that place and only places that exist.
pub spec fn Ranked.is_placed_among(self, all: [Ranked]) -> Bool {
  @place == 1 + all.count(other => other.score.is_above(@score))
    and @is_tied == (all.count(other => other.place == @place) > 1)
    and 1 <= @plausible.best <= @place <= @plausible.worst <= all.size
}

pub spec fn titles_of(ranked: [Ranked], unranked: [Unranked]) -> [Text] {
  ranked.map(row => row.title) + unranked.map(row => row.title)
}

// `counted` holds the ballots that passed screening.
pub fn of(
  counted: [Ballot],
  entries: [Entry],
  subject: Subject,
  rules: Rules,
  plan: Plan,
) -> Results {
  claim result.subject == subject
  claim match subject {
    :category(category) => is_mean_of(result.mean, counted, category)
    :overall(_) => result.mean is none
  }

  // Every entry is shown exactly once.
  claim is_permutation(titles_of(result.ranked, result.unranked), entries.map(entry => entry.title))

  // Each row has the numbers of the entry that it names, and is ranked just if it has enough votes.
  claim every row in result.ranked {
    any at, entry in entries {
      row.title == entry.title
        and is_blend_of(row.blend, counted, subject.criteria(), at)
        and has_minimum(counted, subject.criteria(), at, rules.min_votes)
        and is_weighted_score_of(row.score, counted, subject.criteria(), at, rules.pull)
        and measure(counted, entries.size, subject.criteria(), rules, plan).ranges[at]
          == row.plausible
    }
  }

  claim every row in result.unranked {
    any at, entry in entries {
      row.title == entry.title
        and is_blend_of(row.blend, counted, subject.criteria(), at)
        and not has_minimum(counted, subject.criteria(), at, rules.min_votes)
    }
  }

  claim every row in result.ranked { row.is_placed_among(result.ranked) }
  claim result.ranked.sorted((a, b) => a.place < b.place)

  // Nobody shares a place with a lower score, or is placed behind one that isn't higher.
  claim every a in result.ranked {
    every b in result.ranked { (a.place < b.place) == a.score.is_above(b.score) }
  } by {
    places_follow_scores(result.ranked)
  }

  found = measure(counted, entries.size, subject.criteria(), rules, plan)
  (ranked, unranked) = rows(entries, found)
  spec unsorted = ranked
  sorted = by_place(ranked)
  prove every row in sorted { row.is_placed_among(sorted) } by {
    same_counts(unsorted, found.ranks, row)
  }

  mean = if subject is :category(_) { found.means[0] } else { none }
  Results { subject, mean, ranked: sorted, unranked: by_title(unranked) }
}

spec fn Ranked.rank(self) -> Rank { Rank { score: @score, place: @place } }

fn rows(entries: [Entry], found: Measures) -> (List<Ranked>, List<Unranked>) {
  proved require found.ranks.size == entries.size
    and found.blends.size == entries.size
    and found.ranges.size == entries.size

  claim is_permutation(titles_of(result.0, result.1), entries.map(entry => entry.title))
  claim result.0.map(row => row.rank()) == found.ranks.filter_map(rank => rank)
  claim every row in result.0 {
    any at, entry in entries {
      row.title == entry.title
        and row.blend == found.blends[at]
        and found.ranks[at] == row.rank()
        and found.ranges[at] == row.plausible
    }
  }

  claim every row in result.0 {
    row.is_tied == (found.ranks.count(rank => rank?.place == row.place) > 1)
  }

  claim every row in result.1 {
    any at, entry in entries {
      row.title == entry.title and row.blend == found.blends[at] and found.ranks[at] is none
    }
  }

  holders = holders_by_place(found.ranks)
  var ranked = List<Ranked>(), unranked = List<Unranked>()
  for at, entry in entries {
    invariant is_permutation(titles_of(ranked, unranked), entries[..at].map(each => each.title))

    if found.ranks[at] is some(rank) {
      ranked.push(Ranked {
        title: entry.title,
        blend: found.blends[at],
        score: rank.score,
        place: rank.place,
        is_tied: holders[rank.place] > 1,
        plausible: found.ranges[at] else panic("a ranked entry has a range"),
      })
    } else {
      unranked.push(Unranked { title: entry.title, blend: found.blends[at] })
    }
  }

  (ranked, unranked)
}

// Counts the entries that hold each place.
fn holders_by_place(ranks: [Rank?]) -> Map<Int, Int> {
  claim every place: Int {
    (result.get(place) else 0) == ranks.count(rank => rank?.place == place)
  }

  var holders = Map<Int, Int>()
  for rank in ranks {
    if rank is some(held) { holders.increment(held.place) }
  }

  holders
}

fn by_place(take ranked: List<Ranked>) -> List<Ranked> {
  claim is_permutation(result, old ranked)
  claim result.sorted((a, b) => a.place < b.place)

  ranked.sort_by(row => (row.place, sort_key(row.title)))
  ranked
}

fn by_title(take unranked: List<Unranked>) -> List<Unranked> {
  claim is_permutation(result, old unranked)

  unranked.sort_by(row => sort_key(row.title))
  unranked
}

// Counting among the rows is counting among the ranks that they were made from.
proof fn same_counts(ranked: [Ranked], ranks: [Rank?], row: Ranked) {
  require ranked.map(each => each.rank()) == ranks.filter_map(rank => rank)
  decreases ranks.size

  claim ranked.size == ranking.ranked_count(ranks)
  claim ranked.count(other => other.score.is_above(row.score))
    == ranks.count(other => other is some(theirs) and theirs.score.is_above(row.score))
  claim ranked.count(other => other.place == row.place)
    == ranks.count(rank => rank?.place == row.place)

  if ranks.last() is some(last) {
    same_counts(
      if last is none { ranked } else { ranked[..ranked.size - 1] },
      ranks[..ranks.size - 1],
      row,
    )
  }
}

proof fn places_follow_scores(all: [Ranked]) {
  require every row in all { row.is_placed_among(all) }
  claim every a in all {
    every b in all { (a.place < b.place) == a.score.is_above(b.score) }
  } by {
    // A higher score has fewer rivals, since it's one of the lower score's and not one of its own.
    if a.score.is_above(b.score) {
      has_no_more_rivals(all, a, b)
    } else {
      has_no_more_rivals(all, b, a)
    }
  }
}

// Whoever beats the better score beats the worse one too.
proof fn has_no_more_rivals(all: [Ranked], better: Ranked, worse: Ranked) {
  require not worse.score.is_above(better.score)
  claim all.count(other => other.score.is_above(better.score))
      + Int(all.has(better) and better.score.is_above(worse.score))
    <= all.count(other => other.score.is_above(worse.score))

  if all.last() is some(last) {
    // This is the rule for one rival, which the induction adds up.
    score.stays_above(last.score, better.score, worse.score)
    has_no_more_rivals(all[..all.size - 1], better, worse)
  }
}
