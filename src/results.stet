// Puts together one category's results, in the order that they're shown.
import unicode
import ./jam { Ballot, Category, Entry }
import ./ranking { Rules }
import ./resampling { PlaceRange, Plan }
import ./score { Fraction }
import ./tally { Tally }

pub data Results {
  category: Category,
  mean: Fraction?,           // This is none if nobody answered the question.
  ranked: List<Ranked>,      // Best first, and by title within a tie.
  unranked: List<Unranked>,  // By title, so that their order doesn't suggest a ranking.
}

pub data Ranked {
  title: Text,
  tally: Tally,
  score: Fraction,
  place: Int,
  is_tied: Bool,
  plausible: PlaceRange,
}

pub data Unranked { title: Text, tally: Tally }

// `counted` holds the ballots that passed screening.
pub fn of_category(
  counted: [Ballot],
  entries: [Entry],
  category: Category,
  rules: Rules,
  plan: Plan,
) -> Results {
  tallies = tally.tallies(counted, category, entries.size)
  totals = tallies.map(each => each.totals())
  ranks = ranking.ranks(totals, rules)
  ranges = resampling.plausible_places(counted, category, ranks, rules.pull, plan)

  var holders = Map<Int, Int>()
  for place in ranks.filter_map(rank => rank?.place) { holders.increment(place) }

  var ranked = List<Ranked>(), unranked = List<Unranked>()
  for at, entry in entries {
    if ranks[at] is some(rank) {
      ranked.push(Ranked {
        title: entry.title,
        tally: tallies[at],
        score: rank.score,
        place: rank.place,
        is_tied: holders[rank.place] > 1,
        plausible: ranges[at] else panic("a ranked entry has a range"),
      })
    } else {
      unranked.push(Unranked { title: entry.title, tally: tallies[at] })
    }
  }

  ranked.sort_by(row => (row.place, unicode.name_key(row.title)))
  unranked.sort_by(row => unicode.name_key(row.title))
  Results { category, mean: ranking.overall(totals).average(), ranked, unranked }
}

pub fn Ranked.place_label(self) -> Text {
  if @is_tied { "={@place}" } else { "{@place}" }
}

pub fn Ranked.plausible_label(self) -> Text {
  PlaceRange { best, worst } = @plausible
  if best == worst { "{best}" } else { "{best}–{worst}" }
}

// What's shown for a number that an entry doesn't have.
pub const absent = "–"

pub fn average_label(votes: Tally) -> Text {
  if votes.totals().average() is some(average) { "{average.rounded()}" } else { absent }
}
