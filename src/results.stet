// Puts together one category's results, in the order that they're shown.
import unicode
import ./jam { Ballot, Category, Entry }
import ./ranking { Rules }
import ./score { Fraction }
import ./tally { Tally }

pub data Results {
  category: Category,
  mean: Fraction?,           // This is none if nobody answered the question.
  ranked: List<Ranked>,      // Best first, and by title within a tie.
  unranked: List<Unranked>,  // By title, so that their order doesn't suggest a ranking.
}

pub data Ranked { title: Text, tally: Tally, score: Fraction, place: Int, is_tied: Bool }
pub data Unranked { title: Text, tally: Tally }

// `counted` holds the ballots that passed screening.
pub fn of_category(
  counted: [Ballot],
  entries: [Entry],
  category: Category,
  rules: Rules,
) -> Results {
  tallies = tally.tallies(counted, category, entries.size)
  totals = tallies.map(each => each.totals())
  ranks = ranking.ranks(totals, rules)

  var holders = Map<Int, Int>()
  for place in ranks.filter_map(rank => rank?.place) { holders.increment(place) }

  var ranked = List<Ranked>(), unranked = List<Unranked>()
  for at, entry in entries {
    if ranks[at] is some(rank) {
      ranked.push(Ranked {
        title: entry.title,
        tally: tallies[at],
        score: rank.score,
        place: rank.place,
        is_tied: holders[rank.place] > 1,
      })
    } else {
      unranked.push(Unranked { title: entry.title, tally: tallies[at] })
    }
  }

  ranked.sort_by(row => (row.place, unicode.name_key(row.title)))
  unranked.sort_by(row => unicode.name_key(row.title))
  Results { category, mean: ranking.overall(totals).average(), ranked, unranked }
}

pub fn Ranked.place_label(self) -> Text {
  if @is_tied { "={@place}" } else { "{@place}" }
}

// What's shown for a number that an entry doesn't have.
pub const absent = "–"

pub fn average_label(votes: Tally) -> Text {
  if votes.totals().average() is some(average) { "{average.rounded()}" } else { absent }
}
