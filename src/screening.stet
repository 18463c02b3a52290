// Decides which ballots count.
import ./jam { Ballot, Entry }
import ./names { Person }

pub data Screened {
  counted: List<Ballot>,
  own_team: Size,  // How many were removed as votes for one's own team, including their repeats.
  replaced: Size,  // How many of the rest were removed because the voter cast a later one.
}

spec fn is_same_choice(a: Ballot, b: Ballot) -> Bool { a.voter == b.voter and a.entry == b.entry }

// Whether no other ballot by this voter for this entry is later. Of two with the same time, the one
// that's further down the file is later.
spec fn is_latest(ballots: [Ballot], at: Int) -> Bool {
  0 <= at < ballots.size and every other_at, other in ballots {
    if is_same_choice(other, ballots[at]) {
      other.time < ballots[at].time or (other.time == ballots[at].time and other_at <= at)
    }
  }
}

pub fn screen(ballots: [Ballot], entries: [Entry]) -> Screened {
  require every ballot in ballots { ballot.entry < entries.size }

  // A ballot counts exactly when it's the latest, and isn't for the voter's own team.
  claim every ballot in result.counted {
    not entries[ballot.entry].team.has(ballot.voter)
      and any at in 0..ballots.size { ballots[at] == ballot and is_latest(ballots, at) }
  }

  claim every at, ballot in ballots {
    if is_latest(ballots, at) and not entries[ballot.entry].team.has(ballot.voter) {
      result.counted.has(ballot)
    }
  }

  // Nobody gets two says on one entry, and no ballot goes missing from the totals.
  claim every i, a in result.counted {
    every j, b in result.counted { i == j or not is_same_choice(a, b) }
  }

  claim result.counted.size + result.own_team + result.replaced == ballots.size

  latest = latest_positions(ballots)
  var counted = List<Ballot>(), own_team = 0, replaced = 0
  for at, ballot in ballots {
    invariant every kept in counted {
      kept.entry < entries.size
        and not entries[kept.entry].team.has(kept.voter)
        and any i in 0..at { ballots[i] == kept and is_latest(ballots, i) }
    }

    if entries[ballot.entry].team.has(ballot.voter) {
      own_team += 1
    } else if latest.get((ballot.voter, ballot.entry)) == at {
      counted.push(ballot)
    } else {
      replaced += 1
    }
  }

  Screened { counted, own_team, replaced }
}

// Finds each voter's latest ballot for each entry.
fn latest_positions(ballots: [Ballot]) -> Map<(Person, Size), Size> {
  claim every at, ballot in ballots {
    (result.get((ballot.voter, ballot.entry)) == at) == is_latest(ballots, at)
  }

  var latest = Map<(Person, Size), Size>()
  for at, ballot in ballots {
    invariant every key, best in latest {
      best < at and key == (ballots[best].voter, ballots[best].entry)
    }

    invariant every i in 0..at {
      latest.get((ballots[i].voter, ballots[i].entry)) is some(best)
        and (ballots[i].time < ballots[best].time
          or (ballots[i].time == ballots[best].time and i <= best))
    }

    choice = (ballot.voter, ballot.entry)
    if latest.get(choice) is some(rival) and ballots[rival].time > ballot.time { continue }
    latest[choice] = at
  }

  latest
}
