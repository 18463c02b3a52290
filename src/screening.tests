import time { Timestamp }
import ./jam { Rating }
import ./samples { answers }
import ./team { Team }

// Ann made Moth, and Ann and Bo made Kelp.
fn entries() -> List<Entry> {
  [Entry { title: "Moth", team: Team("ann") }, Entry { title: "Kelp", team: Team("ann;bo") }]
}

const moth = 0
const kelp = 1

fn cast(voter: Str, entry: Size, minute: u8, fun: Rating?) -> Ballot {
  Ballot {
    voter: Person(voter),
    entry,
    time: Timestamp.of(Moment.epoch() + 1m * Int(minute)),
    answers: answers([fun]),
  }
}

test "the latest ballot counts, wherever it is in the file" {
  ballots = [cast("cy", moth, 2, 2), cast("cy", moth, 9, 4), cast("cy", moth, 5, 1)]
  expect screen(ballots, entries()) == Screened { counted: [ballots[1]], own_team: 0, replaced: 2 }
}

test "of two ballots with the same time, the lower one counts" {
  ballots = [cast("cy", moth, 2, 5), cast("cy", moth, 2, 1)]
  expect screen(ballots, entries()).counted == [ballots[1]]
}

test "a later skip withdraws the earlier answer" {
  ballots = [cast("cy", moth, 1, 5), cast("cy", moth, 2, none)]
  expect screen(ballots, entries()).counted == [ballots[1]]
}

test "a member may rate any entry but their own" {
  ballots = [
    cast("ann", moth, 1, 5),
    cast("ann", kelp, 1, 5),
    cast("bo", kelp, 1, 5),
    cast("bo", kelp, 2, 5),
    cast("bo", moth, 1, 3),
  ]
  expect screen(ballots, entries()) == Screened { counted: [ballots[4]], own_team: 4, replaced: 0 }
}

test "ballots for another entry, or by another voter, aren't repeats" {
  ballots = [cast("cy", moth, 1, 1), cast("cy", kelp, 2, 2), cast("dee", moth, 3, 3)]
  expect screen(ballots, entries()).counted == ballots
}
