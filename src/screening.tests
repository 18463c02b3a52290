import ./samples { cast }
import ./team { Team }

// Ann made Moth, and Ann and Bo made Kelp.
fn entries() -> List<Entry> {
  [Entry { title: "Moth", team: Team("ann") }, Entry { title: "Kelp", team: Team("ann;bo") }]
}

const moth = 0
const kelp = 1

test "the latest ballot counts, wherever it is in the file" {
  ballots = [
    cast("cy", moth, [2], minute: 2),
    cast("cy", moth, [4], minute: 9),
    cast("cy", moth, [1], minute: 5),
  ]
  expect screen(ballots, entries()) == Screened { counted: [ballots[1]], own_team: 0, replaced: 2 }
}

test "of two ballots with the same time, the lower one counts" {
  ballots = [cast("cy", moth, [5], minute: 2), cast("cy", moth, [1], minute: 2)]
  expect screen(ballots, entries()).counted == [ballots[1]]
}

test "a later skip withdraws the earlier answer" {
  ballots = [cast("cy", moth, [5], minute: 1), cast("cy", moth, [none], minute: 2)]
  expect screen(ballots, entries()).counted == [ballots[1]]
}

test "a member may rate any entry but their own" {
  ballots = [
    cast("ann", moth, [5], minute: 1),
    cast("ann", kelp, [5], minute: 1),
    cast("bo", kelp, [5], minute: 1),
    cast("bo", kelp, [5], minute: 2),
    cast("bo", moth, [3], minute: 1),
  ]
  expect screen(ballots, entries()) == Screened { counted: [ballots[4]], own_team: 4, replaced: 0 }
}

test "ballots for another entry, or by another voter, aren't repeats" {
  ballots = [
    cast("cy", moth, [1], minute: 1),
    cast("cy", kelp, [2], minute: 2),
    cast("dee", moth, [3], minute: 3),
  ]
  expect screen(ballots, entries()).counted == ballots
}
