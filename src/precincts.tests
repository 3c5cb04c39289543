fn hundred_voters() -> Precinct { Precinct.new("a1", "Adams", "North", 100) }

fn Precinct.send(edit self, revision: Count, first: Count, second: Count) -> Outcome {
  @receive(Report { revision, votes: [first, second] }, 2)
}

test "a correction replaces a report, and a late report doesn't replace the correction" {
  var precinct = hundred_voters()
  expect precinct.send(1, 10, 20) == :counted
  expect precinct.send(3, 5, 6) == :counted
  expect precinct.send(2, 30, 40) == :outdated
  expect precinct.send(3, 5, 6) == :duplicate
  expect precinct.counted == Report { revision: 3, votes: [5, 6] } and precinct.held == []
}

test "full turnout counts, and one vote more is held back until it's corrected" {
  var precinct = hundred_voters()
  expect precinct.send(1, 50, 50) == :counted
  expect precinct.send(2, 50, 51) == :over_registered
  expect precinct.counted?.revision == 1 and precinct.held.map(held => held.revision) == [2]
  expect precinct.send(2, 50, 49) == :counted
  expect precinct.held == []
}

test "votes whose sum would overflow are held back" {
  var precinct = hundred_voters()
  expect precinct.send(0, Int.max_value(), Int.max_value()) == :over_registered
  expect precinct.counted is none and precinct.held.map(held => held.revision) == [0]
}

test "held reports stay held, and don't block a sound older one" {
  var precinct = hundred_voters()
  expect precinct.send(4, 900, 0) == :over_registered
  expect precinct.send(3, 800, 0) == :over_registered
  expect precinct.send(2, 80, 0) == :counted
  expect precinct.held
    == [Report { revision: 3, votes: [800, 0] }, Report { revision: 4, votes: [900, 0] }]
}

test "other votes under the counted revision are held back until a higher revision" {
  var precinct = hundred_voters()
  _ = precinct.send(1, 10, 20)
  expect precinct.send(1, 20, 10) == :conflicting
  expect precinct.send(1, 10, 20) == :duplicate
  expect precinct.counted?.votes == [10, 20] and precinct.held.map(held => held.votes) == [[20, 10]]
  _ = precinct.send(2, 20, 10)
  expect precinct.held == []
}

test "if two held reports of one revision are released, the second is held as a conflict" {
  var precinct = hundred_voters()
  _ = precinct.send(1, 60, 50)
  _ = precinct.send(1, 50, 60)
  precinct.set_registered(110, 2)
  expect precinct.counted?.votes == [60, 50] and precinct.held.map(held => held.votes) == [[50, 60]]
}

test "after a withdrawal, only a higher revision is counted" {
  var precinct = hundred_voters()
  _ = precinct.send(2, 10, 20)
  precinct.withdraw(3)
  expect precinct.counted is none and precinct.changed_in == 3

  withdrawn = copy precinct
  expect precinct.send(2, 10, 20) == :repeats_withdrawn
  expect precinct.send(1, 500, 6) == :stale_and_oversized
  expect precinct.send(2, 500, 6) == :stale_and_oversized
  precinct.withdraw(4)
  expect precinct == withdrawn

  expect precinct.send(3, 10, 20) == :counted
  expect precinct.counted?.revision == 3 and precinct.withdrawn is none
}

test "other votes under a withdrawn revision are held back until a higher revision" {
  var precinct = hundred_voters()
  _ = precinct.send(1, 10, 20)
  precinct.withdraw(3)
  expect precinct.send(1, 20, 10) == :reused_revision
  expect precinct.counted is none and precinct.held.map(held => held.votes) == [[20, 10]]
  _ = precinct.send(2, 20, 10)
  expect precinct.held == []
}

test "a lower revision than the withdrawn one is held back, whatever its votes and the voters" {
  var precinct = hundred_voters()
  _ = precinct.send(3, 10, 20)
  precinct.withdraw(3)
  expect precinct.send(1, 5, 6) == :behind_withdrawal
  expect precinct.send(2, 10, 20) == :behind_withdrawal
  precinct.set_registered(120, 4)
  expect precinct.send(4, 500, 6) == :over_registered
  expect precinct.counted is none and precinct.held.map(held => held.revision) == [1, 2, 4]
  _ = precinct.send(4, 5, 6)
  expect precinct.held == []
}

test "a withdrawal keeps the held reports, and more voters only release a newer one" {
  var precinct = hundred_voters()
  for (revision, votes) in [(1, 10), (1, 20), (2, 110)] { _ = precinct.send(revision, votes, 0) }
  held = copy precinct.held
  precinct.withdraw(3)
  precinct.set_registered(109, 4)
  expect precinct.counted is none and precinct.held == held and held.size == 2
  precinct.set_registered(110, 5)
  expect precinct.counted?.revision == 2 and precinct.held == []
}

test "with no counted report, a withdrawal does nothing, and revision 0 still counts" {
  var precinct = hundred_voters()
  precinct.withdraw(2)
  expect precinct == hundred_voters()
  expect precinct.send(0, 1, 2) == :counted
}

fn Precinct.reasons(self) -> List<HoldReason> { @held.map(report => @why_held(report)) }

test "the reason that a report is held follows the voters and a withdrawal" {
  var precinct = hundred_voters()
  for (revision, votes) in [(2, 10), (2, 60), (3, 200)] { _ = precinct.send(revision, votes, 0) }
  expect precinct.reasons() == [:revision_counted, :too_few_voters]
  precinct.set_registered(50, 3)
  expect precinct.reasons() == [:too_few_voters, :too_few_voters]

  precinct.withdraw(4)
  precinct.set_registered(100, 5)
  _ = precinct.send(1, 60, 0)
  expect precinct.reasons() == [:newer_withdrawn(2), :revision_withdrawn, :too_few_voters]
  precinct.set_registered(50, 6)
  expect precinct.reasons() == [:newer_withdrawn(2), :too_few_voters, :too_few_voters]

  shown = Figures { registered: 200, counted: none, withdrawn_revision: 2, changed_in: 7 }
  expect precinct.restored(shown).reasons()
    == [:newer_withdrawn(2), :revision_withdrawn, :kept_by_restore]
}

type Revision = Int where 0 <= it <= 4
type Votes = Int where 48 <= it <= 52

// A batch is sent again after a crash, so a repeat has to be harmless.
test "receiving a batch twice is the same as receiving it once" (batch: List<(Revision, Votes)>) {
  var precinct = hundred_voters()
  for (revision, votes) in batch { _ = precinct.send(revision, votes, 50) }
  once = copy precinct
  for (revision, votes) in batch { _ = precinct.send(revision, votes, 50) }
  expect precinct == once
}

test "correcting the voters afterward counts what the right number would have all along" (
  batch: List<(Revision, Votes)>,
) {
  var early = hundred_voters(), late = hundred_voters()
  early.set_registered(101, 2)
  for at, (revision, votes) in batch {
    own_revision = revision * batch.size + at  // Of two with one revision, the first to fit counts.
    _ = early.send(own_revision, votes, 50)
    _ = late.send(own_revision, votes, 50)
  }

  late.set_registered(101, 2)
  expect late == early
}
