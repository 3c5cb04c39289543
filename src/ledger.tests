import ./precincts { Figures, WithdrawnReport }
import ./samples { delivery, house, in_contest, levy, small_ledger, whole_ballot }

test "a batch makes one new root, and only if something in it is counted" {
  var ledger = small_ledger()
  expect ledger.receive([delivery(0, 1, 5, 6), delivery(3, 1, 7, 8)]) == [:counted, :counted]
  expect ledger.root == 2
  expect ledger.main().precincts.map(precinct => precinct.changed_in) == [2, 1, 1, 2]
  expect ledger.main().areas().map(area => area.votes) == [[12, 14], [5, 6], [7, 8], [5, 6], [7, 8]]

  expect ledger.receive([delivery(0, 1, 5, 6), delivery(1, 1, 99, 2)])
    == [:duplicate, :over_registered]
  expect ledger.receive([]) == []
  expect ledger.root == 2
}

type Position = Int where 0 <= it <= 3
type Votes = Int where 0 <= it <= 70

test "the counts don't depend on the order of arrival" (reports: List<(Position, Votes, Votes)>) {
  var batch = List<Delivery>()
  for revision, (precinct, ada, bo) in reports { batch.push(delivery(precinct, revision, ada, bo)) }

  var in_order = small_ledger(), backward = small_ledger()
  _ = in_order.receive(batch)
  _ = backward.receive(batch.reversed())
  expect in_order.main().precincts == backward.main().precincts
}

test "a lead that changes and changes back inside one batch was never published" {
  var ledger = small_ledger()
  _ = ledger.receive([delivery(0, 1, 9, 1)])
  ledger.acknowledge([1, 2, 3])
  _ = ledger.receive([delivery(0, 2, 1, 9), delivery(0, 3, 8, 1)])
  expect ledger.root == 3 and ledger.unacknowledged == []
}

type Few = Int where 0 <= it <= 3

type Step =
  | report(precinct: Position, revision: Few, ada: Few, bo: Few)
  | withdraw(precinct: Position)
  | acknowledge_oldest

table Place | title: Str       | members: [Int] {
  total     | "total"          | [0, 1, 2, 3]
  adams     | "county Adams"   | [0, 1]
  brown     | "county Brown"   | [2, 3]
  north     | "district North" | [0, 2]
  south     | "district South" | [1, 3]
}

// A precinct in the model is its revision, Ada's votes and Bo's.
fn model_leaders(counts: [(Int, Int, Int)], place: Place) -> List<Size> {
  ada = place.members.sum(at => counts[at].1)
  bo = place.members.sum(at => counts[at].2)
  if ada > bo { [0] } else if bo > ada { [1] } else if ada > 0 { [0, 1] } else { [] }
}

test "the list of changes matches a plain model" (steps: List<Step>) {
  var ledger = small_ledger(), counts = List.filled(4, (-1, 0, 0))
  var expected = List<Text>(), raised = 0, acknowledged = 0
  for step in steps {
    earlier = copy counts
    match step {
      :report(precinct, revision, ada, bo) => {
        // With these factors, some reports are too large, and ties are still common.
        _ = ledger.receive([delivery(precinct, revision, ada * 20, bo * 20)])
        if revision > counts[precinct].0 and ada + bo <= 5 {
          counts[precinct] = (revision, ada, bo)
        }
      }
      :withdraw(precinct) => {
        _ = ledger.withdraw(["a1", "a2", "b1", "b2"][precinct], none)
        counts[precinct] = (counts[precinct].0, 0, 0)
      }
      :acknowledge_oldest => if acknowledged < raised {
        acknowledged += 1
        ledger.acknowledge([acknowledged])
      }
    }

    for place in Place.all {
      (before, after) = (model_leaders(earlier, place), model_leaders(counts, place))
      if before == after { continue }
      raised += 1
      expected.push("{raised} {place.title} {before} {after}")
    }

    expect expected[acknowledged..] == ledger.unacknowledged.map(change => {
      "{change.number} {change.area.text()} {change.before} {change.after}"
    })
  }
}

// Carries a backup on to what this ledger's root shows.
fn Ledger.restore_from(self, backup: Ledger) -> Ledger {
  ballot = @contests.map(contest => {
    start = backup.contest(contest.name) else contest
    start.restored(contest.precincts.map(precinct => Figures {
      registered: precinct.registered,
      counted: precinct.counted,
      withdrawn_revision: precinct.withdrawn?.revision,
      changed_in: precinct.changed_in,
    }))
  })

  backup.restored(@root, ballot)
}

test "a backup's held reports stay held, unless one as new or newer has been counted since" {
  var ledger = small_ledger()
  _ = ledger.receive([
    delivery(0, 1, 5, 6),
    delivery(0, 1, 6, 5),  // a conflict, which a correction of the voters doesn't settle
    delivery(1, 1, 5, 6),
    delivery(1, 1, 6, 5),  // one that a correction does
    delivery(2, 1, 200, 0),
    delivery(2, 2, 200, 0),
    delivery(2, 3, 200, 0),
    delivery(3, 1, 200, 0),
  ])

  backup = copy ledger
  ledger.set_registered("a1", 150)
  _ = ledger.receive([delivery(1, 2, 1, 1), delivery(2, 2, 1, 1)])
  restored = ledger.restore_from(backup)
  expect restored.main().precincts.map(precinct => precinct.held.map(held => Int(held.revision)))
    == [[1], [], [3], [1]]
  expect restored.main().precincts == ledger.main().precincts
}

test "a withdrawal since the backup settles only the held reports that its count did" {
  var ledger = small_ledger()
  _ = ledger.receive([
    delivery(0, 1, 5, 6),
    delivery(0, 1, 6, 5),  // a conflict, which a withdrawal doesn't settle
    delivery(1, 1, 200, 0),
    delivery(1, 2, 200, 0),
    delivery(1, 3, 200, 0),
  ])

  backup = copy ledger
  _ = ledger.receive([delivery(1, 2, 1, 1)])
  for id in ["a1", "a2"] { _ = ledger.withdraw(id, none) }
  restored = ledger.restore_from(backup).main().precincts
  expect restored.map(precinct => precinct.held.map(held => Int(held.revision)))
    == [[1], [3], [], []]
  expect restored[0] == ledger.main().precincts[0]
  expect restored[1].withdrawn == WithdrawnReport { revision: 2, votes: none }
}

// A root that's `unpublished` is saved just before the ledger is lost. Editors are never shown its
// changes, but a restore from an older root leaves room for them, so their numbers count as given.
type Event =
  | report(Position, Few, Few)
  | add_contest
  | restore(roots_back: Few, unpublished: (Position, Few)?)

// Returns the same report for each contest, so that a root can list as many changes as possible.
fn Ledger.everywhere(self, sent: Delivery) -> List<Delivery> {
  List.filled_by(@contests.size, contest => in_contest(contest, sent))
}

test "however often a site is restored, and from whichever backup, no number is given twice" (
  events: List<Event>,
) {
  var ledger = small_ledger(), backups: List<Ledger> = [small_ledger()]
  var given = Map<Int, LeaderChange>(), restored_root = 0, forgotten = Set<Int>()
  for revision, event in events {
    match event {
      :report(precinct, ada, bo) => {
        listed = ledger.unacknowledged.size
        _ = ledger.receive(ledger.everywhere(delivery(precinct, revision, ada, bo)))
        for change in ledger.unacknowledged[listed..] {
          expect not given.has(change.number) or forgotten.swap_remove(change.number)
          given[change.number] = change
        }
      }
      :add_contest =>
        ledger.add_contests([Listing { ..ledger.main().listing(), name: "{revision}" }])
      :restore(roots_back, unpublished) => {
        older = backups.filter(backup => backup.root < ledger.root)
        backup = older.get(older.size - 1 - roots_back) else continue
        var lost = copy ledger
        if unpublished is some((precinct, bo)) {
          _ = lost.receive(lost.everywhere(delivery(precinct, revision, 0, bo * 20)))
        }

        for change in lost.unacknowledged[ledger.unacknowledged.size..] {
          given[change.number] = change

          // Nothing tells this restore from the one before it, so a later root may reuse these.
          if restored_root == ledger.root { forgotten.add(change.number) }
        }

        ledger = ledger.restore_from(backup)
        restored_root = ledger.root
        for change in ledger.unacknowledged[backup.unacknowledged.size..] {
          expect given.get_or_insert(change.number, change) == change
        }
      }
    }

    backups.push(ledger)
  }
}

test "a contest starts with its own precincts, their voters as corrected, and no reports" {
  var ledger = small_ledger()
  _ = ledger.receive([delivery(0, 1, 5, 6), delivery(2, 1, 200, 0)])
  ledger.set_registered("b1", 150)
  was = copy ledger
  ledger.add_contests([house(), levy()])
  expect ledger.root == 4 and ledger.main() == was.main()
  expect ledger.unacknowledged == was.unacknowledged

  added = ledger.contests[1..].flat_map(contest => contest.precincts)
  expect added.map(precinct => "{precinct.id} {precinct.registered} {precinct.changed_in}")
    == ["a1 100 4", "b1 150 4", "a1 100 4", "a2 100 4"]
  expect added.all(precinct => precinct.counted is none and precinct.held == [])
}

test "a contest that's there already is skipped, and makes no root" {
  var ledger = whole_ballot()
  ledger.add_contests([levy(), house()])
  ledger.add_contests([])
  expect ledger == whole_ballot()
}

test "one bad contest refuses them all" {
  nowhere = AreaName { division: :county, id: "North" }
  (listing, reason) = each(
    (Listing { ..levy(), name: "main" }, BadListing.named_main),
    (whole_ballot().main().listing(), BadListing.named_main),
    (Listing { ..levy(), name: "bond", covers: nowhere }, BadListing.unknown_area(nowhere)),
    (Listing { ..levy(), covers: house().covers }, BadListing.altered("levy")),
    (Listing { ..levy(), candidates: ["No", "Yes"] }, BadListing.altered("levy")),
  )

  var ledger = whole_ballot(), refused: BadListing? = none
  ledger.add_contests([Listing { ..house(), name: "senate" }, listing]) catch e { refused = e }
  expect refused == reason and ledger == whole_ballot()
}

test "each contest has its own revisions, held reports and leaders" {
  var ledger = whole_ballot()
  outcomes = ledger.receive([
    in_contest(2, delivery(0, 9, 0, 100)),
    in_contest(1, delivery(0, 5, 101, 0)),
    delivery(0, 1, 100, 0),
  ])

  expect outcomes == [:counted, :over_registered, :counted] and ledger.root == 3
  expect ledger.unacknowledged.map(change => "{change.number} {change.contest} {change.after}")
    == ["1 main [0]", "2 main [0]", "3 main [0]", "4 levy [1]", "5 levy [1]", "6 levy [1]"]
}

test "a correction of the voters reaches every contest there, in one root" {
  var ledger = whole_ballot()
  _ = ledger.receive([
    delivery(2, 1, 60, 50),
    in_contest(1, delivery(1, 1, 0, 105)),
    in_contest(1, delivery(1, 2, 0, 110)),
    in_contest(1, delivery(1, 3, 0, 111)),
  ])

  ledger.set_registered("b1", 110)
  b1 = [ledger.main().precincts[2], ledger.contests[1].precincts[1]]
  expect b1.map(precinct => (Int(precinct.registered), precinct.counted?.votes.sum()))
    == [(110, some(110)), (110, some(110))]
  expect ledger.root == 3 and ledger.contests[2] == whole_ballot().contests[2]
}

test "votes in any one contest can refuse a correction, and those of several aren't added up" {
  var ledger = whole_ballot()
  _ = ledger.receive([delivery(0, 1, 40, 30), in_contest(2, delivery(0, 1, 50, 45))])
  was = copy ledger
  expect ledger.set_registered("a1", 94) fails :outvoted("levy")
  expect ledger.set_registered("z9", 100) fails :unknown_precinct
  expect ledger == was
  ledger.set_registered("a1", 95)
  expect ledger.contests.all(contest => contest.precincts[0].registered == 95)
}

// That election at root 3, where a1 has reported in main and levy, and b1 in house.
fn reported_ballot() -> Ledger {
  var ledger = whole_ballot()
  _ = ledger.receive([
    in_contest(2, delivery(0, 4, 0, 0)),
    in_contest(1, delivery(1, 1, 5, 6)),
    delivery(0, 2, 5, 6),
  ])

  ledger
}

test "a withdrawal reaches the named contest, or each one that counts a report, in one root" {
  var ledger = reported_ballot()
  only = each<Str?>(none, "main", "levy")
  reports = [
    ContestRevision { contest: "main", revision: 2 },
    ContestRevision { contest: "levy", revision: 4 },
  ].filter(report => only is none or only == report.contest)
  expect ledger.withdraw("a1", only) == reports and ledger.root == 4
  for at, was in reported_ballot().contests {
    expect (ledger.contests[at] != was) == reports.any(report => report.contest == was.name)
  }
}

test "with nothing to withdraw, or a name that's wrong, the ledger stays as it was" {
  var ledger = reported_ballot()
  expect ledger.withdraw("a2", none) == [] and ledger.withdraw("a1", "house") == []
  expect ledger.withdraw("z9", none) fails :unknown_precinct
  expect ledger.withdraw("z9", "house") fails :unknown_precinct
  expect ledger.withdraw("a1", "bond") fails :unknown_contest("bond")
  expect ledger.withdraw("b1", "levy") fails :not_covered("levy")
  expect ledger == reported_ballot()
}

test "a contest that's added after a withdrawal takes any revision" {
  var ledger = small_ledger()
  _ = ledger.receive([delivery(0, 5, 1, 2)])
  _ = ledger.withdraw("a1", none)
  ledger.add_contests([house()])
  expect ledger.receive([delivery(0, 1, 5, 6), in_contest(1, delivery(0, 1, 5, 6))])
    == [:behind_withdrawal, :counted]
}
