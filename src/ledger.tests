import ./precincts { Count }

// Two counties and two districts that cross, with a precinct of 100 voters in each overlap.
fn small_ledger() -> Ledger {
  Ledger.new(
    ["Ada", "Bo"],
    [
      Precinct.new("a1", "Adams", "North", 100),
      Precinct.new("a2", "Adams", "South", 100),
      Precinct.new("b1", "Brown", "North", 100),
      Precinct.new("b2", "Brown", "South", 100),
    ],
  )
}

fn delivery(precinct: Size, revision: Count, ada: Count, bo: Count) -> Delivery {
  Delivery { precinct, report: Report { revision, votes: [ada, bo] } }
}

test "a batch makes one new root, and only if something in it is counted" {
  var ledger = small_ledger()
  expect ledger.receive([delivery(0, 1, 5, 6), delivery(3, 1, 7, 8)]) == [:counted, :counted]
  expect ledger.root == 2
  expect ledger.precincts.map(precinct => precinct.changed_in) == [2, 1, 1, 2]
  expect ledger.areas().map(area => area.votes) == [[12, 14], [5, 6], [7, 8], [5, 6], [7, 8]]

  expect ledger.receive([delivery(0, 1, 5, 6), delivery(1, 1, 99, 2)])
    == [:duplicate, :over_registered]
  expect ledger.receive([]) == []
  expect ledger.root == 2
}

type Position = Int where 0 <= it <= 3
type Votes = Int where 0 <= it <= 70

test "the counts don't depend on the order of arrival" (reports: List<(Position, Votes, Votes)>) {
  var batch = List<Delivery>()
  for revision, (precinct, ada, bo) in reports { batch.push(delivery(precinct, revision, ada, bo)) }

  var in_order = small_ledger(), backward = small_ledger()
  _ = in_order.receive(batch)
  _ = backward.receive(batch.reversed())
  expect in_order.precincts == backward.precincts
}
