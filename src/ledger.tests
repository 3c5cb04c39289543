import ./samples { delivery, small_ledger }

test "a batch makes one new root, and only if something in it is counted" {
  var ledger = small_ledger()
  expect ledger.receive([delivery(0, 1, 5, 6), delivery(3, 1, 7, 8)]) == [:counted, :counted]
  expect ledger.root == 2
  expect ledger.precincts.map(precinct => precinct.changed_in) == [2, 1, 1, 2]
  expect ledger.areas().map(area => area.votes) == [[12, 14], [5, 6], [7, 8], [5, 6], [7, 8]]

  expect ledger.receive([delivery(0, 1, 5, 6), delivery(1, 1, 99, 2)])
    == [:duplicate, :over_registered]
  expect ledger.receive([]) == []
  expect ledger.root == 2
}

type Position = Int where 0 <= it <= 3
type Votes = Int where 0 <= it <= 70

test "the counts don't depend on the order of arrival" (reports: List<(Position, Votes, Votes)>) {
  var batch = List<Delivery>()
  for revision, (precinct, ada, bo) in reports { batch.push(delivery(precinct, revision, ada, bo)) }

  var in_order = small_ledger(), backward = small_ledger()
  _ = in_order.receive(batch)
  _ = backward.receive(batch.reversed())
  expect in_order.precincts == backward.precincts
}
