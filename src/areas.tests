import ./precincts { Count, Report }

fn reported(id: Str, county: Str, district: Str, take votes: List<Count>) -> Precinct {
  var precinct = Precinct.new(id, county, district, 100)
  _ = precinct.receive(Report { revision: 1, votes }, 2)
  precinct
}

fn summary(division: Division) -> List<Text> {
  all = [
    reported("a1", "Adams", "North", [1, 2]),
    reported("b1", "Brown", "North", [10, 20]),
    reported("a2", "Adams", "South", [40, 30]),
    reported("b2", "Brown", "South", [500, 0]),  // It's held back.
    Precinct.new("c1", "Clark", "South", 100),
  ]

  divide(all, division, 2).map(area => {
    "{area.name.text()}: {area.precincts.map(precinct => precinct.id).join(" ")} {area.votes}"
  })
}

test "counties and districts overlap, and each adds up its own precincts" {
  expect summary(:total) == ["total: a1 b1 a2 b2 c1 [51, 52]"]
  expect summary(:district)
    == ["district North: a1 b1 [11, 22]", "district South: a2 b2 c1 [40, 30]"]
  expect summary(:county)
    == ["county Adams: a1 a2 [41, 32]", "county Brown: b1 b2 [10, 20]", "county Clark: c1 [0, 0]"]
}

test "the leaders are those with the most votes, once there are any" {
  expect leaders([0, 0, 0]) == []
  expect leaders([3, 9, 4]) == [1]
  expect leaders([9, 3, 9]) == [0, 2]
}
