// A small election for the tests of several modules.
import ./ledger { Delivery, Ledger }
import ./precincts { Count, Precinct, Report }

// Two counties and two districts that cross, with a precinct of 100 voters in each overlap.
pub fn small_ledger() -> Ledger {
  Ledger.new(
    ["Ada", "Bo"],
    [
      Precinct.new("a1", "Adams", "North", 100),
      Precinct.new("a2", "Adams", "South", 100),
      Precinct.new("b1", "Brown", "North", 100),
      Precinct.new("b2", "Brown", "South", 100),
    ],
  )
}

pub fn delivery(precinct: Size, revision: Count, ada: Count, bo: Count) -> Delivery {
  Delivery { precinct, report: Report { revision, votes: [ada, bo] } }
}
