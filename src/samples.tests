// A small election for the tests of several modules.
import ./areas { AreaName }
import ./contests { Listing }
import ./ledger { Delivery, Ledger }
import ./precincts { Count, Precinct, Report }

// Two counties and two districts that cross, with a precinct of 100 voters in each overlap.
pub fn small_ledger() -> Ledger {
  Ledger.new(
    ["Ada", "Bo"],
    [
      Precinct.new("a1", "Adams", "North", 100),
      Precinct.new("a2", "Adams", "South", 100),
      Precinct.new("b1", "Brown", "North", 100),
      Precinct.new("b2", "Brown", "South", 100),
    ],
  )
}

pub fn delivery(precinct: Size, revision: Count, ada: Count, bo: Count) -> Delivery {
  Delivery { precinct, report: Report { revision, votes: [ada, bo] } }
}

pub fn house() -> Listing {
  covers = AreaName { division: :district, id: "North" }
  Listing { name: "house", covers, candidates: ["Cy", "Di"] }
}

pub fn levy() -> Listing {
  covers = AreaName { division: :county, id: "Adams" }
  Listing { name: "levy", covers, candidates: ["Yes", "No"] }
}

// That election at root 2, with house in a1 and b1, and levy in a1 and a2.
pub fn whole_ballot() -> Ledger {
  var ledger = small_ledger()
  ledger.add_contests([house(), levy()]) catch _ { panic("both areas are there") }
  ledger
}

pub fn in_contest(contest: Size, sent: Delivery) -> Delivery { Delivery { ..sent, contest } }
