// All that a site knows about its election. The published files are worked out from this alone.
import bytes { Bytes }
import ./areas { Area, Division }
import ./precincts { Outcome, Precinct, Report, RootNumber, never_goes_back }

// A report, with the position of its precinct in the ledger.
pub data Delivery { precinct: Size, report: Report }

pub type Ledger {
  pub readonly candidates: List<Text>,
  pub readonly precincts: List<Precinct>,
  pub readonly root: RootNumber = 1,  // the root that shows these counts
}
  // Whatever is done to a ledger, an older report never replaces a newer one.
  claim every method {
    @precincts.size == (old @precincts).size
      and every at, precinct in @precincts { never_goes_back((old @precincts)[at], precinct) }
  }

pub Ledger is Bytes { is_saved = true }

pub fn Ledger.new(take candidates: List<Text>, take precincts: List<Precinct>) -> Ledger {
  Ledger { candidates, precincts }
}

// Returns the total, then the counties and then the districts.
pub fn Ledger.areas(self) -> List<Area> {
  Division.all.flat_map(division => areas.divide(@precincts, division, @candidates.size))
}

// Takes a batch of reports in order. Those that are counted go into one new root.
pub fn Ledger.receive(edit self, batch: [Delivery]) -> List<Outcome> {
  require every delivery in batch {
    delivery.precinct < @precincts.size and delivery.report.votes.size == @candidates.size
  }

  claim result.size == batch.size

  // A root's number is never used for other counts.
  claim @root == old @root + 1 or @root == old @root
  claim if @root == old @root {
    every at, precinct in @precincts { precinct.counted == (old @precincts)[at].counted }
  }

  next_root = @root + 1
  var outcomes = List<Outcome>()
  for delivery in batch {
    outcomes.push(@precincts[delivery.precinct].receive(delivery.report, next_root))
  }

  if outcomes.has(:counted) { @root = next_root }
  outcomes
}
