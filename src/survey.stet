// What readers can see of a published tree, and how a ledger stands to that.
import ./areas { Area }
import ./ledger { Ledger }
import ./precincts { Count, Figures, Precinct, Report, RootNumber, Voters }
import ./tree { Kind, Page, kind_of }

// `pages` are those that a reader can reach from a root. `lost` has the paths of the missing or
// damaged files that the reader would meet.
pub data Survey { pages: List<Page> = [], lost: List<Text> = [] }

// Whether each report on these pages is counted, or has been replaced by a higher revision.
spec fn keeps_reports(precincts: [Precinct], pages: [Page]) -> Bool {
  every page in pages {
    if page.kind is :precinct and page.revision is some(revision) {
      any precinct in precincts {
        precinct.id == page.id
          and precinct.counted is some(report)
          and (report.revision > revision
            or (report.revision == revision and report.votes == page.votes.values()))
      }
    }
  }
}

// Whether the ledger could be published without taking back a report that's on these pages.
pub spec fn takes_nothing_back(election: Ledger, found: Survey) -> Bool {
  keeps_reports(election.main().precincts, found.pages)
    and every page in found.pages { page.votes.keys() == election.main().candidates }
}

// Returns why a later ledger can't follow these pages, or none if it can.
pub fn Survey.mismatch(self, election: Ledger) -> Text? {
  claim if result is none { takes_nothing_back(election, self) }

  if @pages.any(page => page.votes.keys() != election.main().candidates) {
    return "it has other candidates"
  }

  area_mismatch(@pages, election.main().areas())
    else precinct_mismatch(@pages, election.main().precincts)
}

// Returns the backup with these pages' figures, or none unless each of its precincts has a page.
pub fn Survey.restore(self, backup: Ledger, root: RootNumber) -> Ledger? {
  require root > backup.root

  var by_id = Map<Str, Figures>()
  for page in @pages {
    if page.votes.keys() != backup.main().candidates { return none }
    if page.kind is :precinct { by_id[page.id] = try figures_in(page) }
  }

  var shown = List<Figures>()
  for precinct in backup.main().precincts { shown.push(try by_id.get(precinct.id)) }
  backup.restored(root, shown)
}

// Returns none if no precinct could have them.
fn figures_in(page: Page) -> Figures? {
  registered = try Voters.of(page.registered)
  var votes = List<Count>()
  for _, count in page.votes { votes.push(try Count.of(count)) }
  counted = page.revision.map(revision => Report { revision, votes })
  if counted is some(report) and not report.fits(registered) { return none }
  Figures { registered, counted, changed_in: page.changed_in }
}

fn area_mismatch(pages: [Page], all_areas: [Area]) -> Text? {
  var positions = Map<(Kind, Text), Size>()
  for at, area in all_areas { positions[(kind_of(area.name.division), area.name.id)] = at }

  for page in pages {
    if page.kind is :precinct { continue }
    at = positions.get((page.kind, page.id)) else return "it has no {page.kind.name} {page.id}"
    area = all_areas[at]
    parts = if page.kind is :total {
      all_areas[1..].map(part => (kind_of(part.name.division), part.name.id))
    } else {
      area.precincts.map(part => (Kind.precinct, part.id))
    }

    if page.parts.map(link => (link.kind, link.id)) != parts
        or page.precincts != area.precincts.size {
      return "it has other precincts, counties or districts"
    }
  }

  none
}

fn precinct_mismatch(pages: [Page], precincts: [Precinct]) -> Text? {
  claim if result is none { keeps_reports(precincts, pages) }

  var positions = Map<Str, Size>()
  for at, precinct in precincts {
    invariant every id, found in positions { found < precincts.size and precincts[found].id == id }

    positions[precinct.id] = at
  }

  for done, page in pages {
    invariant keeps_reports(precincts, pages[..done])

    if page.kind is not :precinct { continue }
    at = positions.get(page.id) else return "it has no precinct {page.id}"
    precinct = precincts[at]
    if page.county != precinct.county or page.district != precinct.district {
      return "it has {page.id} in another county or district"
    }

    if page.revision is some(revision) and not has_kept(precinct, revision, page.votes.values()) {
      return "it would take back revision {revision} of {page.id}"
    }
  }

  none
}

// Whether the precinct counts that report, or else a newer one.
fn has_kept(precinct: Precinct, revision: Int, votes: [Int]) -> Bool {
  report = precinct.counted else return false
  report.revision > revision
    or (report.revision == revision and report.votes.map(count => Int(count)) == votes)
}
