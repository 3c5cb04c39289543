// What readers can see of a published tree, and how a ledger stands to that.
import ./areas { Area, AreaName }
import ./contests { Contest, Listing, have_same_voters, is_same_contest, keeps_held, main_name }
import ./ledger { Ledger, restores }
import ./precincts { Count, Figures, Precinct, Report, RootNumber, Voters, last_revision }
import ./tree { Kind, Page, kind_of }

// `pages` are those that a reader can reach from a root, by contest. `lost` has the paths of the
// missing or damaged files that the reader would meet.
pub data Survey { pages: Map<Text, List<Page>> = Map(), lost: List<Text> = [] }

pub fn Survey.add(edit self, take page: Page) {
  claim @lost == old @lost and has_page(self, old page)
  claim every other: Page { not has_page(old self, other) or has_page(self, other) }

  @pages.get_or_insert(page.contest else main_name, []).push(page)
}

pub spec fn has_page(found: Survey, page: Page) -> Bool {
  found.pages.get(page.contest else "main") is some(pages)
    and any other in pages { identical(other, page) }
}

// Whether it counts the page's report, has withdrawn that very one, or has had a higher revision.
spec fn keeps_report(precinct: Precinct, page: Page) -> Bool {
  revision = page.revision else return true
  votes = page.votes.values()
  last_revision(precinct) > revision
    or (precinct.counted is some(report) and report.revision == revision and report.votes == votes)
    or (precinct.withdrawn is some(gone)
      and gone.revision == revision
      and gone.votes is some(were)
      and were == votes)
}

// Whether it has the page's withdrawal too, or has had a higher revision.
spec fn keeps_withdrawal(precinct: Precinct, page: Page) -> Bool {
  revision = page.withdrawn else return true
  last_revision(precinct) > revision or precinct.withdrawn?.revision == revision
}

// Whether that's so of each report and each withdrawal on these pages.
spec fn keeps_reports(precincts: [Precinct], pages: [Page]) -> Bool {
  every page in pages {
    if page.kind is :precinct {
      any precinct in precincts {
        precinct.id == page.id and keeps_report(precinct, page) and keeps_withdrawal(precinct, page)
      }
    }
  }
}

// Whether the contest has these pages' candidates, `covers` and reports.
spec fn keeps_contest(contest: Contest, pages: [Page]) -> Bool {
  keeps_reports(contest.precincts, pages) and every page in pages {
    page.votes.keys() == contest.candidates
      and (page.covers is none or page.covers == contest.covers.as_covers())
  }
}

// Whether the ledger could be published without taking back a contest, a withdrawal or a report on
// these pages, unless it has withdrawn that report.
pub spec fn takes_nothing_back(election: Ledger, found: Survey) -> Bool {
  every name, pages in found.pages {
    any contest in election.contests { contest.name == name and keeps_contest(contest, pages) }
  }
}

// Returns why a later ledger can't follow these pages, or none if it can.
pub fn Survey.mismatch(self, election: Ledger) -> Text? {
  claim if result is none { takes_nothing_back(election, self) }

  for name, pages in @pages {
    contest = election.contest(name) else return "it has no contest {name}"
    if contest_mismatch(pages, contest) is some(reason) {
      return if name == main_name { reason } else { "in {name}, {reason}" }
    }
  }

  // The root's own list also names the contests whose totals are lost.
  root = @pages.get(main_name)?.first() else return none
  shown = (root.contests else []).map(link => link.id)
  names = election.contests.map(contest => contest.name)
  if shown.first_where(name => not names.has(name)) is some(name) {
    return "it has no contest {name}"
  }

  if names.filter(name => shown.has(name)) != shown {
    return "it has the contests in another order"
  }

  none
}

fn contest_mismatch(pages: [Page], contest: Contest) -> Text? {
  claim if result is none { keeps_contest(contest, pages) }

  if pages.any(page => page.votes.keys() != contest.candidates) { return "it has other candidates" }
  if pages.any(page => page.covers is some(covers) and covers != contest.covers.as_covers()) {
    return "it covers another area"
  }

  area_mismatch(pages, contest.areas()) else precinct_mismatch(pages, contest.precincts)
}

// Returns the backup with these pages' contests and figures, or none if they can't be its own.
pub fn Survey.restore(self, backup: Ledger, root: RootNumber) -> Ledger? {
  require root > backup.root
  claim if result is some(restored) { restored.root == root and restores(backup, restored) }

  if not backup.contests.all(contest => @pages.has(contest.name)) { return none }
  var ballot = List<Contest>()
  for name, pages in @pages {
    invariant ballot.all_distinct(contest => contest.name)
    invariant every contest in ballot { not _rest.has(contest.name) }
    invariant every was in backup.contests {
      _rest.has(was.name)
        or any contest in ballot { is_same_contest(was, contest) and keeps_held(was, contest) }
    }

    start = backup.contest(name)
      else try Contest.start(try listing_in(name, pages), backup.main().precincts, root)
    ballot.push(try carry_on(start, pages))
  }

  if ballot.first()?.name != main_name or not have_same_voters(ballot) { return none }
  backup.restored(root, ballot)
}

// A contest's first page is its total.
fn listing_in(name: Str, pages: [Page]) -> Listing? {
  total = try pages.first()
  covers = try AreaName.from_covers(try total.covers)
  Listing { name, covers, candidates: total.votes.keys() }
}

// Returns the contest with these pages' figures, or none unless each of its precincts has a page.
fn carry_on(contest: Contest, pages: [Page]) -> Contest? {
  claim if result is some(now) { is_same_contest(contest, now) and keeps_held(contest, now) }

  var by_id = Map<Str, Figures>()
  for page in pages {
    if page.votes.keys() != contest.candidates { return none }
    if page.kind is :precinct { by_id[page.id] = try figures_in(page) }
  }

  var shown = List<Figures>()
  for precinct in contest.precincts { shown.push(try by_id.get(precinct.id)) }
  contest.restored(shown)
}

// Returns none if no precinct could have them.
fn figures_in(page: Page) -> Figures? {
  registered = try Voters.of(page.registered)
  var votes = List<Count>()
  for _, count in page.votes { votes.push(try Count.of(count)) }
  counted = page.revision.map(revision => Report { revision, votes })
  if counted is some(report) and not report.fits(registered) { return none }
  if counted is not none and page.withdrawn is not none { return none }
  Figures { registered, counted, withdrawn_revision: page.withdrawn, changed_in: page.changed_in }
}

fn area_mismatch(pages: [Page], all_areas: [Area]) -> Text? {
  var positions = Map<(Kind, Text), Size>()
  for at, area in all_areas { positions[(kind_of(area.name.division), area.name.id)] = at }

  for page in pages {
    if page.kind is :precinct { continue }

    // An added contest's total has the contest's name for its id.
    id = if page.kind is :total { areas.total().id } else { page.id }
    at = positions.get((page.kind, id)) else return "it has no {page.kind.name} {page.id}"
    area = all_areas[at]
    parts = if page.kind is :total {
      all_areas[1..].map(part => (kind_of(part.name.division), part.name.id))
    } else {
      area.precincts.map(part => (Kind.precinct, part.id))
    }

    if page.parts.map(link => (link.kind, link.id)) != parts
        or page.precincts != area.precincts.size {
      return "it has other precincts, counties or districts"
    }
  }

  none
}

fn precinct_mismatch(pages: [Page], precincts: [Precinct]) -> Text? {
  claim if result is none { keeps_reports(precincts, pages) }

  var positions = Map<Str, Size>()
  for at, precinct in precincts {
    invariant every id, found in positions { found < precincts.size and precincts[found].id == id }

    positions[precinct.id] = at
  }

  for done, page in pages {
    invariant keeps_reports(precincts, pages[..done])

    if page.kind is not :precinct { continue }
    at = positions.get(page.id) else return "it has no precinct {page.id}"
    precinct = precincts[at]
    if page.county != precinct.county or page.district != precinct.district {
      return "it has {page.id} in another county or district"
    }

    if page.revision is some(revision) and not has_kept(precinct, revision, page.votes.values()) {
      return "it would take back revision {revision} of {page.id}"
    }

    if page.withdrawn is some(revision) and not has_kept_withdrawal(precinct, revision) {
      return "it would undo the withdrawal of revision {revision} of {page.id}"
    }
  }

  none
}

// Whether the last report that the precinct counted is that one, or else a newer one.
fn has_kept(precinct: Precinct, revision: Int, votes: [Int]) -> Bool {
  last = precinct.last_counted_revision() else return false
  if last != revision { return last > revision }
  precinct.last_counted_votes() is some(own) and own.map(count => Int(count)) == votes
}

// Whether the precinct has withdrawn that revision, or else has counted a newer one.
fn has_kept_withdrawal(precinct: Precinct, revision: Int) -> Bool {
  last = precinct.last_counted_revision() else return false
  last > revision or (last == revision and precinct.counted is none)
}
