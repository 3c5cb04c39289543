// All that a site knows about its election. The published files are worked out from this alone.
import bytes { Bytes }
import ./areas { AreaName }
import ./contests {
  Contest, Listing, Race, agree_on_voters, dates_news, has_no_news, has_precinct, has_race,
  is_corrected, is_new, is_outvoted, is_same_contest, keeps_held, leaders_by_race, leaders_of,
  main_name, never_goes_back, only_advances, withdraws,
}
import ./precincts {
  Count, Outcome, Precinct, Report, RootNumber, Voters, has_caught_up, outlasts_withdrawal,
}

// A report, with the positions of its contest in the ledger and of its precinct in that contest.
pub data Delivery { contest: Size = 0, precinct: Size, report: Report }

// `before` and `after` are the positions of the leading candidates.
pub data LeaderChange {
  number: Int,
  root: RootNumber,
  contest: Text = "main",
  area: AreaName,
  before: List<Size>,
  after: List<Size>,
}

pub data NoSuchChange { number: Int }

// Why a correction of the voters is refused. A contest is outvoted if the precinct has more votes
// counted there than it would have voters.
pub type BadCorrection = unknown_precinct | outvoted(contest: Text)

// Why a list of contests is refused.
pub type BadListing = named_main | unknown_area(AreaName) | altered(contest: Text)

// Why a withdrawal is refused.
pub type BadWithdrawal = unknown_precinct | unknown_contest(Text) | not_covered(contest: Text)

// Names one of a precinct's reports.
pub data ContestRevision { contest: Text, revision: Count }

pub type Ledger {
  pub readonly contests: List<Contest>,
  pub readonly root: RootNumber = 1,  // the root that shows these counts
  pub readonly unacknowledged: List<LeaderChange> = [],
  highest_number: Count = 0,  // of the changes that it has listed, or that a restore jumped over
}
  // `main` comes first, and each contest has a name of its own.
  claim @contests.size > 0 and @contests[0].name == "main"
  // allow(slow-guard): A ballot has hundreds of contests, and only its operator adds them.
  claim every later in 0..@contests.size {
    every earlier in 0..later { @contests[earlier].name != @contests[later].name }
  }

  // Each change of leader on the list has a number of its own, which `acknowledge` accepts.
  claim every change in @unacknowledged { 1 <= change.number <= @highest_number }
  claim every at in 1..@unacknowledged.size {
    @unacknowledged[at - 1].number < @unacknowledged[at].number
  }

  // No contest is removed, so the next five claims can compare each with what it was.
  claim every method { @contests.size >= (old @contests).size }

  // Whatever is done to a ledger, an older report never replaces a newer one.
  claim every method {
    every at, was in old @contests { never_goes_back(was, @contests[at]) }
  }

  // Nothing but a withdrawal leaves a precinct that was reporting with no report.
  claim every method except [withdraw] {
    every at, was in old @contests { only_advances(was, @contests[at]) }
  }

  // A report that's held back stays so, until one that's as new or newer is counted.
  claim every method {
    every at, was in old @contests { keeps_held(was, @contests[at]) }
  }

  // Each contest keeps its place, its candidates and each precinct's place.
  claim every method {
    every at, was in old @contests { is_same_contest(was, @contests[at]) }
  }

  // A precinct's figures only change along with the root, and just those that do are dated anew.
  claim every method {
    every at, was in old @contests {
      dates_news(was, @contests[at], @root)
        and (has_no_news(was, @contests[at]) or @root == old @root + 1)
    }
  }

  // A precinct keeps one number of voters for all contests.
  claim every method {
    not agree_on_voters(old @contests) or agree_on_voters(@contests)
  }

  // Nothing but an acknowledgment takes a change of leader off the list.
  claim every method except [acknowledge] {
    every change in old @unacknowledged { @unacknowledged.has(change) }
  }

  // One ledger never gives a number out again, so a late acknowledgment can't take off a newer
  // change. For a backup that takes a ledger's place, see `restored_numbers`.
  claim every method {
    @highest_number >= old @highest_number and every change in @unacknowledged {
      (old @unacknowledged).has(change) or change.number > old @highest_number
    }
  }

  // Each change of leader gets onto the list, and nothing else does.
  claim every method { lists_every_change(old self, self) }
  claim every method except [start_root] { lists_only_changes(old self, self) }

pub Ledger is Bytes {
  is_saved = true
  version = 2
  highest_number as "changes_raised"

  fn upgrade(take old: LedgerV1) -> Ledger {
    LedgerV1 { candidates, precincts, root, unacknowledged, changes_raised } = take old
    ballot: List<Contest> = [Contest.main(candidates, precincts)]
    Ledger { contests: ballot, root, unacknowledged, highest_number: changes_raised }
  }
}

// A ledger as earlier releases saved it, with just one contest.
type LedgerV1 {
  candidates: List<Text>,
  precincts: List<Precinct>,
  root: RootNumber = 1,
  unacknowledged: List<LeaderChange> = [],
  changes_raised: Count = 0,
}
  claim every change in @unacknowledged { 1 <= change.number <= @changes_raised }
  claim every at in 1..@unacknowledged.size {
    @unacknowledged[at - 1].number < @unacknowledged[at].number
  }

pub LedgerV1 is Bytes

pub fn Ledger.new(take candidates: List<Text>, take precincts: List<Precinct>) -> Ledger {
  claim if (old precincts).all_distinct(precinct => precinct.id) {
    agree_on_voters(result.contests)
  }

  Ledger { contests: [Contest.main(candidates, precincts)] }
}

pub fn Ledger.main(self) -> read Contest { @contests[0] }

pub fn Ledger.contest(self, name: Str) -> read Contest? {
  @contests.first_where(contest => contest.name == name)
}

// Returns the changes of leader that it has listed since it was that ledger.
pub fn Ledger.changes_since(self, earlier: Ledger) -> List<LeaderChange> {
  @unacknowledged.filter(change => change.number > earlier.highest_number)
}

fn LeaderChange.new(
  number: Int,
  root: RootNumber,
  race: Race,
  take before: List<Size>,
  take after: List<Size>,
) -> LeaderChange {
  LeaderChange { number, root, contest: race.contest, area: race.area, before, after }
}

spec fn LeaderChange.race(self) -> Race { Race { contest: @contest, area: @area } }

// Whether the change is true of the step from one ledger to the next.
spec fn describes(change: LeaderChange, was: Ledger, now: Ledger) -> Bool {
  change.root == now.root
    and change.before == leaders_of(was.contests, change.race())
    and change.after == leaders_of(now.contests, change.race())
    and change.before != change.after
}

spec fn lists_every_change(was: Ledger, now: Ledger) -> Bool {
  every race: Race {
    leaders_of(was.contests, race) == leaders_of(now.contests, race)
      or any change in now.unacknowledged {
        change.race() == race and change.number > was.highest_number and describes(change, was, now)
      }
  }
}

spec fn lists_only_changes(was: Ledger, now: Ledger) -> Bool {
  every change in now.unacknowledged {
    was.unacknowledged.has(change) or describes(change, was, now)
  }
}

// Whether one command may take a saved ledger from `was` to `now`.
pub spec fn can_follow(was: Ledger, now: Ledger) -> Bool {
  now.contests.size >= was.contests.size
    and (every at, contest in was.contests {
      is_same_contest(contest, now.contests[at])
        and never_goes_back(contest, now.contests[at])
        and keeps_held(contest, now.contests[at])
        and (has_no_news(contest, now.contests[at]) or now.root > was.root)
    })
    and (not agree_on_voters(was.contests) or agree_on_voters(now.contests))
    and now.root >= was.root
    and now.highest_number >= was.highest_number
    and lists_every_change(was, now)
}

// Whether the ballot has each of the backup's contests, with its held reports.
spec fn carries_on(backup: Ledger, ballot: [Contest]) -> Bool {
  every was in backup.contests {
    any contest in ballot { is_same_contest(was, contest) and keeps_held(was, contest) }
  }
}

// Whether `now` keeps all of a backup that readers can't see, and lists how the leaders differ.
pub spec fn restores(backup: Ledger, now: Ledger) -> Bool {
  carries_on(backup, now.contests)
    and agree_on_voters(now.contests)
    and now.highest_number >= backup.highest_number
    and (every change in backup.unacknowledged { now.unacknowledged.has(change) })
    and lists_every_change(backup, now)
    and lists_only_changes(backup, now)
}

// Whether it's named `main`, covers no precinct, or is at odds with another contest of its name.
spec fn is_bad(listing: Listing, listings: [Listing], election: Ledger) -> Bool {
  listing.name == "main"
    or (every precinct in election.contests[0].precincts {
      not areas.is_in(precinct, listing.covers)
    })
    or (any other in listings { other.name == listing.name and other != listing })
    or any contest in election.contests {
      contest.name == listing.name and contest.listing() != listing
    }
}

// Adds the contests that aren't there yet, all in one new root, or else fails and adds none.
pub fn Ledger.add_contests(edit self, listings: [Listing]) {
  claim if fails {
    identical(self, old self) and any listing in listings { is_bad(listing, listings, self) }
  }

  claim if succeeds {
    every listing in listings {
      listing.name != "main" and any contest in @contests { contest.listing() == listing }
    }
  }

  // The contests that were there are left alone, and the others start with no reports.
  claim every at, contest in @contests {
    if at < (old @contests).size {
      contest == (old @contests)[at]
    } else {
      listings.has(contest.listing()) and is_new(contest, (old self).main().precincts, @root)
    }
  }

  claim @root == if @contests.size > (old @contests).size { old @root + 1 } else { old @root }

  next_root = @root + 1
  var ballot = copy @contests
  for listing in listings {
    if listing.name == main_name { fail BadListing.named_main }
    if ballot.first_where(contest => contest.name == listing.name) is some(found) {
      if found.listing() != listing { fail BadListing.altered(listing.name) }
      continue
    }

    contest = Contest.start(listing, @main().precincts, next_root)
      else fail BadListing.unknown_area(listing.covers)
    ballot.push(contest)
  }

  if ballot.size == @contests.size { return }
  @contests = ballot
  @root = next_root
}

spec fn Delivery.is_for(self, contest: Int, precinct: Int) -> Bool {
  @contest == contest and @precinct == precinct
}

// Takes a batch of reports in order. Those that are counted go into one new root.
pub fn Ledger.receive(edit self, batch: [Delivery]) -> List<Outcome> {
  require every delivery in batch {
    delivery.contest < @contests.size
      and delivery.precinct < @contests[delivery.contest].precincts.size
      and delivery.report.votes.size == @contests[delivery.contest].candidates.size
  }

  claim result.size == batch.size and @contests.size == (old @contests).size

  // No sound report is dropped: its revision or a newer one has been counted.
  claim every delivery in batch {
    has_caught_up(@contests[delivery.contest].precincts[delivery.precinct], delivery.report)
  }

  // If that one was withdrawn, the report may be the real return, so it's kept for the editors.
  claim every delivery in batch {
    outlasts_withdrawal(@contests[delivery.contest].precincts[delivery.precinct], delivery.report)
  }

  // Nothing else is counted, and what the batch doesn't name is left alone, in every contest.
  claim every place, was in old @contests {
    every at, precinct in @contests[place].precincts {
      precinct.counted == was.precincts[at].counted or any delivery in batch {
        delivery.is_for(place, at) and precinct.counted == delivery.report
      }
    }
  }

  claim every place, was in old @contests {
    every at, precinct in @contests[place].precincts {
      precinct == was.precincts[at] or any delivery in batch { delivery.is_for(place, at) }
    }
  }

  claim every place, was in old @contests {
    every at, precinct in @contests[place].precincts {
      precinct.registered == was.precincts[at].registered
    }
  }

  claim every place, was in old @contests {
    @contests[place] == was or any delivery in batch { delivery.contest == place }
  }

  // A root's number is never used for other counts.
  claim @root == old @root + 1 or @root == old @root
  claim if @root == old @root {
    every place, was in old @contests { has_no_news(was, @contests[place]) }
  }

  leaders_before = leaders_by_race(@contests)
  next_root = @root + 1
  var outcomes = List<Outcome>()
  for delivery in batch {
    invariant if not outcomes.has(:counted) {
      every place, was in old @contests { has_no_news(was, @contests[place]) }
    }

    edit precinct = @contests[delivery.contest].precincts[delivery.precinct]
    outcomes.push(precinct.receive(delivery.report, next_root))
  }

  proof contests.same_races(old @contests, @contests)
  prove if not outcomes.has(:counted) {
    every race: Race {
      leaders_of(old @contests, race) == leaders_of(@contests, race)
    }
  } by {
    contests.same_leaders(old @contests, @contests)
  }

  if outcomes.has(:counted) { @start_root(leaders_before) }
  outcomes
}

// Corrects how many voters a precinct has, in every contest that covers it. That may release a held
// report in each.
pub fn Ledger.set_registered(edit self, id: Str, registered: Voters) {
  claim succeeds
    == (has_precinct((old self).main(), id)
      and every contest in old @contests { not is_outvoted(contest, id, registered) })

  claim if succeeds {
    @contests.size == (old @contests).size
      and every at, was in old @contests { is_corrected(was, @contests[at], id, registered) }
  } else {
    identical(self, old self)
  }

  if @main().precinct(id) is none { fail BadCorrection.unknown_precinct }
  next_root = @root + 1
  var ballot = copy @contests
  for edit contest in ballot {
    contest.set_registered(id, registered, next_root) catch _ {
      fail BadCorrection.outvoted(contest.name)
    }
  }

  adopt(edit self, ballot)
}

spec fn withdraws_if_chosen(was: Contest, now: Contest, id: Str, only: Str?) -> Bool {
  if only is none or only == was.name { withdraws(was, now, id) } else { now == was }
}

// Withdraws a precinct's counted report in the contest that's named, or else in every one, all in
// one new root. Returns those reports, by contest.
pub fn Ledger.withdraw(edit self, id: Str, only: Str?) -> List<ContestRevision> {
  claim succeeds
    == (has_precinct((old self).main(), id)
      and (only is none
        or any contest in old @contests { only == contest.name and has_precinct(contest, id) }))

  claim if succeeds {
    @contests.size == (old @contests).size
      and every at, was in old @contests { withdraws_if_chosen(was, @contests[at], id, only) }
  }

  // If it's refused, or there's nothing to withdraw, nothing changes.
  claim if @contests == old @contests {
    identical(self, old self)
  } else {
    succeeds and @root == old @root + 1
  }

  if @main().precinct(id) is none { fail BadWithdrawal.unknown_precinct }
  if only is some(name) {
    named = @contest(name) else fail BadWithdrawal.unknown_contest(name)
    if named.precinct(id) is none { fail BadWithdrawal.not_covered(name) }
  }

  next_root = @root + 1
  var ballot = copy @contests, reports = List<ContestRevision>()
  for done, edit contest in ballot {
    invariant every at in 0..done { withdraws_if_chosen(@contests[at], ballot[at], id, only) }

    if only is some(name) and name != contest.name { continue }
    if contest.precinct(id)?.counted is some(report) {
      reports.push(ContestRevision { contest: contest.name, revision: report.revision })
    }

    contest.withdraw(id, next_root)
  }

  adopt(edit self, ballot)
  reports
}

// Gives the ledger an edited copy of its contests, in a new root, unless nothing in it has changed.
// It isn't a method, since only its callers know that the edits keep the claims on every method.
fn adopt(edit election: Ledger, take ballot: List<Contest>) {
  proved require ballot.size == election.contests.size
    and every at, contest in election.contests { is_same_contest(contest, ballot[at]) }

  if ballot == election.contests { return }
  proof contests.same_races(election.contests, ballot)
  leaders_before = leaders_by_race(election.contests)
  election.contests = ballot
  election.start_root(leaders_before)
}

// Moves on to the next root, and lists each race that it gives other leaders.
fn Ledger.start_root(edit self, leaders_before: Map<Race, List<Size>>) {
  claim @root == old @root + 1 and @contests == old @contests
  claim every race: Race {
    if has_race(@contests, race) and leaders_before.get(race) != leaders_of(@contests, race) {
      any change in @unacknowledged {
        change.race() == race and change.number > old @highest_number
      }
    }
  }

  claim every change in @unacknowledged {
    ((old @unacknowledged).has(change) and change.number <= old @highest_number)
      or (change.root == @root
        and leaders_before.get(change.race()) == change.before
        and change.after == leaders_of(@contests, change.race())
        and change.before != change.after)
  }

  @root += 1
  leaders_after = leaders_by_race(@contests)
  for race, after in leaders_after {
    invariant every done, found in leaders_after {
      _rest.has(done) or leaders_before.get(done) == found or any change in @unacknowledged {
        change.race() == done and change.number > old @highest_number
      }
    }

    before = leaders_before[race]
    if before == after { continue }

    @highest_number += 1
    @unacknowledged.push(LeaderChange(@highest_number, @root, race, before, after))
  }
}

// Returns a backup, carried on to a later root that shows these contests.
pub fn Ledger.restored(self, root: RootNumber, take ballot: List<Contest>) -> Ledger {
  require root > @root
  proved require ballot.size > 0 and ballot[0].name == main_name
  proved require ballot.all_distinct(contest => contest.name)
  proved require carries_on(self, ballot) and agree_on_voters(ballot)
  claim result.root == root and result.contests == old ballot and restores(self, result)

  (leaders_before, leaders_after) = (leaders_by_race(@contests), leaders_by_race(ballot))
  numbers = restored_numbers(leaders_after.size, @root, root)
  var number = max(@highest_number, numbers.skipped), unacknowledged = copy @unacknowledged
  for race, after in leaders_after {
    invariant every change in unacknowledged {
      @unacknowledged.has(change)
        or (change.root == root
          and (leaders_before.get(change.race()) else []) == change.before
          and leaders_after.get(change.race()) == change.after
          and change.before != change.after)
    }

    invariant every done, found in leaders_after {
      _rest.has(done)
        or (leaders_before.get(done) else []) == found
        or any change in unacknowledged {
          change.race() == done
            and change.number > @highest_number
            and change.root == root
            and (leaders_before.get(done) else []) == change.before
            and change.after == found
        }
    }

    number += 1  // Even with no change, so that two backups of one root agree on a race's number.
    before = leaders_before.get(race) else []  // A contest that's been added since had no votes.
    if before != after {
      unacknowledged.push(LeaderChange(number, root, race, before, after))
    }
  }

  Ledger { contests: ballot, root, unacknowledged, highest_number: max(number, numbers.limit) }
}

// A restore gives each race one of the numbers just above `skipped`. Later roots go on from
// `limit`.
data RestoredNumbers { skipped: Int, limit: Int }

// Nothing records which numbers the lost ledger gave out, and it may have been restored itself. So
// no ledger at root R goes above R * R numbers for each race. That limit never falls, as no contest
// is removed, and a root that adds races lists no change. A restore at R takes a block near the top
// of it, and each root that a backup may be from has its own.
//
// Say that a site has 5 races, and is restored at root 3:
//
//    1 to 20   may have been given out by root 2, even by a restore there (5 * 2 * 2)
//   21 to 30   may have been given out by root 3, and by a root 4 that was never published
//   36 to 40   are for a restore of a backup of root 2
//   41 to 45   are for a restore of a backup of root 1, and end at the limit (5 * 3 * 3)
//   46 and up  are for the roots after either restore
fn restored_numbers(race_count: Size, backup: RootNumber, root: RootNumber) -> RestoredNumbers {
  require backup < root

  // The lost ledger may have been two roots past that limit for R - 1, with one left unpublished.
  claim result.skipped >= race_count * (root - 1) * (root - 1) + 2 * race_count
  claim result.skipped + race_count <= result.limit == race_count * root * root

  limit = race_count * root * root
  RestoredNumbers { skipped: limit - race_count * backup, limit }
}

expect restored_numbers(5, backup: 2, root: 3) == RestoredNumbers { skipped: 35, limit: 45 }
expect restored_numbers(5, backup: 1, root: 3) == RestoredNumbers { skipped: 40, limit: 45 }

// A change may be acknowledged twice, but not before it has happened.
pub fn Ledger.acknowledge(edit self, numbers: [Int]) {
  claim succeeds == every number in numbers { 1 <= number <= @highest_number }
  claim if succeeds {
    @unacknowledged == (old @unacknowledged).filter(change => not numbers.has(change.number))
  } else {
    identical(self, old self)
  }

  for number in numbers {
    if not (1 <= number <= @highest_number) { fail NoSuchChange { number } }
  }

  proof numbers_rise(@unacknowledged)
  @unacknowledged.retain(change => not numbers.has(change.number))
}

// The ledger's claim only compares neighbors, since it's tested each time that a ledger is read.
proof fn numbers_rise(changes: [LeaderChange]) {
  require every at in 1..changes.size { changes[at - 1].number < changes[at].number }
  claim every later in 0..changes.size {
    every earlier in 0..later { changes[earlier].number < changes[later].number }
  }
}
