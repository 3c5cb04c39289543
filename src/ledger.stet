// All that a site knows about its election. The published files are worked out from this alone.
import bytes { Bytes }
import ./areas { Area, AreaName, leaders_in }
import ./precincts {
  Count, Figures, Outcome, Precinct, Report, RootNumber, Voters, has_caught_up, has_figures,
  has_same_figures, is_dated, is_same_place, keeps_held, never_goes_back,
}

// A report, with the position of its precinct in the ledger.
pub data Delivery { precinct: Size, report: Report }

// `before` and `after` are the positions of the leading candidates.
pub data LeaderChange {
  number: Int,
  root: RootNumber,
  area: AreaName,
  before: List<Size>,
  after: List<Size>,
}

pub data NoSuchChange { number: Int }

pub type Ledger {
  pub readonly candidates: List<Text>,
  pub readonly precincts: List<Precinct>,
  pub readonly root: RootNumber = 1,  // the root that shows these counts
  pub readonly unacknowledged: List<LeaderChange> = [],
  changes_raised: Count = 0,  // They're numbered from 1, and a number is never used again.
}
  // Each change of leader on the list has a number of its own, which `acknowledge` accepts.
  claim every change in @unacknowledged { 1 <= change.number <= @changes_raised }
  claim every at in 1..@unacknowledged.size {
    @unacknowledged[at - 1].number < @unacknowledged[at].number
  }

  // Whatever is done to a ledger, an older report never replaces a newer one.
  claim every method {
    @precincts.size == (old @precincts).size
      and every at, precinct in @precincts { never_goes_back((old @precincts)[at], precinct) }
  }

  // A report that's held back stays so, until one that's as new or newer is counted.
  claim every method {
    @precincts.size == (old @precincts).size
      and every at, precinct in @precincts { keeps_held((old @precincts)[at], precinct) }
  }

  // The candidates stay, and so does each precinct's place.
  claim every method {
    @candidates == old @candidates
      and @precincts.size == (old @precincts).size
      and every at, precinct in @precincts { is_same_place((old @precincts)[at], precinct) }
  }

  // A precinct's figures only change along with the root, and just those that do are dated anew.
  claim every method {
    @precincts.size == (old @precincts).size and every at, precinct in @precincts {
      is_dated((old @precincts)[at], precinct, @root)
        and (has_same_figures((old @precincts)[at], precinct) or @root == old @root + 1)
    }
  }

  // Nothing but an acknowledgment takes a change of leader off the list.
  claim every method except [acknowledge] {
    every change in old @unacknowledged { @unacknowledged.has(change) }
  }

  // A number is never given out again, so a late acknowledgment can't take off a newer change.
  claim every method {
    @changes_raised >= old @changes_raised and every change in @unacknowledged {
      (old @unacknowledged).has(change) or change.number > old @changes_raised
    }
  }

  // Each change of leader gets onto the list, and nothing else does.
  claim every method { lists_every_change(old self, self) }
  claim every method except [start_root] { lists_only_changes(old self, self) }

pub Ledger is Bytes { is_saved = true }

pub fn Ledger.new(take candidates: List<Text>, take precincts: List<Precinct>) -> Ledger {
  Ledger { candidates, precincts }
}

// Returns the total, then the counties and then the districts.
pub fn Ledger.areas(self) -> List<Area> { areas.all_of(@precincts, @candidates.size) }

spec fn Ledger.leaders_of(self, area: AreaName) -> [Int] {
  leaders_in(@precincts, area, @candidates.size)
}

// Whether the change is true of the step from one ledger to the next.
spec fn describes(change: LeaderChange, was: Ledger, now: Ledger) -> Bool {
  change.root == now.root
    and change.before == was.leaders_of(change.area)
    and change.after == now.leaders_of(change.area)
    and change.before != change.after
}

spec fn lists_every_change(was: Ledger, now: Ledger) -> Bool {
  every area: AreaName {
    was.leaders_of(area) == now.leaders_of(area) or any change in now.unacknowledged {
      change.area == area and change.number > was.changes_raised and describes(change, was, now)
    }
  }
}

spec fn lists_only_changes(was: Ledger, now: Ledger) -> Bool {
  every change in now.unacknowledged {
    was.unacknowledged.has(change) or describes(change, was, now)
  }
}

// Whether one command may take a saved ledger from `was` to `now`.
pub spec fn can_follow(was: Ledger, now: Ledger) -> Bool {
  now.candidates == was.candidates
    and now.precincts.size == was.precincts.size
    and (every at, precinct in now.precincts {
      is_same_place(was.precincts[at], precinct)
        and never_goes_back(was.precincts[at], precinct)
        and keeps_held(was.precincts[at], precinct)
        and (has_same_figures(was.precincts[at], precinct) or now.root > was.root)
    })
    and now.root >= was.root
    and now.changes_raised >= was.changes_raised
    and lists_every_change(was, now)
}

// Whether `now` keeps all of a backup that readers can't see, and lists how the leaders differ.
pub spec fn restores(backup: Ledger, now: Ledger) -> Bool {
  now.candidates == backup.candidates
    and now.precincts.size == backup.precincts.size
    and (every at, precinct in now.precincts {
      is_same_place(backup.precincts[at], precinct) and keeps_held(backup.precincts[at], precinct)
    })
    and now.changes_raised >= backup.changes_raised
    and (every change in backup.unacknowledged { now.unacknowledged.has(change) })
    and lists_every_change(backup, now)
    and lists_only_changes(backup, now)
}

fn Ledger.leaders(self) -> Map<AreaName, List<Size>> {
  areas.leaders_by_area(@precincts, @candidates.size)
}

// Takes a batch of reports in order. Those that are counted go into one new root.
pub fn Ledger.receive(edit self, batch: [Delivery]) -> List<Outcome> {
  require every delivery in batch {
    delivery.precinct < @precincts.size and delivery.report.votes.size == @candidates.size
  }

  claim result.size == batch.size

  // No sound report is dropped: its revision or a newer one ends up counted.
  claim every delivery in batch {
    has_caught_up(@precincts[delivery.precinct], delivery.report)
  }

  // Nothing else is counted, and the precincts that the batch doesn't name are left alone.
  claim every at, precinct in @precincts {
    precinct.counted == (old @precincts)[at].counted or any delivery in batch {
      delivery.precinct == at and precinct.counted == delivery.report
    }
  }

  claim every at, precinct in @precincts {
    precinct == (old @precincts)[at] or any delivery in batch { delivery.precinct == at }
  }

  claim every at, precinct in @precincts { precinct.registered == (old @precincts)[at].registered }

  // A root's number is never used for other counts.
  claim @root == old @root + 1 or @root == old @root
  claim if @root == old @root {
    every at, precinct in @precincts { precinct.counted == (old @precincts)[at].counted }
  }

  leaders_before = @leaders()
  next_root = @root + 1
  var outcomes = List<Outcome>()
  for delivery in batch {
    invariant if not outcomes.has(:counted) {
      every at, precinct in @precincts { precinct.counted == (old @precincts)[at].counted }
    }

    outcomes.push(@precincts[delivery.precinct].receive(delivery.report, next_root))
  }

  if outcomes.has(:counted) { @start_root(leaders_before) }
  outcomes
}

// Corrects how many voters a precinct has, which may release a report that's held back.
pub fn Ledger.set_registered(edit self, precinct: Size, registered: Voters) {
  require precinct < @precincts.size
  claim if succeeds {
    @precincts[precinct].registered == registered
  } else {
    identical(self, old self)
  }

  claim every at, other in @precincts { at == precinct or other == (old @precincts)[at] }

  if @precincts[precinct].registered == registered { return }
  leaders_before = @leaders()
  next_root = @root + 1
  @precincts[precinct].set_registered(registered, next_root)
  @start_root(leaders_before)
}

// Moves on to the next root, and lists each area that it gives other leaders.
fn Ledger.start_root(edit self, leaders_before: Map<AreaName, List<Size>>) {
  claim @root == old @root + 1 and @precincts == old @precincts
  claim every area: AreaName {
    if leaders_before.get(area) is some(before)
        and before != @leaders_of(area)
        and any precinct in @precincts { areas.is_in(precinct, area) } {
      any change in @unacknowledged { change.area == area and change.number > old @changes_raised }
    }
  }

  claim every change in @unacknowledged {
    ((old @unacknowledged).has(change) and change.number <= old @changes_raised)
      or (change.root == @root
        and leaders_before.get(change.area) == change.before
        and change.after == @leaders_of(change.area)
        and change.before != change.after)
  }

  @root += 1
  for area, after in @leaders() {
    before = leaders_before[area]
    if before == after { continue }

    @changes_raised += 1
    @unacknowledged.push(LeaderChange { number: @changes_raised, root: @root, area, before, after })
  }
}

// Returns a backup, carried on to a later root that shows these figures for its precincts.
pub fn Ledger.restored(self, root: RootNumber, shown: [Figures]) -> Ledger {
  require root > @root and shown.size == @precincts.size
  claim result.root == root and restores(self, result)
  claim every at, precinct in result.precincts { has_figures(precinct, shown[at]) }

  precincts = List.filled_by(shown.size, at => @precincts[at].restored(shown[at]))
  leaders_before = @leaders()
  (skipped, reserved) = restored_numbers(leaders_before.size, @root, root)
  var number = max(@changes_raised, skipped), unacknowledged = copy @unacknowledged
  leaders_after = areas.leaders_by_area(precincts, @candidates.size)
  prove every area: AreaName { leaders_before.has(area) == leaders_after.has(area) }
  for area, after in leaders_after {
    invariant every change in unacknowledged {
      @unacknowledged.has(change)
        or (change.root == root
          and leaders_before.get(change.area) == change.before
          and leaders_after.get(change.area) == change.after
          and change.before != change.after)
    }

    invariant every name, found in leaders_after {
      _rest.has(name) or leaders_before.get(name) == found or any change in unacknowledged {
        change.area == name
          and change.number > @changes_raised
          and change.root == root
          and leaders_before.get(name) == change.before
          and change.after == found
      }
    }

    number += 1  // Even with no change, so that two backups of one root agree on an area's number.
    before = leaders_before[area]
    if before != after {
      unacknowledged.push(LeaderChange { number, root, area, before, after })
    }
  }

  prove every area: AreaName {
    leaders_after.has(area) or @leaders_of(area) == leaders_in(precincts, area, @candidates.size)
  }

  changes_raised = max(number, reserved)
  Ledger { candidates: @candidates, precincts, root, unacknowledged, changes_raised }
}

// Nothing records which numbers the lost ledger gave out, and it may have been restored itself. So
// no ledger at root R goes above R * R numbers for each area. A restore at R takes a block near the
// top of that, and each root that a backup may be from has its own. Returns the number before the
// block, and the top.
fn restored_numbers(area_count: Size, backup: RootNumber, root: RootNumber) -> (Int, Int) {
  require backup < root

  // The lost ledger may have been two roots past that limit for R - 1, with one left unpublished.
  claim result.0 >= area_count * (root - 1) * (root - 1) + 2 * area_count
  claim result.0 + area_count <= result.1 == area_count * root * root

  top = area_count * root * root
  (top - area_count * backup, top)
}

// A change may be acknowledged twice, but not before it has happened.
pub fn Ledger.acknowledge(edit self, numbers: [Int]) {
  claim succeeds == every number in numbers { 1 <= number <= @changes_raised }
  claim if succeeds {
    @unacknowledged == (old @unacknowledged).filter(change => not numbers.has(change.number))
  } else {
    identical(self, old self)
  }

  for number in numbers {
    if not (1 <= number <= @changes_raised) { fail NoSuchChange { number } }
  }

  proof numbers_rise(@unacknowledged)
  @unacknowledged.retain(change => not numbers.has(change.number))
}

// The ledger's claim only compares neighbors, since it's tested each time that a ledger is read.
proof fn numbers_rise(changes: [LeaderChange]) {
  require every at in 1..changes.size { changes[at - 1].number < changes[at].number }
  claim every later in 0..changes.size {
    every earlier in 0..later { changes[earlier].number < changes[later].number }
  }
}
