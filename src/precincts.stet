// One precinct, and the rule that decides which of its reports counts.
import bytes { Bytes }

pub type Count = Int where it >= 0

// This bound keeps the totals of millions of precincts exact, even in a browser's floats.
pub type Voters = Int where 0 <= it <= 1_000_000_000

// Roots are numbered in the order that they're published.
pub type RootNumber = Int where it >= 1

// A precinct's whole count, with a number for each candidate. A correction has a higher revision.
pub data Report { revision: Count, votes: List<Count> }

// A report that was counted, and then withdrawn. Readers are only shown its revision, so a restore
// may not know its votes.
pub data WithdrawnReport { revision: Count, votes: List<Count>? = none }

// What became of a report.
pub table Outcome     | is_held: Bool {
  counted             | false
  duplicate           | false  // It's the report that already counts.
  outdated            | false  // A report that's at least as new counts.
  over_registered     | true   // It has more votes than there are voters.
  conflicting         | true   // It has the counted revision, but other votes.
  repeats_withdrawn   | false  // It's the withdrawn report again.
  stale_and_oversized | false  // It's no newer than the withdrawn report, and has too many votes.
  reused_revision     | true   // It has the withdrawn revision, but other votes.
  behind_withdrawal   | true   // It's no newer than the withdrawn one, and may be the real return.
}

// Why a held report isn't counted, as its precinct stands now.
pub type HoldReason =
  | too_few_voters
  | revision_counted
  | revision_withdrawn
  | newer_withdrawn(revision: Count)
  | kept_by_restore  // A restore took voters that it fits, and counts nothing by itself.

pub type Precinct {
  pub readonly id: Text,
  pub readonly county: Text,
  pub readonly district: Text,
  pub readonly registered: Voters,
  pub readonly counted: Report? = none,
  pub readonly held: List<Report> = [],  // the reports that are held back, by revision
  pub readonly changed_in: RootNumber = 1,  // the first root to show the precinct as it is now
  pub readonly withdrawn: WithdrawnReport? = none,  // It's kept until a higher revision is counted.
}
  // A precinct never counts more votes than it has voters.
  claim if @counted is some(report) { report.votes.sum() <= @registered }

  // It counts nothing while its last report is withdrawn.
  claim @counted is none or @withdrawn is none

  // It never moves to another county or district.
  claim every method { is_same_place(old self, self) }

pub Precinct is Bytes {
  version = 2

  fn upgrade(take old: PrecinctV1) -> Precinct {
    PrecinctV1 { id, county, district, registered, counted, held: newest, changed_in } = take old
    held: List<Report> = if newest is some(report) { [report] } else { [] }
    Precinct { id, county, district, registered, counted, held, changed_in }
  }
}

// A precinct as earlier releases saved it, with just one held report.
type PrecinctV1 {
  id: Text,
  county: Text,
  district: Text,
  registered: Voters,
  counted: Report? = none,
  held: Report? = none,
  changed_in: RootNumber = 1,
}
  claim if @counted is some(report) { report.votes.sum() <= @registered }

pub PrecinctV1 is Bytes

pub fn Precinct.new(id: Str, county: Str, district: Str, registered: Voters) -> Precinct {
  Precinct { id, county, district, registered }
}

// Returns the precinct as a contest that's added in this root starts with it.
pub fn Precinct.blank(self, root: RootNumber) -> Precinct {
  claim is_blank_copy(self, result, root)

  Precinct { ..self, counted: none, withdrawn: none, held: [], changed_in: root }
}

pub spec fn is_blank_copy(original: Precinct, blank: Precinct, root: Int) -> Bool {
  is_same_place(original, blank)
    and blank.registered == original.registered
    and blank.counted is none
    and blank.withdrawn is none
    and blank.held.is_empty()
    and blank.changed_in == root
}

// Counts down, since the sum of a wild report's votes may not fit in an Int.
pub fn Report.fits(self, registered: Voters) -> Bool {
  claim result == (@votes.sum() <= registered)

  var remaining: Int = registered
  for count in @votes {
    if count > remaining { return false }
    remaining -= count
  }

  true
}

// The revision that was last counted, even if it has been withdrawn. It's -1 if there's been none.
pub spec fn last_revision(precinct: Precinct) -> Int {
  if precinct.counted is some(report) { return report.revision }
  if precinct.withdrawn is some(gone) { gone.revision } else { -1 }
}

// Whether `after` has withdrawn just the report that `before` counted.
pub spec fn is_withdrawn(before: Precinct, after: Precinct) -> Bool {
  before.counted is some(report)
    and after.counted is none
    and after.withdrawn is some(gone)
    and gone.revision == report.revision
    and gone.votes == report.votes
}

// Whether the two count the same report, or have withdrawn the same one, or have neither.
pub spec fn has_same_report(before: Precinct, after: Precinct) -> Bool {
  after.counted == before.counted and after.withdrawn == before.withdrawn
}

// Whether `after` has the report or the withdrawal that `before` had, or counts a newer report.
pub spec fn only_advances(before: Precinct, after: Precinct) -> Bool {
  has_same_report(before, after)
    or (after.counted is some(now) and now.revision > last_revision(before))
}

// Whether that's so, or else it has withdrawn its report.
pub spec fn never_goes_back(before: Precinct, after: Precinct) -> Bool {
  only_advances(before, after) or is_withdrawn(before, after)
}

// Whether each held report is still held, unless one that's as new or newer has been counted since,
// and perhaps then withdrawn.
pub spec fn keeps_held(before: Precinct, after: Precinct) -> Bool {
  every report in before.held {
    after.held.has(report)
      or (after.counted != before.counted
        and after.counted is some(now)
        and now.revision >= report.revision)
      or (after.withdrawn is some(gone)
        and gone.revision > last_revision(before)
        and gone.revision >= report.revision)
  }
}

pub spec fn has_caught_up(precinct: Precinct, report: Report) -> Bool {
  report.votes.sum() > precinct.registered or last_revision(precinct) >= report.revision
}

// Whether a report that fits isn't lost to a withdrawal: it's held, or is known to be the mistake.
pub spec fn outlasts_withdrawal(precinct: Precinct, report: Report) -> Bool {
  gone = precinct.withdrawn else return true
  report.votes.sum() > precinct.registered
    or precinct.held.has(report)
    or (gone.revision == report.revision and gone.votes == report.votes)
}

pub spec fn is_same_place(before: Precinct, after: Precinct) -> Bool {
  before.id == after.id and before.county == after.county and before.district == after.district
}

// Whether the two have the same news for readers, who never see a held report.
pub spec fn has_same_figures(before: Precinct, after: Precinct) -> Bool {
  has_same_report(before, after) and before.registered == after.registered
}

// Whether `after` is dated `root` if its figures have changed, and otherwise keeps its date.
pub spec fn is_dated(before: Precinct, after: Precinct, root: Int) -> Bool {
  after.changed_in == if has_same_figures(before, after) { before.changed_in } else { root }
}

fn Precinct.judge(self, report: Report) -> Outcome {
  fits = report.fits(@registered)
  if @counted is some(current) and report.revision <= current.revision {
    if report == current { return :duplicate }
    return if report.revision == current.revision and fits { :conflicting } else { :outdated }
  }

  if @withdrawn is some(gone) and report.revision <= gone.revision {
    if not fits { return :stale_and_oversized }
    if report.revision == gone.revision and gone.votes is some(votes) {
      return if votes == report.votes { :repeats_withdrawn } else { :reused_revision }
    }

    return :behind_withdrawal
  }

  if fits { :counted } else { :over_registered }
}

// The voters may have changed since the report was held, or the counted one been withdrawn. So it's
// judged again, as if it had just arrived.
pub fn Precinct.why_held(self, report: Report) -> HoldReason {
  // More voters wouldn't release this one, so the withdrawal is the reason even if it doesn't fit.
  if @withdrawn is some(gone) and report.revision < gone.revision {
    return :newer_withdrawn(gone.revision)
  }

  match @judge(report) {
    :over_registered | :stale_and_oversized => :too_few_voters
    :outdated if not report.fits(@registered) => :too_few_voters  // a conflict that no longer fits
    :conflicting | :duplicate => :revision_counted
    :reused_revision | :behind_withdrawal | :repeats_withdrawn => :revision_withdrawn
    :counted | :outdated => :kept_by_restore
  }
}

// Counts the report, holds it back or ignores it. `root` is the one that would publish it.
pub fn Precinct.receive(edit self, report: Report, root: RootNumber) -> Outcome {
  // A report is counted exactly when it's newer than the last to be counted, and isn't too large.
  spec is_newer = report.revision > last_revision(old self)
  claim (result is :counted) == (is_newer and report.votes.sum() <= @registered)
  claim @counted == if result is :counted { report } else { old @counted }
  claim only_advances(old self, self)
  claim @registered == old @registered and is_dated(old self, self, root)

  // A newer report that's too large is held back, and one that's said to be held back is kept.
  claim (result is :over_registered) == (is_newer and report.votes.sum() > @registered)
  claim if result.is_held { @held.has(report) }
  claim keeps_held(old self, self)
  claim every held in @held { held == report or (old @held).has(held) }
  claim outlasts_withdrawal(self, report)

  outcome = @judge(report)
  match outcome {
    :counted => {
      @counted = report
      @withdrawn = none
      @changed_in = root
      @held.retain(held => held.revision > report.revision)
    }
    :over_registered | :conflicting | :reused_revision | :behind_withdrawal => {
      @held.push_unique(report)
      @held.sort_by(held => held.revision)
    }
    :duplicate | :outdated | :repeats_withdrawn | :stale_and_oversized => {}
  }

  outcome
}

// Returns the revision that it counts or has withdrawn.
pub fn Precinct.last_counted_revision(self) -> Count? {
  @counted?.revision else @withdrawn?.revision
}

// Returns that report's votes, if they're known.
pub fn Precinct.last_counted_votes(self) -> List<Count>? { @counted?.votes else @withdrawn?.votes }

// Stops counting its report, if it has one. `root` is the one that would publish that.
pub fn Precinct.withdraw(edit self, root: RootNumber) {
  claim if (old @counted) is none { self == old self } else { is_withdrawn(old self, self) }
  claim @registered == old @registered and @held == old @held and is_dated(old self, self, root)

  report = @counted.take() else return
  @withdrawn = WithdrawnReport { revision: report.revision, votes: report.votes }
  @changed_in = root
}

// What readers are shown of a precinct's count.
pub data Figures {
  registered: Voters,
  counted: Report?,
  withdrawn_revision: Count?,
  changed_in: RootNumber,
} where counted is not some(report) or (report.fits(registered) and withdrawn_revision is none)

pub spec fn has_figures(precinct: Precinct, shown: Figures) -> Bool {
  precinct.registered == shown.registered
    and precinct.counted == shown.counted
    and precinct.withdrawn?.revision == shown.withdrawn_revision
    and precinct.changed_in == shown.changed_in
}

// Returns a backup's precinct with the figures that have been published since.
pub fn Precinct.restored(self, shown: Figures) -> Precinct {
  claim is_same_place(self, result) and has_figures(result, shown)

  // The held reports stay, but for just those that a report counted since has settled.
  claim keeps_held(self, result)
  claim every report in result.held {
    @held.has(report)
      and (result.counted == @counted
        or result.counted is not some(now)
        or now.revision < report.revision)
      and (shown.withdrawn_revision is not some(revision)
        or revision <= last_revision(self)
        or revision < report.revision)
  }

  Figures { registered, counted, changed_in, .. } = shown
  var held = copy @held
  if counted != @counted and counted is some(now) {
    held.retain(report => report.revision > now.revision)
  }

  var withdrawn: WithdrawnReport? = none
  if shown.withdrawn_revision is some(revision) {
    last = @last_counted_revision()
    votes = if last == revision { @last_counted_votes() } else { none }
    withdrawn = WithdrawnReport { revision, votes }
    if last is not some(own) or own < revision { held.retain(report => report.revision > revision) }
  }

  Precinct { ..self, registered, counted, withdrawn, held, changed_in }
}

// The failure of a correction that would leave fewer voters than counted votes.
pub data TooFewVoters {}

// Corrects the number of voters, and gives each held report another try.
pub fn Precinct.set_registered(edit self, registered: Voters, root: RootNumber) {
  claim only_advances(old self, self)
  claim fails == ((old @counted) is some(report) and report.votes.sum() > registered)
  claim if succeeds {
    @registered == registered and @changed_in == root
  } else {
    identical(self, old self)
  }

  // The count only changes to a held report, and none that now fits is newer than the count.
  claim @counted == old @counted or any held in old @held { @counted == held }
  claim if succeeds {
    every held in old @held { has_caught_up(self, held) }
  }

  claim keeps_held(old self, self)

  if @counted is some(report) and not report.fits(registered) { fail TooFewVoters {} }
  @registered = registered
  @changed_in = root
  for report in copy @held { _ = @receive(report, root) }
}
