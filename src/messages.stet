// What the commands print, and their words for a change that the ledger refuses.
//
// Any other failure is worded where it's found, and so is the notice of a long wait in turns.stet.
import system
import ./areas
import ./contests { Contest, main_name }
import ./ledger {
  BadCorrection, BadListing, BadWithdrawal, ContestRevision, Delivery, LeaderChange, Ledger,
  NoSuchChange,
}
import ./precincts { Outcome, Precinct, Report, Voters }
import ./problem { Problem }
import ./public { Pruned, Publication }
import ./site { Recovery, Status, Update }

// It's all that `init`, `contests`, `ack` and `register` print, even if a leader has changed.
pub fn print_roots(update: Update) {
  for publication in update.publications { Console.print(published_line(publication)) }
}

fn print_changes_and_roots(update: Update) {
  for change in update.new_changes { Console.print(change_line(update.election, change)) }
  print_roots(update)
}

pub fn print_batch(batch: [Delivery], outcomes: [Outcome], update: Update) {
  for at, delivery in batch {
    Console.print(outcome_line(update.election, delivery, outcomes[at]))
  }

  print_changes_and_roots(update)
}

pub fn print_rejection(reason: Problem) {
  Log.line("totals: rejected {system.unquoted_line(reason.message)}")
}

pub fn print_withdrawal(id: Str, reports: [ContestRevision], update: Update) {
  for report in reports {
    Console.print(about(report.contest, "{id} revision {report.revision}: withdrawn"))
  }

  print_changes_and_roots(update)
}

pub fn print_recovery(recovery: Recovery) {
  match recovery {
    :published(publication) => Console.print(published_line(publication))
    :repaired(root, written) => if written > 0 {
      Console.print("repaired root {root}: {written} written")
    }
  }
}

pub fn print_prune(finished: Publication?, removed: Pruned) {
  if finished is some(publication) { Console.print(published_line(publication)) }
  roots = removed.roots.with_noun("root", "roots")
  Console.print("removed {roots} and {removed.files.with_noun("file", "files")}")
}

pub fn print_status(status: Status) {
  Status { election, last_published } = status
  is_published = last_published == election.root
  stage = if is_published { "is published" } else { "is saved, but isn't published yet" }
  Console.print("root {election.root} {stage}")
  for contest in election.contests { Console.print(count_line(contest)) }
  for contest in election.contests {
    for precinct in contest.precincts {
      for report in precinct.held { Console.print(held_line(contest, precinct, report)) }
    }
  }

  // Until a root is published, a restore may give its changes' numbers to others.
  published_root = last_published else return
  for change in election.unacknowledged {
    if change.root <= published_root { Console.print(change_line(election, change)) }
  }
}

pub fn not_added(problem: BadListing) -> Text {
  match problem {
    :named_main => "a contest can't be named {main_name}"
    :unknown_area(area) => "there's no {area.text()}"
    :altered(name) => "{name} is already there, with other candidates or another covers"
  }
}

pub fn not_acknowledged(problem: NoSuchChange) -> Text { "there's no change {problem.number}" }

pub fn not_corrected(id: Str, voters: Voters, problem: BadCorrection) -> Text {
  match problem {
    :unknown_precinct => "there's no precinct {id}"
    :outvoted(contest) => about(contest, "{id} has more than {voters} votes counted")
  }
}

pub fn not_withdrawn(id: Str, problem: BadWithdrawal) -> Text {
  match problem {
    :unknown_precinct => "there's no precinct {id}"
    :unknown_contest(name) => "there's no contest {name}"
    :not_covered(name) => "{name} doesn't cover {id}"
  }
}

// Marks a line with its contest, unless that's `main`.
fn about(contest: Str, line: Str) -> Text {
  if contest == main_name { line } else { "[{contest}] {line}" }
}

fn published_line(publication: Publication) -> Text {
  Publication { root, written, salvaged, reused } = publication
  "published root {root}: {written} written, {salvaged} salvaged, {reused} reused"
}

table explanation(outcome: Outcome) -> Str {
  :counted             => "counted"
  :duplicate           => "already counted"
  :outdated            => "ignored, since a report that's as new or newer is counted"
  :over_registered     => "held back, with more votes than registered voters"
  :conflicting         => "held back, since that revision is counted with other votes"
  :repeats_withdrawn   => "ignored, since a report that's as new or newer was withdrawn"
  :stale_and_oversized => "ignored, since a report that's as new or newer was withdrawn"
  :reused_revision     => "held back, since that revision was withdrawn with other votes"
  :behind_withdrawal   => "held back, since a report that's as new or newer was withdrawn"
}

fn outcome_line(election: Ledger, delivery: Delivery, outcome: Outcome) -> Text {
  contest = election.contests[delivery.contest]
  id = contest.precincts[delivery.precinct].id
  about(contest.name, "{id} revision {delivery.report.revision}: {explanation(outcome)}")
}

fn votes_text(candidates: [Text], votes: [Int]) -> Text {
  List.filled_by(candidates.size, at => "{candidates[at]} {votes[at]}").join(", ")
}

fn count_line(contest: Contest) -> Text {
  precincts = contest.precincts
  reporting = precincts.count(precinct => precinct.counted is not none)
  votes = votes_text(contest.candidates, areas.add_up(precincts, contest.candidates.size))
  about(contest.name, "{reporting} of {precincts.size} precincts: {votes}")
}

fn held_line(contest: Contest, precinct: Precinct, report: Report) -> Text {
  votes = votes_text(contest.candidates, report.votes.map(count => Int(count)))
  reason = match precinct.why_held(report) {
    :too_few_voters => "only {precinct.registered} are registered"
    :revision_counted => "that revision is counted with other votes"
    :revision_withdrawn => "that revision was withdrawn"
    :newer_withdrawn(revision) => "revision {revision} was withdrawn"
    :kept_by_restore => "it was held before a restore, and has to be sent again"
  }

  about(contest.name, "held: {precinct.id} revision {report.revision} has {votes}, but {reason}")
}

fn leaders_text(candidates: [Text], leaders: [Size]) -> Text {
  match leaders {
    [] => "no votes"
    [only] => candidates[only]
    else => "tie ({leaders.map(at => candidates[at]).join(", ")})"
  }
}

fn change_line(election: Ledger, change: LeaderChange) -> Text {
  contest = election.contest(change.contest) else panic("a contest is never removed")
  before = leaders_text(contest.candidates, change.before)
  after = leaders_text(contest.candidates, change.after)
  line = "change {change.number}: {change.area.text()}, root {change.root}: {before} -> {after}"
  about(contest.name, line)
}
