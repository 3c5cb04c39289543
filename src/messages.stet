// The lines that the commands print.
import ./areas
import ./contests { Contest, main_name }
import ./ledger {
  BadCorrection, BadListing, BadWithdrawal, ContestRevision, Delivery, LeaderChange, Ledger,
}
import ./precincts { Outcome, Precinct, Report, Voters }
import ./public { Publication }
import ./site { Status }

// Marks a line with its contest, unless that's `main`.
fn about(contest: Str, line: Str) -> Text {
  if contest == main_name { line } else { "[{contest}] {line}" }
}

pub fn refused(problem: BadListing) -> Text {
  match problem {
    :named_main => "a contest can't be named {main_name}"
    :unknown_area(area) => "there's no {area.text()}"
    :altered(name) => "{name} is already there, with other candidates or another covers"
  }
}

pub fn published(publication: Publication) -> Text {
  Publication { root, written, salvaged, reused } = publication
  "published root {root}: {written} written, {salvaged} salvaged, {reused} reused"
}

table explanation(outcome: Outcome) -> Str {
  :counted             => "counted"
  :duplicate           => "already counted"
  :outdated            => "ignored, since a report that's as new or newer is counted"
  :over_registered     => "held back, with more votes than registered voters"
  :conflicting         => "held back, since that revision is counted with other votes"
  :repeats_withdrawn   => "ignored, since a report that's as new or newer was withdrawn"
  :stale_and_oversized => "ignored, since a report that's as new or newer was withdrawn"
  :reused_revision     => "held back, since that revision was withdrawn with other votes"
  :behind_withdrawal   => "held back, since a report that's as new or newer was withdrawn"
}

pub fn received(election: Ledger, delivery: Delivery, outcome: Outcome) -> Text {
  contest = election.contests[delivery.contest]
  id = contest.precincts[delivery.precinct].id
  about(contest.name, "{id} revision {delivery.report.revision}: {explanation(outcome)}")
}

pub fn not_corrected(id: Str, voters: Voters, problem: BadCorrection) -> Text {
  match problem {
    :unknown_precinct => "there's no precinct {id}"
    :outvoted(contest) => about(contest, "{id} has more than {voters} votes counted")
  }
}

pub fn withdrawn(id: Str, report: ContestRevision) -> Text {
  about(report.contest, "{id} revision {report.revision}: withdrawn")
}

pub fn not_withdrawn(id: Str, problem: BadWithdrawal) -> Text {
  match problem {
    :unknown_precinct => "there's no precinct {id}"
    :unknown_contest(name) => "there's no contest {name}"
    :not_covered(name) => "{name} doesn't cover {id}"
  }
}

fn votes_text(candidates: [Text], votes: [Int]) -> Text {
  List.filled_by(candidates.size, at => "{candidates[at]} {votes[at]}").join(", ")
}

fn held_line(contest: Contest, precinct: Precinct, report: Report) -> Text {
  votes = votes_text(contest.candidates, report.votes.map(count => Int(count)))
  reason = match precinct.why_held(report) {
    :too_few_voters => "only {precinct.registered} are registered"
    :revision_counted => "that revision is counted with other votes"
    :revision_withdrawn => "that revision was withdrawn"
    :newer_withdrawn(revision) => "revision {revision} was withdrawn"
    :kept_by_restore => "it was held before a restore, and has to be sent again"
  }

  about(contest.name, "held: {precinct.id} revision {report.revision} has {votes}, but {reason}")
}

fn leaders_text(candidates: [Text], leaders: [Size]) -> Text {
  match leaders {
    [] => "no votes"
    [only] => candidates[only]
    else => "tie ({leaders.map(at => candidates[at]).join(", ")})"
  }
}

pub fn change_line(election: Ledger, change: LeaderChange) -> Text {
  contest = election.contest(change.contest) else panic("a contest is never removed")
  before = leaders_text(contest.candidates, change.before)
  after = leaders_text(contest.candidates, change.after)
  line = "change {change.number}: {change.area.text()}, root {change.root}: {before} -> {after}"
  about(contest.name, line)
}

fn count_line(contest: Contest) -> Text {
  precincts = contest.precincts
  reporting = precincts.count(precinct => precinct.counted is not none)
  votes = votes_text(contest.candidates, areas.add_up(precincts, contest.candidates.size))
  about(contest.name, "{reporting} of {precincts.size} precincts: {votes}")
}

pub fn status(found: Status) -> List<Text> {
  Status { election, last_published } = found
  is_published = last_published == election.root
  stage = if is_published { "is published" } else { "is saved, but isn't published yet" }
  var lines: List<Text> = ["root {election.root} {stage}"]
  for contest in election.contests { lines.push(count_line(contest)) }
  for contest in election.contests {
    for precinct in contest.precincts {
      for report in precinct.held { lines.push(held_line(contest, precinct, report)) }
    }
  }

  // Until a root is published, a restore may give its changes' numbers to others.
  published_root = last_published else return lines
  changes = election.unacknowledged.filter(change => change.root <= published_root)
  lines + changes.map(change => change_line(election, change))
}
