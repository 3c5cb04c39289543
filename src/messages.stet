// The lines that the commands print.
import ./areas
import ./ledger { Delivery, LeaderChange, Ledger }
import ./precincts { Outcome, Precinct, Report }
import ./public { Publication }

pub fn published(publication: Publication) -> Text {
  Publication { root, written, salvaged, reused } = publication
  "published root {root}: {written} written, {salvaged} salvaged, {reused} reused"
}

table explanation(outcome: Outcome) -> Str {
  :counted         => "counted"
  :duplicate       => "already counted"
  :outdated        => "ignored, since a report that's as new or newer is counted"
  :over_registered => "held back, with more votes than registered voters"
  :conflicting     => "held back, since that revision is counted with other votes"
}

pub fn received(election: Ledger, delivery: Delivery, outcome: Outcome) -> Text {
  id = election.main().precincts[delivery.precinct].id
  "{id} revision {delivery.report.revision}: {explanation(outcome)}"
}

fn votes_text(candidates: [Text], votes: [Int]) -> Text {
  List.filled_by(candidates.size, at => "{candidates[at]} {votes[at]}").join(", ")
}

fn held_line(election: Ledger, precinct: Precinct, report: Report) -> Text {
  votes = votes_text(election.main().candidates, report.votes.map(count => Int(count)))
  reason = if not report.fits(precinct.registered) {
    "only {precinct.registered} are registered"
  } else if report.revision == precinct.counted?.revision {
    "that revision is counted with other votes"
  } else {
    "it was held before a restore, and has to be sent again"
  }

  "held: {precinct.id} revision {report.revision} has {votes}, but {reason}"
}

fn leaders_text(candidates: [Text], leaders: [Size]) -> Text {
  match leaders {
    [] => "no votes"
    [only] => candidates[only]
    else => "tie ({leaders.map(at => candidates[at]).join(", ")})"
  }
}

pub fn change_line(election: Ledger, change: LeaderChange) -> Text {
  before = leaders_text(election.main().candidates, change.before)
  after = leaders_text(election.main().candidates, change.after)
  "change {change.number}: {change.area.text()}, root {change.root}: {before} -> {after}"
}

pub fn status(election: Ledger, is_published: Bool) -> List<Text> {
  precincts = election.main().precincts
  reporting = precincts.count(precinct => precinct.counted is not none)
  votes =
    votes_text(election.main().candidates, areas.add_up(precincts, election.main().candidates.size))
  stage = if is_published { "is published" } else { "is saved, but isn't published yet" }
  var lines: List<Text> = [
    "root {election.root} {stage}",
    "{reporting} of {precincts.size} precincts: {votes}",
  ]

  for precinct in precincts {
    for report in precinct.held { lines.push(held_line(election, precinct, report)) }
  }

  lines + election.unacknowledged.map(change => change_line(election, change))
}
