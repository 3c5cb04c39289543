// The lines that the commands print.
import ./ledger { Delivery, Ledger }
import ./precincts { Outcome }
import ./public { Publication }

pub fn published(publication: Publication) -> Text {
  Publication { root, written, salvaged, reused } = publication
  "published root {root}: {written} written, {salvaged} salvaged, {reused} reused"
}

table explanation(outcome: Outcome) -> Str {
  :counted         => "counted"
  :duplicate       => "already counted"
  :outdated        => "ignored, since a report that's as new or newer is counted"
  :over_registered => "held back, with more votes than registered voters"
  :conflicting     => "held back, since that revision is counted with other votes"
}

pub fn received(election: Ledger, delivery: Delivery, outcome: Outcome) -> Text {
  id = election.precincts[delivery.precinct].id
  "{id} revision {delivery.report.revision}: {explanation(outcome)}"
}
