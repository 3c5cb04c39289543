// A generated history of reports and withdrawals, and how to play one on a site.
import server/scenarios { run_command, write_file }
import ./helpers { ledger_of, output_of, precinct_ids, write_reports }

pub type Few = Int where 0 <= it <= 3
pub type Bit = Int where 0 <= it <= 1

// A report, and whether `withdraw` is then run on its precinct.
pub data Sent { precinct: Bit, revision: Few, ada: Bit, then_withdraws: Bool }
pub type History = List<Sent> where it.size <= 4

pub fn play(folder: Str, history: [Sent]) {
  for sent in history {
    id = precinct_ids[sent.precinct]
    write_reports("reports.csv", ["{id},{sent.revision},{sent.ada},0"])
    _ = run_command("submit {folder} reports.csv")
    if sent.then_withdraws { _ = output_of("withdraw {folder} {id}") }
  }
}

// Returns the ledger that this history makes of the site's, in another folder.
pub fn played_elsewhere(history: [Sent]) -> List<u8> {
  write_file("elsewhere/ledger", ledger_of("site"))
  play("elsewhere", history)
  ledger_of("elsewhere")
}
