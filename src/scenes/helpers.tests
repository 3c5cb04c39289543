// Helpers for the tests that run the real main on a simulated machine.
import codec
import io
import system
import server/scenarios { CommandResult, read_file_bytes, run_command, write_file }

pub const precinct_list = """
  precinct,county,district,registered
  a1,Adams,North,100
  a2,Adams,South,100
  b1,Brown,North,100
  b2,Brown,South,100

  """

pub const init_command = "init site precincts.csv Ada Bo"

// Runs a command that has to succeed, and returns what it printed.
pub fn output_of(command: Str) -> Text {
  ended = run_command(command)
  expect (ended.exit_code, ended.stderr) == (0, "")
  ended.stdout
}

pub fn failure(message: Str) -> CommandResult {
  CommandResult { exit_code: 1, stderr: "totals: {message}\n" }
}

pub fn set_up_site() {
  write_file("precincts.csv", precinct_list)
  _ = output_of(init_command)
}

pub fn write_reports(path: Str, rows: [Text]) {
  write_file(path, "precinct,revision,Ada,Bo\n" + rows.map(row => "{row}\n").join(""))
}

pub fn submit_rows(rows: [Text]) -> CommandResult {
  write_reports("reports.csv", rows)
  run_command("submit site reports.csv")
}

pub const house_rows: List<Text> = ["house,district North,Cy", "house,district North,Di"]
pub const levy_rows: List<Text> = ["levy,county Adams,Yes", "levy,county Adams,No"]

pub fn write_contests(rows: [Text]) {
  write_file("contests.csv", "contest,covers,candidate\n" + rows.map(row => "{row}\n").join(""))
}

pub fn put_on_ballot(site: Str, rows: [Text]) -> Text {
  write_contests(rows)
  output_of("contests {site} contests.csv")
}

pub fn write_long(path: Str, rows: [Text]) {
  header = "precinct,revision,contest,candidate,votes\n"
  write_file(path, header + rows.map(row => "{row}\n").join(""))
}

// Returns the two rows of a report for main, house or levy. `start` is as in "a1,1,house".
pub fn long_rows(start: Str, first: Int, second: Int) -> List<Text> {
  (one, other) = match start.cut_last(',').1 {
    some("house") => ("Cy", "Di")
    some("levy") => ("Yes", "No")
    else => ("Ada", "Bo")
  }

  ["{start},{one},{first}", "{start},{other},{second}"]
}

pub fn submit_long(site: Str, rows: [Text]) -> CommandResult {
  write_long("long.csv", rows)
  run_command("submit {site} long.csv")
}

pub fn ledger_of(site: Str) -> List<u8> {
  read_file_bytes("{site}/ledger") else panic("{site} has a ledger")
}

// Publishes root 2, where Ada leads, and root 3, where Bo does. Returns the ledger at root 2.
pub fn back_up_and_correct() -> List<u8> {
  _ = submit_rows(["a1,1,40,30"])
  backup = ledger_of("site")
  _ = submit_rows(["a1,2,30,45"])
  backup
}

// Restores a ledger to an empty folder, submits each row there, and returns the ledger that makes.
pub fn carried_on_elsewhere(backup: [u8], rows: [Text]) -> List<u8> {
  write_file("elsewhere/ledger", backup)
  for row in rows {
    write_reports("reports.csv", [row])
    _ = run_command("submit elsewhere reports.csv")
  }

  ledger_of("elsewhere")
}

// Returns the name, date and contents of all that's in a folder, to show that nothing has changed.
pub fn snapshot(folder: Str) -> List<Text> {
  entries = io.walk(system.any_path(folder), _ => true) catch e { panic("{e}") }
  entries.map(entry => {
    contents = if entry.stat.kind is :file {
      read_file_bytes("{folder}/{entry.name}")
    } else {
      none
    }

    "{entry.name} {entry.stat.modified} {codec.hex(contents else [])}"
  })
}

// Expects the command to exit with 1, to give these words as the reason, and to change nothing.
pub fn expect_refusal(command: Str, words: Str) {
  before = snapshot("site")
  ended = run_command(command)
  expect (ended.exit_code, ended.stdout) == (1, "") and ended.stderr.contains(words)
  expect snapshot("site") == before
}
