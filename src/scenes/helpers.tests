// Sets up a site on a simulated machine, and runs the real main's commands on it.
import codec
import io
import system
import server/scenarios { CommandResult, read_file_bytes, run_command, write_file }
import ../main as tool

pub const precinct_list = """
  precinct,county,district,registered
  a1,Adams,North,100
  a2,Adams,South,100
  b1,Brown,North,100
  b2,Brown,South,100

  """

pub const precinct_ids: List<Text> = ["a1", "a2", "b1", "b2"]

pub const house_rows: List<Text> = ["house,district North,Cy", "house,district North,Di"]
pub const levy_rows: List<Text> = ["levy,county Adams,Yes", "levy,county Adams,No"]

pub const init_command = "init site precincts.csv Ada Bo"
pub const restore_command = "recover site --from-published"

// Every command but `watch`, which doesn't end unless it's refused.
pub const short_commands: List<Text> = [
  "status site",
  "recover site",
  "submit site next.csv",
  "ack site 1",
  "register site b2 150",
  "withdraw site a1",
  "contests site contests.csv",
  "prune site --keep 1",
  init_command,
]

pub fn with_no_site(scene: fn()) {
  scenarios.run(tool.main, autostart: false, files: [("precincts.csv", precinct_list)], () => {
    write_contests(["bond,all,Yes"])
    scene()
  })
}

pub fn set_up_site() {
  write_file("precincts.csv", precinct_list)
  _ = output_of(init_command)
}

// The site is at root 1, with the four precincts of `precinct_list`.
pub fn with_site(scene: fn()) {
  with_no_site(() => {
    set_up_site()
    scene()
  })
}

// The site has a1, a2 and b1, as in README.md.
pub fn with_three_precincts(scene: fn()) {
  with_no_site(() => {
    write_file("precincts.csv", precinct_list.replace("b2,Brown,South,100\n", ""))
    expect output_of(init_command) == "published root 1: 7 written, 0 salvaged, 0 reused\n"
    scene()
  })
}

// The site is at root 2, with house in a1 and b1, and levy in a1 and a2.
pub fn with_ballot(scene: fn()) {
  with_site(() => {
    _ = put_on_ballot("site", house_rows + levy_rows)
    scene()
  })
}

// The site is at root 3, where a1 has revision 2 in main and levy, and a2 has revision 1 in main.
pub fn with_mistake(scene: fn()) {
  with_ballot(() => {
    rows = long_rows("a1,2,main", 5, 6) + long_rows("a1,2,levy", 3, 4)
    _ = submit_long("site", rows + long_rows("a2,1,main", 2, 0))
    scene()
  })
}

pub const mistaken_totals: List<Text> = ["main [7, 6]", "house [0, 0]", "levy [3, 4]"]
pub const mended_totals: List<Text> = ["main [2, 0]", "house [0, 0]", "levy [0, 0]"]

pub const held_behind = "held back, since a report that's as new or newer was withdrawn"

// Runs a command that has to succeed, and returns what it printed.
pub fn output_of(command: Str) -> Text {
  ended = run_command(command)
  expect (ended.exit_code, ended.stderr) == (0, "")
  ended.stdout
}

pub fn failure(message: Str) -> CommandResult {
  CommandResult { exit_code: 1, stderr: "totals: {message}\n" }
}

pub fn listed_changes(command: Str) -> List<Text> {
  output_of(command).lines().filter(line => line.starts_with("change")).map(line => copy line)
}

pub fn held_lines() -> List<Text> {
  output_of("status site").lines().filter(line => line.contains("held")).map(line => copy line)
}

pub fn ledger_of(site: Str) -> List<u8> {
  read_file_bytes("{site}/ledger") else panic("{site} has a ledger")
}

// Returns the name, date and contents of all that's in a folder, to show that nothing has changed.
pub fn snapshot(folder: Str) -> List<Text> {
  entries = io.walk(system.any_path(folder), _ => true) catch e { panic("{e}") }
  entries.map(entry => {
    contents = if entry.stat.kind is :file {
      read_file_bytes("{folder}/{entry.name}")
    } else {
      none
    }

    "{entry.name} {entry.stat.modified} {codec.hex(contents else [])}"
  })
}

pub fn files_in(folder: Str) -> List<Text> {
  entries = io.walk("site/{folder}", _ => true) catch e { panic("{e}") }
  entries.filter(entry => entry.stat.kind is not :folder).map(entry => entry.name)
}

// Expects the command to exit with 1, to give these words as the reason, and to change nothing.
pub fn expect_refusal(command: Str, words: Str) {
  before = snapshot("site")
  ended = run_command(command)
  expect (ended.exit_code, ended.stdout) == (1, "") and ended.stderr.contains(words)
  expect snapshot("site") == before
}

pub fn write_reports(path: Str, rows: [Text]) {
  write_file(path, "precinct,revision,Ada,Bo\n" + rows.map(row => "{row}\n").join(""))
}

pub fn submit_rows(rows: [Text]) -> CommandResult {
  write_reports("reports.csv", rows)
  run_command("submit site reports.csv")
}

pub fn write_contests(rows: [Text]) {
  write_file("contests.csv", "contest,covers,candidate\n" + rows.map(row => "{row}\n").join(""))
}

pub fn put_on_ballot(site: Str, rows: [Text]) -> Text {
  write_contests(rows)
  output_of("contests {site} contests.csv")
}

pub fn write_long(path: Str, rows: [Text]) {
  header = "precinct,revision,contest,candidate,votes\n"
  write_file(path, header + rows.map(row => "{row}\n").join(""))
}

// Returns the two rows of a report for main, house or levy. `start` is as in "a1,1,house".
pub fn long_rows(start: Str, first: Int, second: Int) -> List<Text> {
  (one, other) = match start.cut_last(',').1 {
    some("house") => ("Cy", "Di")
    some("levy") => ("Yes", "No")
    else => ("Ada", "Bo")
  }

  ["{start},{one},{first}", "{start},{other},{second}"]
}

pub fn submit_long(site: Str, rows: [Text]) -> CommandResult {
  write_long("long.csv", rows)
  run_command("submit {site} long.csv")
}
