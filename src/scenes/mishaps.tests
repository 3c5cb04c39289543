// What can go wrong with a site: another ledger, a run that's stopped, or a damaged file.
import file_details
import io
import server/scenarios { read_file, remove_file, run_command, write_file }
import ./helpers { ledger_of, output_of, put_on_ballot, submit_long, submit_rows, write_reports }
import ./reader { read_page, roots }

// Publishes root 2, where Ada leads, and root 3, where Bo does. Returns the ledger at root 2.
pub fn back_up_and_correct() -> List<u8> {
  _ = submit_rows(["a1,1,40,30"])
  backup = ledger_of("site")
  _ = submit_rows(["a1,2,30,45"])
  backup
}

// Restores a ledger to an empty folder, submits each row there, and returns the ledger that makes.
pub fn carried_on_elsewhere(backup: [u8], rows: [Text]) -> List<u8> {
  write_file("elsewhere/ledger", backup)
  for row in rows {
    write_reports("reports.csv", [row])
    _ = run_command("submit elsewhere reports.csv")
  }

  ledger_of("elsewhere")
}

// Puts in a later ledger that has these contests, and has been sent these reports.
pub fn put_in_later_ledger(ballot: [Text], reports: [Text]) {
  _ = output_of("init other precincts.csv Ada Bo")
  _ = put_on_ballot("other", ballot)
  _ = submit_long("other", reports)
  for voters in [101, 102] { _ = output_of("register other b2 {voters}") }
  write_file("site/ledger", ledger_of("other"))
}

pub const link_path = "site/public/current.json"

// A run in this scene saves and writes its root, and then fails just before it can flip the link.
pub fn with_flip_blocked(scene: fn()) {
  io.make_folders("site/public/.next/in the way")
  scene()
  io.remove_tree("site/public/.next")
}

// Leaves a root that's saved and written, but that no reader was shown.
pub fn stop_before_flip(row: Text) {
  with_flip_blocked(() => { expect submit_rows([row]).exit_code == 1 })
}

// Leaves such a root that no ledger knows.
pub fn abandon_root(row: Text) {
  backup = ledger_of("site")
  stop_before_flip(row)
  write_file("site/ledger", backup)
}

// Returns the path of one of the current root's files.
pub fn file_of(id: Str) -> Text {
  if id == "all" {
    return "site/public/{roots().last() else panic("init publishes a root")}"
  }

  areas = read_page("current.json").parts
  links = areas + areas.flat_map(area => read_page(area.file).parts)
  link = links.first_where(link => read_page(link.file).id == id) else panic("there's no {id}")
  "site/public/{link.file}"
}

pub type Damage = removed | emptied | overwritten | lengthened | linked

pub fn damage(file: Str, how: Damage) {
  match how {
    :removed => remove_file(file)
    :emptied => write_file(file, "")
    :overwritten => write_file(file, "\{\}")
    :lengthened => write_file(file, ((read_file(file) else panic("it's there")).bytes) + "\n")
    :linked => {
      remove_file(file)
      file_details.make_symlink_below(io.Folder.open_to_edit("."), file, "nowhere")
    }
  }
}
