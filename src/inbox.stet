// The folders that a file of reports moves through: inbox/, working/, and then done/ or rejected/.
//
// A file leaves the inbox before it's read, so that a newer one of the same name is never filed in
// its place. It stays in working/ until it's in the ledger, and reading it twice does no harm.
import file_watch
import io
import system
import tasks
import unix
import ./precincts { RootNumber }
import ./problem { Problem }

// How often to look again if the system reports nothing.
const recheck_interval = 1s

// How long a file has to be left alone, if nothing else says that it's complete.
const quiet_time = 5s

pub type Shelf = done | rejected

// The latest that the system has reported of a file in the inbox.
type Upload = unknown | under_way | finished

pub type Inbox {
  site: io.Folder,
  watch: file_watch.TreeWatch,
  uploads: Map<Text, Upload> = Map(),
  lock: io.Lock,
}

pub fn Inbox.open(path: Path) -> Inbox {
  site = io.Folder.open_to_edit(path)
  for name in ["inbox", "working", "done", "rejected"] { site.make_folders(name) }
  lock = site.subfolder("working").lock(wait: 0s) catch io.Error { reason: :busy, .. } {
    fail Problem { message: "another run is watching {site.name}" }
  }

  // An earlier run may have moved files without syncing.
  for folder in ["done", "rejected"] { site.sync_tree(folder) }
  for folder in ["working", "inbox"] { site.sync(folder) }

  Inbox { site, watch: file_watch.watch_tree("{path}/inbox", []), lock }
}

// Linux only says whether a file is open for writing to its owner, and a sender may be another
// user.
table is_complete(is_open: Bool?, upload: Upload, is_quiet: Bool) -> Bool {
  some(true)  | _          | _     => false
  some(false) | _          | _     => true
  none        | :under_way | _     => false
  none        | :finished  | _     => true
  none        | :unknown   | true  => true
  none        | :unknown   | false => false
}

fn Inbox.is_ready(self, entry: io.Entry) -> Bool {
  name = entry.name
  if name.starts_with(".") or not name.lower_ascii().ends_with(".csv") { return false }

  // An empty file may have been created this instant.
  if entry.stat.kind is :folder or (entry.stat.kind is :file and entry.stat.size == 0) {
    return false
  }

  age = Clock.now() - entry.stat.modified.moment()
  is_quiet = age >= quiet_time or age <= 0s - quiet_time  // The sender's clock may be fast.
  is_open = @site.is_open_for_writing("inbox/{name}")
  is_complete(is_open, @uploads.get(name) else :unknown, is_quiet)
}

// Returns the names of the next files to read. Any that an earlier run left come first.
pub fn Inbox.claim_files(edit self) -> List<Text> {
  unfinished = @site.list_names("working")
  if not unfinished.is_empty() { return unfinished }

  var claimed = List<Text>()
  for entry in @site.list("inbox") {
    if not @is_ready(entry) { continue }
    (from, to) = ("inbox/{entry.name}", "working/{entry.name}")
    @site.rename(from, to, durable: false) catch io.Error { reason: :missing, .. } { continue }

    @uploads.swap_remove(entry.name)
    claimed.push(entry.name)
  }

  if not claimed.is_empty() {
    for folder in ["working", "inbox"] { @site.sync(folder) }
  }

  claimed
}

pub fn Inbox.read(self, name: Str) -> List<u8> { @site.read("working/{name}") }

// Files these under the root that was current once they had been read.
pub fn Inbox.put_away(self, names: [Text], shelf: Shelf, root: RootNumber) {
  if names.is_empty() { return }
  folder = "{shelf.name}/{root}"
  @site.make_folders(folder)
  for name in names {
    @site.rename("working/{name}", "{folder}/{name}", durable: false)
  }

  @site.sync(folder)

  // A power cut can leave one file with both names, and a rename between them then does nothing.
  for name in names { @site.remove("working/{name}", durable: false) }
  @site.sync("working")
}

// Returns when something may have arrived.
pub fn Inbox.wait(edit self) {
  changes = tasks.limit_waits(recheck_interval, () => @watch.next()) else return
  for change in changes { @note(change) }
}

fn Inbox.note(edit self, change: unix.Change) {
  name = system.decode_file_name(change.name)
  match change.kind {
    :written => @uploads[name] = :under_way
    :closed_after_write | :moved_here => @uploads[name] = :finished
    :created | :removed | :moved_away => _ = @uploads.swap_remove(name)
    :events_lost => @uploads.clear()
    :watch_ended => fail @site.error("inbox", :missing)
    :metadata_changed | :unreadable => {}
  }
}
