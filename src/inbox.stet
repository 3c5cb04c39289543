// The folders that a file of reports moves through: inbox/, working/, and then done/ or rejected/.
//
// A file leaves the inbox before it's read, so that a newer one of the same name is never filed in
// its place. It stays in working/ until it's in the ledger, and reading it twice does no harm. Its
// sender may open it again just as it's moved, so it has to be complete in working/ as well.
import file_watch
import io
import system
import tasks
import unix
import ./precincts { RootNumber }
import ./problem { Problem }

// How often to look again if the system reports nothing.
const recheck_interval = 1s

// How soon to look again after a close, which Linux reports just before the file stops being open.
const close_delay = 20ms

// How long a file has to be left alone, if nothing else says that it's complete.
const quiet_time = 5s

// That's room for 50 candidates' votes in each of 180,000 precincts.
const max_file_bytes = 64_000_000

pub type Shelf = done | rejected

// The latest that the system has reported of a file in inbox/ or working/.
type Upload = unknown | under_way | finished

// How a file looks, and when the watcher first saw it so.
data Sighting { stat: io.Stat, since: MonotonicTime }

pub type Inbox {
  site: io.Folder,
  watch: file_watch.TreeWatch,
  uploads: Map<Text, Upload> = Map(),  // by path in the site
  sightings: Map<Text, Sighting> = Map(),  // likewise
  unfinished_move: Int? = none,  // the id of the latest move of an upload that was under way
  has_seen_close: Bool = false,  // in the latest wait
  lock: io.Lock,
}

pub fn Inbox.open(path: Path) -> Inbox {
  site = io.Folder.open_to_edit(path)
  for name in ["inbox", "working", "done", "rejected"] { site.make_folders(name) }
  lock = site.subfolder("working").lock(wait: 0s) catch io.Error { reason: :busy, .. } {
    fail Problem { message: "another run is watching {site.name}" }
  }

  // An earlier run may have moved files without syncing.
  for folder in ["done", "rejected"] { site.sync_tree(folder) }
  for folder in ["working", "inbox"] { site.sync(folder) }

  Inbox { site, watch: file_watch.watch_tree_filtered(path, [], is_unwatched), lock }
}

fn is_unwatched(path: [u8], is_folder: Bool) -> Bool {
  (top, below) = path.cut('/')
  (top != "inbox".bytes and top != "working".bytes) or (is_folder and below is not none)
}

// Linux only says whether a file is open for writing to its owner, and a sender may be another
// user.
table is_complete(is_open: Bool?, upload: Upload, is_quiet: Bool) -> Bool {
  some(true)  | _          | _     => false
  some(false) | _          | _     => true
  none        | :under_way | _     => false
  none        | :finished  | _     => true
  none        | :unknown   | true  => true
  none        | :unknown   | false => false
}

fn Inbox.is_ready(edit self, path: Str, stat: io.Stat) -> Bool {
  now = Clock.monotonic()
  if @sightings.get(path)?.stat != stat { @sightings[path] = Sighting { stat, since: now } }
  is_quiet = now - @sightings[path].since >= quiet_time
  is_complete(@site.is_open_for_writing(path), @uploads.get(path) else :unknown, is_quiet)
}

fn may_be_reports(entry: io.Entry) -> Bool {
  if entry.name.starts_with(".") or not entry.name.lower_ascii().ends_with(".csv") { return false }

  // An empty file may have been created this instant.
  entry.stat.kind is not :folder and not (entry.stat.kind is :file and entry.stat.size == 0)
}

// Returns the names of the files in working/ that can be read. If there are none, it moves the next
// ones there from the inbox, for the call after the next `wait`.
pub fn Inbox.claim_files(edit self) -> List<Text> {
  ready = @site.list("working").filter(entry => @is_ready("working/{entry.name}", entry.stat))
  if ready.is_empty() { @move_arrivals() }
  ready.map(entry => entry.name)
}

fn Inbox.move_arrivals(edit self) {
  var has_moved = false
  for entry in @site.list("inbox") {
    (from, to) = ("inbox/{entry.name}", "working/{entry.name}")
    if not may_be_reports(entry) or not @is_ready(from, entry.stat) or @site.exists(to) { continue }
    @site.rename(from, to, durable: false) catch io.Error { reason: :missing, .. } { continue }
    has_moved = true
  }

  if has_moved {
    for folder in ["working", "inbox"] { @site.sync(folder) }
  }
}

pub fn Inbox.read(self, name: Str) -> List<u8> {
  // A sender can't choose how much is read into memory.
  claim before io.Folder.read(_, _, max_bytes) { max_bytes <= max_file_bytes }
  claim never uses files except [io.Folder.read]

  @site.read("working/{name}", max_file_bytes)
}

// Files these under the root that was current once they had been read.
pub fn Inbox.put_away(self, names: [Text], shelf: Shelf, root: RootNumber) {
  // It can't replace or remove a file that's been put away, nor the ledger or a published file.
  claim never uses files except [
    files.read,
    io.Folder.make_folders,
    io.Folder.rename_new,
    io.Folder.remove,
    io.Folder.sync,
  ]
  claim before io.Folder.remove(_, path, _) { path.starts_with("working/") }

  if names.is_empty() { return }
  var folders = Set<Text>()
  for name in names {
    folder = @folder_for(name, "{shelf.name}/{root}")
    if not folders.has(folder) { @site.make_folders(folder) }
    folders.add(folder)
    to = "{folder}/{name}"
    if not @site.exists(to) { @site.rename_new("working/{name}", to, durable: false) }
  }

  for folder in folders { @site.sync(folder) }

  // A power cut can leave one file with both names.
  for name in names { @site.remove("working/{name}", durable: false) }
  @site.sync("working")
}

// Returns the first of `base`, `base`.2, `base`.3 and so on that has no other file of this name.
fn Inbox.folder_for(self, name: Str, base: Str) -> Text {
  file = @site.stat("working/{name}") else fail @site.error("working/{name}", :missing)
  var folder: Text = base, number = 1
  while @site.stat("{folder}/{name}") is some(other) and not other.is_same_file(file) {
    number += 1
    folder = "{base}.{number}"
  }

  folder
}

// Returns when something may have arrived.
pub fn Inbox.wait(edit self) {
  limit = if @has_seen_close { close_delay } else { recheck_interval }
  changes = tasks.limit_waits(limit, () => @watch.next_skipping(is_unwatched)) else []
  @has_seen_close = changes.any(change => change.kind is :closed_after_write)
  for change in changes { @note(change) }
}

fn Inbox.note(edit self, change: unix.Change) {
  path = system.decode_file_name(change.name)
  @sightings.swap_remove(path)
  match change.kind {
    :written => @uploads[path] = :under_way
    :moved_here if @unfinished_move == change.move_id => @uploads[path] = :under_way
    :closed_after_write | :moved_here => @uploads[path] = :finished
    :moved_away => if @uploads.swap_remove(path) is some(:under_way) {
      @unfinished_move = change.move_id
    }
    :created | :removed => _ = @uploads.swap_remove(path)
    :events_lost => @uploads.clear()
    :watch_ended => fail @site.error("", :missing)
    :metadata_changed | :unreadable => {}
  }
}
