// Whose turn it is to change a site.
//
// The lock on the site's folder keeps runs apart, but doesn't serve them in order, and a busy
// watcher would nearly always get it first. So a command goes through a door, and waits in a line.
// Before each batch, the watcher shuts the door and lets the line empty. It opens the door again as
// the batch begins, so the commands that came meanwhile are in line for when it ends.
//
// The door and the line are locks too, shared among commands. They're on folders that a site has
// anyway, so waiting writes nothing, and a kill leaves nothing behind.
import io
import tasks
import ./public

const door_folder = public.folder_path
const line_folder = public.roots_path

// If nobody takes the site for this long, the run that's next must be suspended, and is passed.
const idle_limit = 1s

// How long a run waits before it says so.
const notice_time = 10s

pub type Role = command | watcher

type Waiter { site: read io.Folder, waited: Duration = 0s }

// Waits for this run's turn, which lasts until the result is dropped.
pub fn lock(site: io.Folder, role: Role) -> io.Lock {
  // Whatever comes of the door and the line, it ends by locking the site against every other run.
  claim if succeeds {
    last io.Folder.lock(folder, _, shared) returned _ and folder.name == site.name and not shared
  }

  var waiter = Waiter { site }
  var door = waiter.pass(door_folder, role)
  _place = waiter.pass(line_folder, role)
  if role is :command { _ = door.take() }

  loop {
    if take try_lock(site, shared: false) is some(turn) { return turn }
    waiter.pause()
  }
}

// Locks the door or the line. Returns none if it isn't there yet, or is held by a suspended run.
fn Waiter.pass(edit self, name: Str, role: Role) -> io.Lock? {
  folder = @site.subfolder(name) catch io.Error { reason: :missing, .. } { return none }
  var last_busy = @waited
  while @waited - last_busy < idle_limit {
    if take try_lock(folder, shared: role is :command) is some(held) { return held }
    if try_lock(@site, shared: true) is none { last_busy = @waited }
    @pause()
  }

  none
}

// It looks often at first, since a small site's turns are short.
fn Waiter.pause(edit self) {
  time = if @waited < 1s { 1ms } else { 20ms }
  if tasks.sleep(time) is not :woke { fail @site.error("", :canceled) }
  if @waited < notice_time <= @waited + time {
    Log.line("totals: still waiting for a turn at {@site.name}")
  }

  @waited += time
}

fn try_lock(folder: io.Folder, shared: Bool) -> io.Lock? {
  folder.lock(wait: 0s, shared) catch io.Error { reason: :busy, .. } { none }
}
