// A site is a folder with a private ledger, and the public tree that's made from it.
//
// A change is saved in the ledger first, and published afterward. If a run is killed in between,
// the next one renders the same tree from the same ledger, and writes whatever is still missing.
import io
import ./ledger { LeaderChange, Ledger, can_follow, restores }
import ./ledger_file
import ./precincts { RootNumber }
import ./problem { Problem }
import ./public { Pruned, Public, Publication, Root, link_name }
import ./survey { takes_nothing_back }
import ./tree
import ./turns { Role }

const ledger_name = "ledger"

pub type Site { folder: io.Folder, role: Role = :command }

// A site's ledger, and the last of its roots that's been published, if any has.
pub data Status { election: Ledger, last_published: RootNumber? }

// What came of a change. It publishes up to two roots: one that an earlier run left unfinished, and
// then its own.
pub data Update {
  election: Ledger,
  new_changes: List<LeaderChange>,
  publications: List<Publication>,
}

pub type Recovery = published(Publication) | repaired(root: RootNumber, written: Int)

// What readers have seen. With no link, that may be any of the retained roots.
type Seen = linked(Root) | unlinked(retained: List<Root>)

pub fn Site.open_to_read(path: Path) -> Site { Site { folder: io.Folder.open_to_read(path) } }
pub fn Site.open_to_edit(path: Path) -> Site { Site { folder: io.Folder.open_to_edit(path) } }

pub fn Site.open_to_watch(path: Path) -> Site {
  Site { folder: io.Folder.open_to_edit(path), role: :watcher }
}

// Sets a site up, and publishes its first root. The same call again finishes an interrupted one.
pub fn create(path: Path, election: Ledger) -> Update {
  site = Site { folder: io.Folder.open_or_create(path) }
  site.start_ledger(election)
  site.change(_ => {})
}

// Saves a new site's ledger, unless an interrupted run has saved that very one.
fn Site.start_ledger(self, election: Ledger) {
  _lock = turns.lock(@folder, @role)
  existing = if @folder.exists(ledger_name) { some(@load()) } else { none }
  seen = @seen()
  if existing is some(found) {
    @check_in_step(seen, found)
    if found == election { return }
  }

  // A link shows that there's an election, even if its ledger has been lost.
  is_vacant = existing is none and seen is :unlinked(_)
  if is_vacant { @check_in_step(seen, election) }
  _ = Public.create(@folder)
  if not is_vacant {
    fail Problem { message: "{@folder.name} already has an election" }
  }

  @save(election)
}

// A save replaces the ledger in one step, so reading it needs no lock.
fn Site.load(self) -> Ledger {
  claim if succeeds {
    last io.Folder.read(_, name, _) returned saved
      and name == ledger_name
      and every election: Ledger {
        if ledger_file.holds(saved, election) { result == election }
      }
  }

  saved = @folder.read(ledger_name) catch io.Error { reason: :missing, .. } {
    fail Problem { message: "{@folder.name} has no ledger, so it isn't a site" }
  }

  ledger_file.decode(saved)
    else fail Problem { message: "{@folder.name_of(ledger_name)} is damaged" }
}

pub fn Site.status(self) -> Status {
  // It's never behind what readers see, and is only called published if they see just that root.
  claim if succeeds {
    last Site.seen returned seen and is_in_step(result.election, seen) and match seen {
      :linked(shown) => result.last_published == shown.number
        and shown.number <= result.election.root
        and Public.sync_link returned _
      :unlinked(_) => result.last_published is not some(root) or root < result.election.root
    }
  }

  // This comes first, or another run could publish a root past the ledger that was loaded.
  seen = @seen()
  election = @load()
  @check_in_step(seen, election)

  // Without the syncs, a power cut could undo what's shown, and a change's number be used again.
  @folder.sync()
  if seen is :linked(_) { Public.open(@folder).sync_link() }

  // With no link, it's the root before the ledger's, which only moved on once that was published.
  last_published: RootNumber? = match seen {
    :linked(shown) => shown.number
    :unlinked(_) => RootNumber.of(election.root - 1)
  }

  Status { election, last_published }
}

fn Site.seen(self) -> Seen {
  {
    readers = Public.open(@folder)
    if readers.current() is some(shown) { Seen.linked(shown) } else { :unlinked(readers.roots()) }
  } catch io.Error { reason: :missing, .. } {
    :unlinked([])
  }
}

// Refuses a ledger unless it gives the root that readers see, or is fit to follow what they've
// seen.
fn Site.check_in_step(self, seen: Seen, election: Ledger) {
  claim never fails Problem { is_disk_full: true, .. }  // So a prune never goes past a refusal.
  claim if succeeds { is_in_step(election, seen) }

  match seen {
    :linked(shown) => @check_linked(shown, election)
    :unlinked(retained) => @check_unlinked(retained, election)
  }
}

fn Site.check_linked(self, shown: Root, election: Ledger) {
  if election.root < shown.number {
    fail Problem {
      message: "the ledger is older than root {shown.number}, which is published. "
        + "To go on from that root, run: totals recover {@folder.name} --from-published",
    }
  }

  if election.root == shown.number {
    // A root's name has a hash of its whole tree, so no file has to be read.
    if tree.render(election).root().name != shown.name {
      fail mismatch(shown, "it has another tree")
    }
  } else {
    found = Public.open(@folder).survey(shown)
    if found.mismatch(election) is some(reason) { fail mismatch(shown, reason) }
  }
}

// Fails if there's a root above the ledger's, since the lost link may have led to it.
fn Site.check_unlinked(self, retained: [Root], election: Ledger) {
  highest = retained.max_by(root => root.number) else return
  if highest.number <= election.root { return }

  // A root that was never shown can share its number with one that was.
  readers = Public.open(@folder)
  files =
    retained.filter(root => root.number == highest.number).map(root => readers.name_of(root.path()))
  fail Problem {
    message: "{readers.name_of(link_name)} is missing, and the ledger is older than "
      + "{files.join(" and ")}. Put the link back, as README.md describes",
  }
}

// Whether the ledger has been rendered, and gave the root with this name.
spec fn gives_root(election: Ledger, root: Root) -> Bool {
  election.root == root.number and any tree.render(rendered) returned files {
    rendered == election and files.root().name == root.name
  }
}

// Whether the ledger has been found to give the published root, or to be fit to follow it. With no
// link, it's whether the ledger is as new as every root that readers may have seen.
spec fn is_in_step(election: Ledger, seen: Seen) -> Bool {
  match seen {
    :linked(shown) => gives_root(election, shown)
      or (election.root > shown.number
        and any Public.survey(_, root) returned found {
          root == shown and takes_nothing_back(election, found)
        })
    :unlinked(retained) => every root in retained { root.number <= election.root }
  }
}

// Whether that's so of the latest ledger that was loaded, and the latest link that was read.
spec fn is_checked() -> Bool {
  last Site.load returned loaded and last Site.seen returned seen and is_in_step(loaded, seen)
}

fn mismatch(shown: Root, reason: Str) -> Problem {
  Problem { message: "the ledger doesn't match root {shown.number}, which is published: {reason}" }
}

fn Site.save(self, election: Ledger) {
  // What's saved reads back as this ledger, and the save is a durable one.
  claim if succeeds {
    last io.Folder.save(_, name, saved, _, is_durable) returned _
      and name == ledger_name
      and is_durable
      and ledger_file.holds(saved, election)
  }

  @folder.save(ledger_name, ledger_file.encode(election))
}

// Every change to the ledger goes through here, one run at a time.
pub fn Site.change<E>(self, change: fn(edit Ledger) fails E) -> Update {
  // Readers never see counts that a crash could take out of the ledger.
  claim before Site.publish(_, shown) {
    (last Site.load returned loaded and loaded == shown) or Site.save(election: shown) returned _
  }

  // Nothing comes of a ledger that's out of step with what readers see.
  claim before Site.publish(_, _) { is_checked() }
  claim before Site.save(_, _) { is_checked() }

  // No command saves a ledger that goes back on the one it loaded.
  claim before Site.save(_, now) { last Site.load returned was and can_follow(was, now) }
  claim before Site.load(_) { turns.lock returned _ }

  _lock = turns.lock(@folder, @role)
  was = @load()
  var publications = List<Publication>()
  if @catch_up(was) is some(finished) { publications.push(finished) }

  var now = copy was
  change(edit now)
  if now != was { @save(now) }
  if now.root != was.root { publications.push(@publish(now)) }
  new_changes = now.changes_since(was)
  Update { election: now, new_changes, publications }
}

// Finishes an interrupted publication, or else puts back what the published root has lost.
pub fn Site.recover(self) -> Recovery {
  claim before Site.load(_) { turns.lock returned _ }

  claim before Site.publish(_, _) { is_checked() }
  claim before Public.repair(_, _) { is_checked() }

  // Either way, it goes over the whole tree of the ledger that it loaded.
  claim before Site.publish(_, shown) { last Site.load returned loaded and loaded == shown }
  claim before Public.repair(_, files) {
    last Site.load returned loaded and tree.shows(files, loaded)
  }

  claim if succeeds { Public.publish returned _ or Public.repair returned _ }

  _lock = turns.lock(@folder, @role)
  election = @load()
  if @catch_up(election) is some(publication) { return :published(publication) }
  :repaired(election.root, Public.open(@folder).repair(tree.render(election)))
}

// Brings a ledger that's older than the published root up to it, and leaves any other as it is.
pub fn Site.restore(self) {
  claim before Site.load(_) { turns.lock returned _ }

  // What's saved is the backup, carried on to just the tree that readers see.
  claim before Site.save(_, now) { last Site.load returned backup and restores(backup, now) }

  claim before Site.save(_, now) {
    last Site.seen returned seen and seen is :linked(shown) and gives_root(now, shown)
  }

  // The ledger is all that it writes.
  claim never uses files except [
    files.read,
    io.Folder.subfolder,
    io.Folder.lock,
    io.Folder.sync,
    Site.save,
  ]

  _lock = turns.lock(@folder, @role)
  backup = @load()
  :linked(shown) = @seen() else return
  if shown.number <= backup.root { return }

  readers = Public.open(@folder)
  found = readers.survey(shown)
  if found.lost.first() is some(path) {
    fail Problem { message: "can't restore, since {readers.name_of(path)} is missing or damaged" }
  }

  restored = found.restore(backup, shown.number)
  if restored is not some(election) or tree.render(election).root().name != shown.name {
    fail mismatch(shown, "it's another election's")
  }

  readers.sync_link()  // The run that flipped it may have been killed before it could.
  @save(election)
}

// The lock keeps this from removing the files of a root that's about to be published. Returns
// the root that an earlier run left unfinished, if it published one, and what it removed.
pub fn Site.prune(self, keep: Size) -> (Publication?, Pruned) {
  claim before Site.load(_) { turns.lock returned _ }
  claim before Site.publish(_, shown) {
    is_checked() and last Site.load returned loaded and loaded == shown
  }

  claim before Public.prune(_, _) { is_checked() }
  claim before Public.prune(_, kept) { kept == keep and Public.sync_link returned _ }

  // An interrupted run's files are only given up once it has been tried again.
  claim before Public.prune(_, _) { Site.catch_up returned _ or Site.publish called }
  claim if succeeds { Site.catch_up returned _ }

  _lock = turns.lock(@folder, @role)
  election = @load()
  finished = @catch_up(election) catch Problem { is_disk_full: true, .. } {
    removed = Public.open(@folder).prune(keep)
    return (@catch_up(election), removed)
  }

  (finished, Public.open(@folder).prune(keep))
}

// Finishes what an interrupted run left, so that the ledger's root is published, durably. Returns
// none if readers could see it already.
fn Site.catch_up(self, election: Ledger) -> Publication? {
  claim if succeeds {
    last Site.seen returned seen
      and (result is none) == (seen is :linked(current) and current.number == election.root)
  }

  seen = @seen()
  @check_in_step(seen, election)
  readers = Public.create(@folder)  // A site that's restored may have only its ledger.

  // That run may have been killed between a rename and its sync.
  @folder.sync()
  readers.sync_link()

  if seen is :linked(shown) and shown.number == election.root { return none }
  @publish(election)
}

fn Site.publish(self, election: Ledger) -> Publication {
  claim before Public.publish(_, files) { tree.shows(files, election) }

  Public.open(@folder).publish(tree.render(election)) catch io.Error(cause) {
    fail Problem {
      message: "root {election.root} is saved, but isn't published yet: {cause.unquoted()}",
      is_disk_full: cause.reason is :full,
    }
  }
}
