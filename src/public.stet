// The folder that readers see: files/, roots/ and the link that says which root is current.
import file_changes
import file_details
import io
import json
import system
import ./precincts { RootNumber }
import ./problem { Problem }
import ./survey { Survey, has_page }
import ./tree { Branch, File, Page, Tree, files_folder, roots_folder }

pub const link_name = "current.json"
const next_link_name = ".next"

pub type Public { folder: io.Folder }

pub data Root { number: RootNumber, name: Text }

// How each file below a root got there. One that's salvaged was finished by an interrupted run.
pub data Publication { root: RootNumber, written: Int = 0, salvaged: Int = 0, reused: Int = 0 }

// How many of each a prune removed.
pub data Pruned { roots: Size, files: Size }

pub fn Public.create(site: io.Folder) -> Public {
  for name in [files_folder, roots_folder] { site.make_folders("public/{name}") }
  Public.open(site)
}

pub fn Public.open(site: io.Folder) -> Public { Public { folder: site.subfolder("public") } }

fn Root.from_name(name: Str) -> Root? {
  (digits, rest) = name.cut('-')
  if digits.starts_with("0") or not tree.is_file_name(try rest) { return none }
  Root { number: try RootNumber.of(try digits.parse_digits(10)), name }
}

pub fn Root.path(self) -> Text { "{roots_folder}/{@name}" }

pub fn Public.name_of(self, path: Str) -> Text { @folder.name_of(path) }

// Returns none before the first root is published, or if the link has been lost.
pub fn Public.current(self) -> Root? {
  target = file_details.link_target_in(@folder, link_name) catch io.Error { reason: :missing, .. } {
    return none
  }

  name = system.decode_file_name(target)
  Root.from_name(name.trim_prefix("{roots_folder}/"))
    else fail Problem { message: "{@folder.name_of(link_name)} doesn't lead to a root" }
}

// Returns the retained roots, oldest first.
pub fn Public.roots(self) -> List<Root> {
  claim if succeeds {
    every later in 0..result.size {
      every earlier in 0..later { result[earlier].number <= result[later].number }
    }
  }

  claim if succeeds {
    last io.Folder.list_names(_, path) returned names
      and path == roots_folder
      and every name in names {
        if Root.from_name(name) is some(root) { result.has(root) }
      }
  }

  @folder.list_names(roots_folder)
    .filter_map(name => Root.from_name(name))
    .sorted_by(root => root.number)
}

// Fails unless the file is as it was published.
pub fn Public.read_page(self, path: Str) -> Page {
  contents = @folder.read(path)
  if not path.ends_with(tree.file_name(contents)) {
    fail Problem { message: "{@folder.name_of(path)} has been changed" }
  }

  json.decode<Page>(contents) catch e { fail Problem { message: "{@folder.name_of(path)}: {e}" } }
}

// Reads all that a reader can reach from this root. A precinct is found through either of its
// areas, and is read once.
pub fn Public.survey(self, root: Root) -> Survey {
  // It tries the root and each link of each page that it could read, and returns all those pages.
  claim if succeeds {
    has_tried(result, root.path())
      and every Public.read_page(_, _) returned page {
        has_page(result, page) and every link in page.links() { has_tried(result, link.file) }
      }
  }

  var found = Survey {}, paths = Set.of([root.path()])
  while not paths.is_empty() {
    invariant paths.has(root.path()) or has_tried(found, root.path())
    invariant every Public.read_page(_, _) returned page {
      has_page(found, page)
        and every link in page.links() { paths.has(link.file) or has_tried(found, link.file) }
    }

    var linked = Set<Text>()
    for path in paths {
      invariant _rest.has(root.path()) or has_tried(found, root.path())
      invariant every Public.read_page(_, _) returned page {
        has_page(found, page) and every link in page.links() {
          _rest.has(link.file) or linked.has(link.file) or has_tried(found, link.file)
        }
      }

      page = @read_page(path) catch e {
        if e is io.Error(cause) and not is_lost(cause.reason) { fail cause }
        found.lost.push(path)
        continue
      }

      linked.extend(page.links().map(link => link.file))
      found.add(page)
    }

    paths = linked
  }

  found
}

spec fn has_tried(found: Survey, path: Str) -> Bool {
  found.lost.has(path) or any Public.read_page(_, from) returned _ { from == path }
}

// Whether a read failed because the file isn't there. A failing disk doesn't say what readers get.
fn is_lost(reason: system.FsError) -> Bool {
  reason is :missing | :link | :not_file | :is_folder | :not_folder
}

// Makes the link durable, in case the run that flipped it was killed before it could.
pub fn Public.sync_link(self) { @folder.sync() }

// Makes this tree the current one. It's safe to call again after any failure.
pub fn Public.publish(self, files: Tree) -> Publication {
  // The link never flips before the files and the root have been put in place.
  claim before Public.flip_link(_, _) { Public.put_files returned _ and Public.put_root returned _ }
  claim before Public.flip_link(_, root) { root.name == files.root().name and is_whole(files) }

  claim if succeeds { Public.flip_link returned _ }

  // A file is only written if it's missing or damaged.
  claim before file_changes.SaveBatch.stage(_, _, name, _, _) {
    last holds(_, file) returned false and file.name == name
  }

  claim before stage(_, _, name, contents) {
    last holds(_, file) returned false and file.name == name and file.contents.bytes == contents
  }

  // Nothing is removed or renamed but the link.
  claim before io.Folder.remove(_, path, _) { path == next_link_name }
  claim before io.Folder.rename(_, from, to, _, _) { from == next_link_name and to == link_name }

  root = Root { number: files.root().changed_in, name: files.root().name }
  publication = @put_files(files)
  _ = @put_root(files.root())
  @flip_link(root)
  publication
}

// Puts back each missing or damaged file of the current tree, and returns how many there were.
pub fn Public.repair(self, files: Tree) -> Int {
  claim if succeeds { is_whole(files) }

  // It only writes what it found missing or damaged, and leaves the link alone.
  claim before stage(_, _, name, contents) {
    last holds(_, file) returned false and file.name == name and file.contents.bytes == contents
  }

  claim never uses files except [
    files.read,
    io.Folder.subfolder,
    io.Folder.sync,
    file_changes.save_many,
    stage,
  ]

  below = @put_files(files)
  below.written + @put_root(files.root()).written
}

// Whether the file was found on the disk, or has been written.
spec fn is_in_place(file: File) -> Bool {
  (any holds(_, found) returned true {
    found.name == file.name and found.contents == file.contents
  }) or (any file_changes.SaveBatch.stage(_, _, name, _, _) returned _ { name == file.name })
}

spec fn are_in_place(files: [File]) -> Bool {
  every file in files { is_in_place(file) }
}

spec fn is_branch_in_place(branch: Branch) -> Bool {
  are_in_place(branch.precincts) and are_in_place(branch.areas) and is_in_place(branch.total)
}

spec fn is_whole(files: Tree) -> Bool {
  is_branch_in_place(files.main) and every branch in files.added { is_branch_in_place(branch) }
}

fn holds(folder: io.Folder, file: File) -> Bool {
  claim if succeeds {
    result == any io.Folder.read(_, name, _) returned contents {
      name == file.name and contents == file.contents.bytes
    }
  }

  contents = folder.read(file.name, file.contents.size) catch e {
    if is_lost(e.reason) or e.reason is :too_large { return false }
    fail e
  }

  contents == file.contents.bytes
}

fn Public.put_files(self, files: Tree) -> Publication {
  claim if succeeds {
    are_in_place(files.main.precincts)
      and are_in_place(files.main.areas)
      and every branch in files.added { is_branch_in_place(branch) }
  }

  totals = files.added.map(branch => branch.total)
  var levels: List<[File]> = [files.main.precincts, files.main.areas, totals]
  for done, branch in files.added {
    invariant levels.size == 3 + 2 * done
    invariant every at in 0..done {
      identical(levels[3 + 2 * at], files.added[at].precincts)
        and identical(levels[4 + 2 * at], files.added[at].areas)
    }

    levels.push(branch.precincts)
    levels.push(branch.areas)
  }

  put(@folder.subfolder(files_folder), levels, files.root().changed_in)
}

fn Public.put_root(self, root: File) -> Publication {
  put(@folder.subfolder(roots_folder), [[root]], root.changed_in)
}

// A file gets its name only after its contents are synced, so one that has its name is finished.
fn put(folder: io.Folder, levels: [[File]], root: RootNumber) -> Publication {
  claim if succeeds {
    every files in levels { are_in_place(files) }
  }

  var publication = Publication { root }
  file_changes.save_many(batch => {
    for files in levels {
      for file in files {
        if not holds(folder, file) {
          stage(edit batch, folder, file.name, file.contents)
          publication.written += 1
        } else if file.changed_in == root {
          publication.salvaged += 1
        } else {
          publication.reused += 1
        }
      }
    }
  })

  folder.sync()  // The names of salvaged files may not be durable yet.
  publication
}

// It also replaces a link that has taken the file's name.
fn stage(edit batch: file_changes.SaveBatch, folder: io.Folder, name: Str, contents: [u8]) {
  options = file_changes.SaveOptions { mode: 0o666, overwrite: :link }
  batch.stage(folder, name, options, add => add(contents))
}

// A rename replaces the link in one step, so readers never find it missing.
fn Public.flip_link(self, root: Root) {
  @folder.remove(next_link_name, durable: false)
  file_details.make_symlink_below(@folder, next_link_name, root.path())
  @folder.rename(next_link_name, link_name)
}

// Retains the newest `keep` roots and the last `keep` that were shown, which differ if a root was
// written and then abandoned. Removes what only the others reach.
pub fn Public.prune(self, keep: Size) -> Pruned {
  // Nothing is removed unless every retained root could be read, and a root is gone before any of
  // its files is.
  claim before Public.remove_roots(_, _) { Public.reachable_files returned _ }
  claim before Public.remove_files_except(_, spared) {
    last Public.reachable_files returned found
      and identical(found, spared)
      and Public.remove_roots returned _
  }

  // Neither the current root nor one of the newest is removed.
  claim before Public.remove_roots(_, expired) {
    last Public.roots returned listed
      and last Public.current returned current
      and every root in expired {
        root != current and every at, other in listed { other != root or at < listed.size - keep }
      }
  }

  // Nor is one of the last `keep` that readers were shown, whatever other roots are lying there.
  claim before Public.remove_roots(_, expired) {
    last Public.current returned current and every root in expired {
      current is not some(shown) or root.number + keep <= shown.number
    }
  }

  // The files that are spared are those of the current root, and of every root that's left.
  claim before Public.remove_files_except(_, _) {
    last Public.reachable_files(_, walked) returned _
      and (last Public.current returned current and (current is not some(root) or walked.has(root)))
      and last Public.roots returned listed
      and last Public.remove_roots(_, expired) returned _
      and every root in listed { expired.has(root) or walked.has(root) }
  }

  claim never uses files except [files.read, Public.remove_roots, Public.remove_files_except]

  roots = @roots()
  var retained = copy roots.last_items(keep)
  if @current() is some(shown) {
    retained.append(roots.filter(root => root.number > shown.number - keep))
    retained.push(shown)
  }

  reachable = @reachable_files(retained)

  expired = roots.filter(root => not retained.has(root))
  @remove_roots(expired)
  Pruned { roots: expired.size, files: @remove_files_except(reachable) }
}

// Returns the paths of the files that these pages link to.
fn Public.linked_from(self, paths: Set<Text>) -> Set<Text> {
  claim if succeeds {
    every path in paths { has_links_of(path, result) }
  }

  var linked = Set<Text>()
  for path in paths {
    for link in @read_page(path).parts { linked.add(link.file) }
  }

  linked
}

// Whether the page at this path was read, and all that it links to is in the set.
spec fn has_links_of(path: Str, files: Set<Text>) -> Bool {
  any Public.read_page(_, from) returned page {
    from == path and every link in page.parts { files.has(link.file) }
  }
}

// Whether the total at this path was read, and the set has its areas and their precincts.
spec fn has_branch_of(path: Str, files: Set<Text>) -> Bool {
  any Public.read_page(_, from) returned total {
    from == path
      and every area in total.parts { files.has(area.file) and has_links_of(area.file, files) }
  }
}

// Returns the paths of the added contests' totals.
fn Public.totals_below(self, roots: [Root]) -> Set<Text> {
  claim if succeeds {
    every root in roots {
      any Public.read_page(_, from) returned page {
        from == root.path() and every link in page.contests else [] { result.has(link.file) }
      }
    }
  }

  var totals = Set<Text>()
  for root in roots {
    for link in @read_page(root.path()).contests else [] { totals.add(link.file) }
  }

  totals
}

fn Public.reachable_files(self, roots: [Root]) -> Set<Text> {
  // It finds each root's areas, and each of those areas' precincts.
  claim if succeeds {
    every root in roots { has_branch_of(root.path(), result) }
  }

  // It finds each added contest's total, and the same below that.
  claim if succeeds {
    every root in roots {
      any Public.read_page(_, from) returned page {
        from == root.path() and every link in page.contests else [] {
          result.has(link.file) and has_branch_of(link.file, result)
        }
      }
    }
  }

  totals = @totals_below(roots)
  tops = totals.union(Set.of(roots.map(root => root.path())))
  areas = @linked_from(tops)
  reachable = totals.union(areas).union(@linked_from(areas))
  prove every path in areas { has_links_of(path, reachable) }
  prove every path in tops { has_branch_of(path, reachable) }
  prove every root in roots { tops.has(root.path()) }
  reachable
}

// It syncs even if there are none, since an earlier prune may have been killed before its sync.
fn Public.remove_roots(self, roots: [Root]) {
  claim before io.Folder.remove(_, path, _) {
    any root in roots { path == root.path() }
  }

  claim if succeeds {
    every root in roots {
      any io.Folder.remove(_, path, _) returned _ { path == root.path() }
    }
  }

  claim if succeeds {
    last io.Folder.sync(_, path) returned _ and path == roots_folder
  }

  claim before io.Folder.remove(_, _, _) { not io.Folder.sync called }
  claim never uses files except [io.Folder.remove, io.Folder.sync]

  for root in roots { @folder.remove(root.path(), durable: false) }
  @folder.sync(roots_folder)
}

// Returns how many it removed. Files that this program didn't name are left alone.
fn Public.remove_files_except(self, reachable: Set<Text>) -> Size {
  claim before io.Folder.remove(_, path, _) {
    path.starts_with("files/") and not reachable.has(path)
  }

  claim never uses files except [files.read, io.Folder.remove, io.Folder.sync]

  paths = @folder.list_names(files_folder)
    .filter(name => tree.is_file_name(name))
    .map(name => "{files_folder}/{name}")
  unreachable = paths.filter(path => not reachable.has(path))
  for path in unreachable { @folder.remove(path, durable: false) }
  @folder.sync(files_folder)
  unreachable.size
}
