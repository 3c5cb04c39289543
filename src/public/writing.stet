// Publishes a new tree, or repairs the current one. Both write just the files that are lacking.
part of public

const next_link_name = ".next"

// How each file below a root got there. One that's salvaged was finished by an interrupted run.
pub data Publication { root: RootNumber, written: Int = 0, salvaged: Int = 0, reused: Int = 0 }

// Makes this tree the current one. It's safe to call again after any failure.
pub fn Public.publish(self, files: Tree) -> Publication {
  // The link never flips before the files and the root have been put in place.
  claim before Public.flip_link(_, _) { Public.put_files returned _ and Public.put_root returned _ }
  claim before Public.flip_link(_, root) { root.name == files.root().name and is_whole(files) }

  claim if succeeds { Public.flip_link returned _ }

  // A file is only written if it's missing or damaged.
  claim before file_changes.SaveBatch.stage(_, _, name, _, _) {
    last holds(_, file) returned false and file.name == name
  }

  claim before stage(_, _, name, contents) {
    last holds(_, file) returned false and file.name == name and file.contents.bytes == contents
  }

  // Nothing is removed or renamed but the link.
  claim before io.Folder.remove(_, path, _) { path == next_link_name }
  claim before io.Folder.rename(_, from, to, _, _) { from == next_link_name and to == link_name }

  root = Root { number: files.root().changed_in, name: files.root().name }
  publication = @put_files(files)
  _ = @put_root(files.root())
  @flip_link(root)
  publication
}

// Puts back each missing or damaged file of the current tree, and returns how many there were.
pub fn Public.repair(self, files: Tree) -> Int {
  claim if succeeds { is_whole(files) }

  // It only writes what it found missing or damaged, and leaves the link alone.
  claim before stage(_, _, name, contents) {
    last holds(_, file) returned false and file.name == name and file.contents.bytes == contents
  }

  claim never uses files except [
    files.read,
    io.Folder.subfolder,
    io.Folder.sync,
    file_changes.save_many,
    stage,
  ]

  below = @put_files(files)
  below.written + @put_root(files.root()).written
}

// Whether the file was found on the disk, or has been written.
spec fn is_in_place(file: File) -> Bool {
  (any holds(_, found) returned true {
    found.name == file.name and found.contents == file.contents
  }) or (any file_changes.SaveBatch.stage(_, _, name, _, _) returned _ { name == file.name })
}

spec fn are_in_place(files: [File]) -> Bool {
  every file in files { is_in_place(file) }
}

spec fn is_branch_in_place(branch: Branch) -> Bool {
  are_in_place(branch.precincts) and are_in_place(branch.areas) and is_in_place(branch.total)
}

spec fn is_whole(files: Tree) -> Bool {
  is_branch_in_place(files.main) and every branch in files.added { is_branch_in_place(branch) }
}

fn holds(folder: io.Folder, file: File) -> Bool {
  claim if succeeds {
    result == any io.Folder.read(_, name, _) returned contents {
      name == file.name and contents == file.contents.bytes
    }
  }

  contents = folder.read(file.name, file.contents.size) catch e {
    if is_lost(e.reason) or e.reason is :too_large { return false }
    fail e
  }

  contents == file.contents.bytes
}

// Puts all but the root's own file in place. They go in one batch, so that they share their syncs.
// A file gets its name only after its contents are synced, so one that has its name is finished.
fn Public.put_files(self, files: Tree) -> Publication {
  claim if succeeds {
    are_in_place(files.main.precincts)
      and are_in_place(files.main.areas)
      and every branch in files.added { is_branch_in_place(branch) }
  }

  folder = @folder.subfolder(files_folder)
  totals = files.added.map(branch => branch.total)
  var publication = Publication { root: files.root().changed_in }
  file_changes.save_many(batch => {
    put(edit batch, folder, files.main.precincts, edit publication)
    put(edit batch, folder, files.main.areas, edit publication)
    put(edit batch, folder, totals, edit publication)
    for branch in files.added {
      put(edit batch, folder, branch.precincts, edit publication)
      put(edit batch, folder, branch.areas, edit publication)
    }
  })

  folder.sync()  // The names of salvaged files may not be durable yet.
  publication
}

fn Public.put_root(self, root: File) -> Publication {
  folder = @folder.subfolder(roots_folder)
  var publication = Publication { root: root.changed_in }
  file_changes.save_many(batch => put(edit batch, folder, [root], edit publication))
  folder.sync()  // It may have been salvaged too.
  publication
}

// Adds each file that the folder lacks to the batch, and counts how each one got there.
fn put(
  edit batch: file_changes.SaveBatch,
  folder: io.Folder,
  files: [File],
  edit publication: Publication,
) {
  claim if succeeds { are_in_place(files) }

  for file in files {
    if not holds(folder, file) {
      stage(edit batch, folder, file.name, file.contents)
      publication.written += 1
    } else if file.changed_in == publication.root {
      publication.salvaged += 1
    } else {
      publication.reused += 1
    }
  }
}

// It also replaces a link that has taken the file's name.
fn stage(edit batch: file_changes.SaveBatch, folder: io.Folder, name: Str, contents: [u8]) {
  options = file_changes.SaveOptions { mode: 0o666, overwrite: :link }
  batch.stage(folder, name, options, add => add(contents))
}

// A rename replaces the link in one step, so readers never find it missing.
fn Public.flip_link(self, root: Root) {
  @folder.remove(next_link_name, durable: false)
  file_details.make_symlink_below(@folder, next_link_name, root.path())
  @folder.rename(next_link_name, link_name)
}
