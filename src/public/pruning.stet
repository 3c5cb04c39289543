// Removes old roots, and the files that only they reach.
part of public

// How many of each a prune removed.
pub data Pruned { roots: Size, files: Size }

// Retains the newest `keep` roots and the last `keep` that were shown, which differ if a root was
// written and then abandoned. Removes what only the others reach.
pub fn Public.prune(self, keep: Size) -> Pruned {
  // Nothing is removed unless every retained root could be read, and a root is gone before any of
  // its files is.
  claim before Public.remove_roots(_, _) { Public.reachable_files returned _ }
  claim before Public.remove_files_except(_, spared) {
    last Public.reachable_files returned found
      and identical(found, spared)
      and Public.remove_roots returned _
  }

  // Neither the current root nor one of the newest is removed.
  claim before Public.remove_roots(_, expired) {
    last Public.roots returned listed
      and last Public.current returned current
      and every root in expired {
        root != current and every at, other in listed { other != root or at < listed.size - keep }
      }
  }

  // Nor is one of the last `keep` that readers were shown, whatever other roots are lying there.
  claim before Public.remove_roots(_, expired) {
    last Public.current returned current and every root in expired {
      current is not some(shown) or root.number + keep <= shown.number
    }
  }

  // The files that are spared are those of the current root, and of every root that's left.
  claim before Public.remove_files_except(_, _) {
    last Public.reachable_files(_, walked) returned _
      and (last Public.current returned current and (current is not some(root) or walked.has(root)))
      and last Public.roots returned listed
      and last Public.remove_roots(_, expired) returned _
      and every root in listed { expired.has(root) or walked.has(root) }
  }

  claim never uses files except [files.read, Public.remove_roots, Public.remove_files_except]

  roots = @roots()
  var retained = copy roots.last_items(keep)
  if @current() is some(shown) {
    retained.append(roots.filter(root => root.number > shown.number - keep))
    retained.push(shown)
  }

  reachable = @reachable_files(retained)

  expired = roots.filter(root => not retained.has(root))
  @remove_roots(expired)
  Pruned { roots: expired.size, files: @remove_files_except(reachable) }
}

// Returns the paths of the files that these pages link to.
fn Public.linked_from(self, paths: Set<Text>) -> Set<Text> {
  claim if succeeds {
    every path in paths { has_links_of(path, result) }
  }

  var linked = Set<Text>()
  for path in paths {
    for link in @read_page(path).parts { linked.add(link.file) }
  }

  linked
}

// Whether the page at this path was read, and all that it links to is in the set.
spec fn has_links_of(path: Str, files: Set<Text>) -> Bool {
  any Public.read_page(_, from) returned page {
    from == path and every link in page.parts { files.has(link.file) }
  }
}

// Whether the total at this path was read, and the set has its areas and their precincts.
spec fn has_branch_of(path: Str, files: Set<Text>) -> Bool {
  any Public.read_page(_, from) returned total {
    from == path
      and every area in total.parts { files.has(area.file) and has_links_of(area.file, files) }
  }
}

// Returns the paths of the added contests' totals.
fn Public.totals_below(self, roots: [Root]) -> Set<Text> {
  claim if succeeds {
    every root in roots {
      any Public.read_page(_, from) returned page {
        from == root.path() and every link in page.contests else [] { result.has(link.file) }
      }
    }
  }

  var totals = Set<Text>()
  for root in roots {
    for link in @read_page(root.path()).contests else [] { totals.add(link.file) }
  }

  totals
}

fn Public.reachable_files(self, roots: [Root]) -> Set<Text> {
  // It finds each root's areas, and each of those areas' precincts.
  claim if succeeds {
    every root in roots { has_branch_of(root.path(), result) }
  }

  // It finds each added contest's total, and the same below that.
  claim if succeeds {
    every root in roots {
      any Public.read_page(_, from) returned page {
        from == root.path() and every link in page.contests else [] {
          result.has(link.file) and has_branch_of(link.file, result)
        }
      }
    }
  }

  totals = @totals_below(roots)
  tops = totals.union(Set.of(roots.map(root => root.path())))
  areas = @linked_from(tops)
  reachable = totals.union(areas).union(@linked_from(areas))
  prove every path in areas { has_links_of(path, reachable) }
  prove every path in tops { has_branch_of(path, reachable) }
  prove every root in roots { tops.has(root.path()) }
  reachable
}

// It syncs even if there are none, since an earlier prune may have been killed before its sync.
fn Public.remove_roots(self, roots: [Root]) {
  claim before io.Folder.remove(_, path, _) {
    any root in roots { path == root.path() }
  }

  claim if succeeds {
    every root in roots {
      any io.Folder.remove(_, path, _) returned _ { path == root.path() }
    }
  }

  claim if succeeds {
    last io.Folder.sync(_, path) returned _ and path == roots_folder
  }

  claim before io.Folder.remove(_, _, _) { not io.Folder.sync called }
  claim never uses files except [io.Folder.remove, io.Folder.sync]

  for root in roots { @folder.remove(root.path(), durable: false) }
  @folder.sync(roots_folder)
}

// Returns how many it removed. Files that this program didn't name are left alone.
fn Public.remove_files_except(self, reachable: Set<Text>) -> Size {
  claim before io.Folder.remove(_, path, _) {
    path.starts_with("files/") and not reachable.has(path)
  }

  claim never uses files except [files.read, io.Folder.remove, io.Folder.sync]

  paths = @folder.list_names(files_folder)
    .filter(name => tree.is_file_name(name))
    .map(name => "{files_folder}/{name}")
  unreachable = paths.filter(path => not reachable.has(path))
  for path in unreachable { @folder.remove(path, durable: false) }
  @folder.sync(files_folder)
  unreachable.size
}
