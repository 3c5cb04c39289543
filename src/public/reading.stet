// Reads the published files back, as a reader would find them.
part of public

// Fails unless the file is as it was published.
pub fn Public.read_page(self, path: Str) -> Page {
  contents = @folder.read(path)
  if not path.ends_with(tree.file_name(contents)) {
    fail Problem { message: "{@folder.name_of(path)} has been changed" }
  }

  json.decode<Page>(contents) catch e { fail Problem { message: "{@folder.name_of(path)}: {e}" } }
}

// Reads all that a reader can reach from this root. A precinct is found through either of its
// areas, and is read once.
pub fn Public.survey(self, root: Root) -> Survey {
  // It tries the root and each link of each page that it could read, and returns all those pages.
  claim if succeeds {
    has_tried(result, root.path())
      and every Public.read_page(_, _) returned page {
        has_page(result, page) and every link in page.links() { has_tried(result, link.file) }
      }
  }

  var found = Survey {}, paths = Set.of([root.path()])
  while not paths.is_empty() {
    invariant paths.has(root.path()) or has_tried(found, root.path())
    invariant every Public.read_page(_, _) returned page {
      has_page(found, page)
        and every link in page.links() { paths.has(link.file) or has_tried(found, link.file) }
    }

    var linked = Set<Text>()
    for path in paths {
      invariant _rest.has(root.path()) or has_tried(found, root.path())
      invariant every Public.read_page(_, _) returned page {
        has_page(found, page) and every link in page.links() {
          _rest.has(link.file) or linked.has(link.file) or has_tried(found, link.file)
        }
      }

      page = @read_page(path) catch e {
        if e is io.Error(cause) and not is_lost(cause.reason) { fail cause }
        found.lost.push(path)
        continue
      }

      linked.extend(page.links().map(link => link.file))
      found.add(page)
    }

    paths = linked
  }

  found
}

spec fn has_tried(found: Survey, path: Str) -> Bool {
  found.lost.has(path) or any Public.read_page(_, from) returned _ { from == path }
}

// Whether a read failed because the file isn't there. A failing disk doesn't say what readers get.
fn is_lost(reason: system.FsError) -> Bool {
  reason is :missing | :link | :not_file | :is_folder | :not_folder
}
