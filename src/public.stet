// The folder that readers see: files/, roots/ and the link that says which root is current.
part public/reading, public/writing, public/pruning

import file_changes
import file_details
import io
import json
import system
import ./precincts { RootNumber }
import ./problem { Problem }
import ./survey { Survey, has_page }
import ./tree { Branch, File, Page, Tree, files_folder, roots_folder }

// These two paths are from the site's folder.
pub const folder_path = "public"
pub const roots_path = "{folder_path}/{roots_folder}"

pub const link_name = "current.json"

pub type Public { folder: io.Folder }

pub data Root { number: RootNumber, name: Text }

pub fn Public.create(site: io.Folder) -> Public {
  for name in [files_folder, roots_folder] { site.make_folders("{folder_path}/{name}") }
  Public.open(site)
}

pub fn Public.open(site: io.Folder) -> Public { Public { folder: site.subfolder(folder_path) } }

fn Root.from_name(name: Str) -> Root? {
  (digits, rest) = name.cut('-')
  if digits.starts_with("0") or not tree.is_file_name(try rest) { return none }
  Root { number: try RootNumber.of(try digits.parse_digits(10)), name }
}

pub fn Root.path(self) -> Text { "{roots_folder}/{@name}" }

pub fn Public.name_of(self, path: Str) -> Text { @folder.name_of(path) }

// Returns none before the first root is published, or if the link has been lost.
pub fn Public.current(self) -> Root? {
  target = file_details.link_target_in(@folder, link_name) catch io.Error { reason: :missing, .. } {
    return none
  }

  name = system.decode_file_name(target)
  Root.from_name(name.trim_prefix("{roots_folder}/"))
    else fail Problem { message: "{@folder.name_of(link_name)} doesn't lead to a root" }
}

// Returns the retained roots, oldest first.
pub fn Public.roots(self) -> List<Root> {
  claim if succeeds {
    every later in 0..result.size {
      every earlier in 0..later { result[earlier].number <= result[later].number }
    }
  }

  claim if succeeds {
    last io.Folder.list_names(_, path) returned names
      and path == roots_folder
      and every name in names {
        if Root.from_name(name) is some(root) { result.has(root) }
      }
  }

  @folder.list_names(roots_folder)
    .filter_map(name => Root.from_name(name))
    .sorted_by(root => root.number)
}

// Makes the link durable, in case the run that flipped it was killed before it could.
pub fn Public.sync_link(self) { @folder.sync() }
