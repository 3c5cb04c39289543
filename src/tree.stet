// Turns a ledger into the files that readers get.
//
// Each file is named by a hash of its contents, and names the files below it. So a report gives new
// names to its precinct and the totals above it, every other name stays, and no name ever has to
// hold anything else.
import codec
import json { Json }
import sha256
import ./areas { Area, Division }
import ./ledger { Ledger }
import ./precincts { Count, Precinct, RootNumber }

pub type Kind = total | county | district | precinct

// `file` is relative to the public folder.
pub data Link { kind: Kind, id: Text, file: Text }

// What a file says. Only a precinct has a county, a district and, once it's counted, a revision.
pub data Page {
  kind: Kind,
  id: Text,
  county: Text? = none,
  district: Text? = none,
  revision: Count? = none,
  changed_in: RootNumber,
  registered: Int,
  precincts: Int,
  reporting: Int,
  votes: Map<Text, Int>,
  leaders: List<Text>,
  parts: List<Link>,
}

pub Page is Json

pub data File { name: Text, contents: Text, changed_in: RootNumber }

// `root` has the total, and goes in the roots folder. The others go in the files folder.
pub data Tree { root: File, files: List<File> }

pub const files_folder = "files"
pub const roots_folder = "roots"

const hash_bytes = 16

pub fn file_name(contents: [u8]) -> Text {
  "{codec.hex(sha256.sha256(contents)[..hash_bytes])}.json"
}

pub fn is_file_name(name: Str) -> Bool {
  name.strip_suffix(".json") is some(digits) and codec.from_hex(digits)?.size == hash_bytes
}

pub fn root_name(number: RootNumber, contents: [u8]) -> Text { "{number}-{file_name(contents)}" }

table kind_of(division: Division) -> Kind {
  :total    => :total
  :county   => :county
  :district => :district
}

// Returns the page for these precincts, with no parts yet.
fn summary(kind: Kind, id: Str, precincts: [Precinct], votes: [Int], candidates: [Text]) -> Page {
  var named_votes = Map<Text, Int>()
  for at, candidate in candidates { named_votes[candidate] = votes[at] }

  Page {
    kind,
    id,
    changed_in: precincts.map(precinct => precinct.changed_in).max() else panic("no area is empty"),
    registered: precincts.sum(precinct => Int(precinct.registered)),
    precincts: precincts.size,
    reporting: precincts.count(precinct => precinct.counted is not none),
    votes: named_votes,
    leaders: areas.leaders(votes).map(at => candidates[at]),
    parts: [],
  }
}

fn precinct_page(precinct: Precinct, candidates: [Text]) -> Page {
  votes = areas.add_up([precinct], candidates.size)
  Page {
    ..summary(:precinct, precinct.id, [precinct], votes, candidates),
    county: precinct.county,
    district: precinct.district,
    revision: precinct.counted?.revision,
  }
}

fn area_page(area: Area, candidates: [Text], take parts: List<Link>) -> Page {
  kind = kind_of(area.name.division)
  Page { ..summary(kind, area.name.id, area.precincts, area.votes, candidates), parts }
}

fn encode(page: Page) -> Text { json.encode(page) + "\n" }

fn add_file(edit files: List<File>, page: Page) -> Link {
  contents = encode(page)
  name = file_name(contents)
  link = Link { kind: page.kind, id: page.id, file: "{files_folder}/{name}" }
  files.push(File { name, contents, changed_in: page.changed_in })
  link
}

pub fn render(election: Ledger) -> Tree {
  candidates = election.candidates
  var files = List<File>(), precinct_links = Map<Text, Link>()
  for precinct in election.precincts {
    precinct_links[precinct.id] = add_file(edit files, precinct_page(precinct, candidates))
  }

  all_areas = election.areas()
  var area_links = List<Link>()
  for area in all_areas[1..] {
    parts = area.precincts.map(precinct => precinct_links[precinct.id])
    area_links.push(add_file(edit files, area_page(area, candidates, parts)))
  }

  contents = encode(area_page(all_areas[0], candidates, area_links))
  name = root_name(election.root, contents)
  Tree { root: File { name, contents, changed_in: election.root }, files }
}
