// Turns a ledger into the files that readers get.
//
// Each file is named by a hash of its contents, and names the files below it. So a report gives new
// names to its precinct and the totals above it, every other name stays, and no name ever has to
// hold anything else.
import codec
import json { Json }
import sha256
import ./areas { Area, AreaName, Division, foremost, votes_for }
import ./ledger { Ledger }
import ./precincts { Count, Precinct, RootNumber }

pub type Kind = total | county | district | precinct

// `file` is relative to the public folder.
pub data Link { kind: Kind, id: Text, file: Text }

// What a file says. Only a precinct has a county, a district and, once it's counted, a revision.
pub data Page {
  kind: Kind,
  id: Text,
  county: Text? = none,
  district: Text? = none,
  revision: Count? = none,
  changed_in: RootNumber,
  registered: Int,
  precincts: Int,
  reporting: Int,
  votes: Map<Text, Int>,
  leaders: List<Text>,
  parts: List<Link>,
}

pub Page is Json

pub data File { name: Text, contents: Text, changed_in: RootNumber }

// `root` has the total, and goes in the roots folder. The others go in the files folder.
pub data Tree { root: File, files: List<File> }

pub const files_folder = "files"
pub const roots_folder = "roots"

const hash_bytes = 16

pub fn file_name(contents: [u8]) -> Text {
  "{codec.hex(sha256.sha256(contents)[..hash_bytes])}.json"
}

pub fn is_file_name(name: Str) -> Bool {
  name.strip_suffix(".json") is some(digits) and codec.from_hex(digits)?.size == hash_bytes
}

pub fn root_name(number: RootNumber, contents: [u8]) -> Text { "{number}-{file_name(contents)}" }

table kind_of(division: Division) -> Kind {
  :total    => :total
  :county   => :county
  :district => :district
}

// Whether the page's figures are those of these precincts, under the right candidates' names.
spec fn summarizes(page: Page, precincts: [Precinct], candidates: [Text]) -> Bool {
  page.votes.keys() == candidates
    and every at, candidate in candidates {
      page.votes.get(candidate) is some(votes)
        and votes == precincts.sum(precinct => votes_for(precinct, at))
    }
    and page.leaders == foremost(page.votes.values()).map(at => candidates.get(at) else "")
    and page.registered == precincts.sum(precinct => precinct.registered)
    and page.precincts == precincts.size
    and page.reporting == precincts.count(precinct => precinct.counted is not none)
    and every precinct in precincts { precinct.changed_in <= page.changed_in }
    and any precinct in precincts { precinct.changed_in == page.changed_in }
}

spec fn shows_precinct(page: Page, precinct: Precinct, candidates: [Text]) -> Bool {
  page.kind is :precinct
    and page.id == precinct.id
    and page.county == precinct.county
    and page.district == precinct.district
    and page.revision == precinct.counted?.revision
    and page.parts.is_empty()
    and summarizes(page, [precinct], candidates)
}

spec fn is_named(page: Page, area: AreaName) -> Bool {
  page.id == area.id and match area.division {
    :total => page.kind is :total
    :county => page.kind is :county
    :district => page.kind is :district
  }
}

// Returns the page for these precincts, with no parts yet.
fn summary(kind: Kind, id: Str, precincts: [Precinct], votes: [Int], candidates: [Text]) -> Page {
  proved require candidates.all_distinct(name => name)
  proved require votes.size == candidates.size
    and every at, count in votes { count == precincts.sum(precinct => votes_for(precinct, at)) }

  claim result.kind == kind and result.id == id and result.parts.is_empty()
  claim result.county is none and result.district is none and result.revision is none
  claim summarizes(result, precincts, candidates)

  var named_votes = Map<Text, Int>()
  for at, candidate in candidates { named_votes[candidate] = votes[at] }
  prove named_votes.values() == votes

  Page {
    kind,
    id,
    changed_in: precincts.map(precinct => precinct.changed_in).max() else panic("no area is empty"),
    registered: precincts.sum(precinct => Int(precinct.registered)),
    precincts: precincts.size,
    reporting: precincts.count(precinct => precinct.counted is not none),
    votes: named_votes,
    leaders: areas.leaders(votes).map(at => candidates[at]),
    parts: [],
  }
}

fn precinct_page(precinct: Precinct, candidates: [Text]) -> Page {
  proved require candidates.all_distinct(name => name)
  claim shows_precinct(result, precinct, candidates)

  votes = areas.add_up([precinct], candidates.size)
  Page {
    ..summary(:precinct, precinct.id, [precinct], votes, candidates),
    county: precinct.county,
    district: precinct.district,
    revision: precinct.counted?.revision,
  }
}

fn area_page(area: Area, candidates: [Text], take parts: List<Link>) -> Page {
  proved require candidates.all_distinct(name => name)
  proved require area.votes.size == candidates.size and every at, count in area.votes {
    count == area.precincts.sum(precinct => votes_for(precinct, at))
  }

  claim is_named(result, area.name) and result.parts == old parts
  claim summarizes(result, area.precincts, candidates)

  kind = kind_of(area.name.division)
  Page { ..summary(kind, area.name.id, area.precincts, area.votes, candidates), parts }
}

fn encode(page: Page) -> Text { json.encode(page) + "\n" }

fn add_file(edit files: List<File>, page: Page) -> Link {
  contents = encode(page)
  name = file_name(contents)
  link = Link { kind: page.kind, id: page.id, file: "{files_folder}/{name}" }
  files.push(File { name, contents, changed_in: page.changed_in })
  link
}

pub fn render(election: Ledger) -> Tree {
  require every at, name in election.candidates { not election.candidates[..at].has(name) }

  candidates = election.candidates
  var files = List<File>(), precinct_links = Map<Text, Link>()
  for precinct in election.precincts {
    precinct_links[precinct.id] = add_file(edit files, precinct_page(precinct, candidates))
  }

  all_areas = election.areas()
  var area_links = List<Link>()
  for area in all_areas[1..] {
    parts = area.precincts.map(precinct => precinct_links[precinct.id])
    area_links.push(add_file(edit files, area_page(area, candidates, parts)))
  }

  contents = encode(area_page(all_areas[0], candidates, area_links))
  name = root_name(election.root, contents)
  Tree { root: File { name, contents, changed_in: election.root }, files }
}
