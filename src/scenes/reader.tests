// Reads the published tree as a reader would. It shares no code with the program that it checks.
import io
import json
import system

// What a reader needs of a file. It's declared again here, so that a change to the format shows.
pub data ReadPage {
  id: Text,
  contest: Text?,
  changed_in: Int,
  registered: Int,
  reporting: Int,
  votes: Map<Text, Int>,
  parts: List<ReadLink>,
  contests: List<ReadLink> = [],
}

pub data ReadLink { file: Text }
pub ReadPage is json.Json

fn public_path(file: Str) -> Path { system.any_path("site/public/{file}") }

pub fn read_page(file: Str) -> ReadPage {
  text = io.read_text(public_path(file)) catch e { panic("{e}") }
  json.decode<ReadPage>(text) catch e { panic("{file}: {e}") }
}

// The pages below one contest's total. The precincts are by id.
data Below { areas: List<ReadPage>, precincts: Map<Text, ReadPage> }

// Walks down from a contest's total as a reader does, and checks each sum.
fn walk(total: ReadPage) -> Below {
  areas = total.parts.map(link => read_page(link.file))
  var precincts = Map<Text, ReadPage>()
  for area in areas {
    members = area.parts.map(link => read_page(link.file))
    expect_sum(area, members)
    for precinct in members {
      expect precinct.contest == total.contest and area.contest == total.contest
      expect precincts.get_or_insert(precinct.id, precinct) == precinct
    }
  }

  expect_sum(total, precincts.values())
  Below { areas, precincts }
}

fn expect_sum(area: ReadPage, precincts: [ReadPage]) {
  expect area.reporting == precincts.sum(precinct => precinct.reporting)
  for candidate, votes in area.votes {
    expect votes == precincts.sum(precinct => precinct.votes[candidate])
  }
}

// Checks `main` in a root of the four-precinct site, and returns the votes of every page by its id.
pub fn votes_below(root: Str) -> Map<Text, List<Int>> {
  total = read_page(root)
  Below { areas, precincts } = walk(total)
  expect precincts.keys() == ["a1", "a2", "b1", "b2"] and total.votes.size == 2
  Map.of([total] + areas + precincts.values(), page => (page.id, page.votes.values()))
}

// Checks every contest of a root, and that they agree on each precinct's voters. Returns the votes
// under keys such as "house a1", and "house all" for a total.
pub fn ballot_below(root: Str) -> Map<Text, List<Int>> {
  top = read_page(root)
  var found = Map<Text, List<Int>>(), voters = Map<Text, Int>()
  for total in [top] + top.contests.map(link => read_page(link.file)) {
    contest = total.contest else "main"
    for id, precinct in walk(total).precincts {
      expect voters.get_or_insert(id, precinct.registered) == precinct.registered
      found["{contest} {id}"] = precinct.votes.values()
    }

    found["{contest} all"] = total.votes.values()
  }

  found
}

// Returns each published contest's total, as in "house [5, 6]".
pub fn published_totals() -> List<Text> {
  ballot_below("current.json")
    .filter_map((key, votes) => { key.strip_suffix(" all").map(contest => "{contest} {votes}") })
}

pub fn published_votes(id: Str) -> List<Int> { votes_below("current.json")[id] }

// Returns the paths of the retained roots.
pub fn roots() -> List<Text> {
  names = io.list_names("site/public/roots") catch e { panic("{e}") }
  names.filter(name => name.ends_with(".json")).map(name => "roots/{name}")
}
