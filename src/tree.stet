// Turns a ledger into the files that readers get.
//
// Each file is named by a hash of its contents, and names the files below it. So a report gives new
// names to its precinct and the totals above it, every other name stays, and no name ever has to
// hold anything else.
part proofs/tree

import codec
import json { Json }
import sha256
import ./areas { Area, AreaName, Division, foremost, is_in, lists_each_once, votes_for }
import ./contests { Contest }
import ./ledger { Ledger }
import ./precincts { Count, Precinct, RootNumber, has_same_figures, is_same_place }

pub type Kind = total | county | district | precinct

// `file` is relative to the public folder.
pub data Link { kind: Kind, id: Text, file: Text }

// What a file says. Only a precinct has a county, a district and, once it's counted, a revision,
// which moves to `withdrawn` if that report is. Only an added contest's files have `contest`, and
// its total has `covers` too. Only the root has `contests`, once there are added ones.
pub data Page {
  kind: Kind,
  id: Text,
  contest: Text? = none,
  covers: Text? = none,
  county: Text? = none,
  district: Text? = none,
  revision: Count? = none,
  withdrawn: Count? = none,
  changed_in: RootNumber,
  registered: Int,
  precincts: Int,
  reporting: Int,
  votes: Map<Text, Int>,
  leaders: List<Text>,
  parts: List<Link>,
  contests: List<Link>? = none,
}

pub Page is Json

// Returns the links that a reader can follow from this page.
pub fn Page.links(self) -> List<Link> { @parts + (@contests else []) }

pub type File {
  pub readonly name: Text,
  pub readonly contents: Text,
  pub readonly changed_in: RootNumber,
  page: ProofOnly<Page>,
}
  // A reader who parses the file gets its page.
  claim json.means(@contents, @page)

  // The page alone decides the contents, and they decide the name.
  claim @contents == encode(@page)
  claim (@page.kind is :total and @page.contest is none) or @name == file_name(@contents)

// The total of `main` is the root, and goes in the roots folder. The others go in the files folder.
pub type Tree { pub readonly main: Branch, pub readonly added: List<Branch> }
  // The root links to each added contest's total, in order, and has no such list if there are none.
  claim (@main.total.page.contests is none) == @added.is_empty()
  claim are_links_to(@main.total.page.contests else [], @added.map(branch => branch.total))

pub fn Tree.root(self) -> read File { @main.total }

// One contest's files.
pub type Branch {
  pub readonly total: File,
  pub readonly areas: List<File>,
  pub readonly precincts: List<File>,
}
  // The total links to every area's file, and its counts are the sum of all the precincts' files.
  claim @total.page.kind is :total and are_links_to(@total.page.parts, @areas)
  claim adds_up(@total.page, @precincts)

  // No file is shared with another contest.
  claim are_labeled(@areas, @total.page.contest) and are_labeled(@precincts, @total.page.contest)

  // An area's file links to just its precincts' files, and its counts are their sum.
  claim every area in @areas {
    area.page.kind is :county | :district
      and are_links_to(area.page.parts, files_in(area.page, @precincts))
      and adds_up(area.page, files_in(area.page, @precincts))
  }

  // Each precinct's county has one file, and so has its district.
  claim @areas.all_distinct(area => (area.page.kind, area.page.id))
  claim every precinct in @precincts { has_both_areas(precinct.page, @areas) }

spec fn is_labeled(page: Page, label: Text?) -> Bool {
  page.contest == label and page.covers is none and page.contests is none
}

spec fn are_labeled(files: [File], label: Text?) -> Bool {
  every file in files { is_labeled(file.page, label) }
}

spec fn is_part_of(precinct: Page, area: Page) -> Bool {
  (area.kind is :county and precinct.county == area.id)
    or (area.kind is :district and precinct.district == area.id)
}

spec fn has_both_areas(precinct: Page, areas: [File]) -> Bool {
  (any area in areas {
    area.page.kind is :county and is_part_of(precinct, area.page)
  })
    and (any area in areas {
      area.page.kind is :district and is_part_of(precinct, area.page)
    })
}

spec fn files_in(area: Page, precincts: [File]) -> [File] {
  precincts.filter(file => is_part_of(file.page, area))
}

spec fn is_link_to(link: Link, file: File) -> Bool {
  link.kind == file.page.kind and link.id == file.page.id and link.file == "files/" + file.name
}

spec fn are_links_to(links: [Link], files: [File]) -> Bool {
  links.size == files.size and every at, link in links { is_link_to(link, files[at]) }
}

spec fn adds_up(area: Page, precincts: [File]) -> Bool {
  (every file in precincts { file.page.votes.keys() == area.votes.keys() })
    and every candidate, votes in area.votes {
      votes == precincts.sum(file => file.page.votes.get(candidate) else 0)
    }
    and area.reporting == precincts.sum(file => file.page.reporting)
}

pub const files_folder = "files"
pub const roots_folder = "roots"

const hash_bytes = 16

pub fn file_name(contents: [u8]) -> Text {
  "{codec.hex(sha256.sha256(contents)[..hash_bytes])}.json"
}

pub fn is_file_name(name: Str) -> Bool {
  digits = name.strip_suffix(".json") else return false
  digits == digits.lower_ascii() and codec.from_hex(digits)?.size == hash_bytes
}

pub fn root_name(number: RootNumber, contents: [u8]) -> Text { "{number}-{file_name(contents)}" }

pub table kind_of(division: Division) -> Kind {
  :total    => :total
  :county   => :county
  :district => :district
}

// Whether the page's figures are those of these precincts, under the right candidates' names.
spec fn has_figures_of(page: Page, precincts: [Precinct], candidates: [Text]) -> Bool {
  page.votes.keys() == candidates
    and every at, candidate in candidates {
      page.votes.get(candidate) is some(votes)
        and votes == precincts.sum(precinct => votes_for(precinct, at))
    }
    and page.leaders == foremost(page.votes.values()).map(at => candidates.get(at) else "")
    and page.registered == precincts.sum(precinct => precinct.registered)
    and page.precincts == precincts.size
    and page.reporting == precincts.count(precinct => precinct.counted is not none)
}

// Whether it also has the date of the latest of them.
spec fn summarizes(page: Page, precincts: [Precinct], candidates: [Text]) -> Bool {
  has_figures_of(page, precincts, candidates)
    and every precinct in precincts { precinct.changed_in <= page.changed_in }
    and any precinct in precincts { precinct.changed_in == page.changed_in }
}

spec fn shows_precinct(page: Page, precinct: Precinct, candidates: [Text]) -> Bool {
  page.kind is :precinct
    and page.id == precinct.id
    and page.county == precinct.county
    and page.district == precinct.district
    and page.revision == precinct.counted?.revision
    and page.withdrawn == precinct.withdrawn?.revision
    and page.parts.is_empty()
    and summarizes(page, [precinct], candidates)
}

spec fn is_named(page: Page, area: AreaName) -> Bool {
  page.county is none
    and page.district is none
    and page.revision is none
    and page.withdrawn is none
    and page.id == area.id
    and match area.division {
      :total => page.kind is :total
      :county => page.kind is :county
      :district => page.kind is :district
    }
}

// Returns the page for these precincts of the contest, with no parts yet.
fn summary(kind: Kind, id: Str, precincts: [Precinct], votes: [Int], contest: Contest) -> Page {
  proved require contest.candidates.all_distinct(name => name)
  proved require votes.size == contest.candidates.size
    and every at, count in votes { count == precincts.sum(precinct => votes_for(precinct, at)) }

  claim result.kind == kind and result.id == id and result.parts.is_empty()
  claim result.county is none and result.district is none
  claim result.revision is none and result.withdrawn is none
  claim summarizes(result, precincts, contest.candidates) and is_labeled(result, contest.label())

  candidates = contest.candidates
  var named_votes = Map<Text, Int>()
  for at, candidate in candidates {
    invariant named_votes.keys() == candidates[..at] and named_votes.values() == votes[..at]

    named_votes[candidate] = votes[at]
  }

  prove named_votes.values() == votes

  Page {
    kind,
    id,
    contest: contest.label(),
    changed_in: precincts.map(precinct => precinct.changed_in).max() else panic("no area is empty"),
    registered: precincts.sum(precinct => Int(precinct.registered)),
    precincts: precincts.size,
    reporting: precincts.count(precinct => precinct.counted is not none),
    votes: named_votes,
    leaders: areas.leaders(votes).map(at => candidates[at]),
    parts: [],
  }
}

fn precinct_page(precinct: Precinct, contest: Contest) -> Page {
  proved require contest.candidates.all_distinct(name => name)
  claim shows_precinct(result, precinct, contest.candidates) and is_labeled(result, contest.label())

  votes = areas.add_up([precinct], contest.candidates.size)
  Page {
    ..summary(:precinct, precinct.id, [precinct], votes, contest),
    county: precinct.county,
    district: precinct.district,
    revision: precinct.counted?.revision,
    withdrawn: precinct.withdrawn?.revision,
  }
}

fn area_page(area: Area, contest: Contest, take parts: List<Link>) -> Page {
  proved require contest.candidates.all_distinct(name => name)
  proved require area.votes.size == contest.candidates.size and every at, count in area.votes {
    count == area.precincts.sum(precinct => votes_for(precinct, at))
  }

  claim is_named(result, area.name) and result.parts == old parts
  claim summarizes(result, area.precincts, contest.candidates)
  claim is_labeled(result, contest.label())

  kind = kind_of(area.name.division)
  Page { ..summary(kind, area.name.id, area.precincts, area.votes, contest), parts }
}

fn encode(page: Page) -> Text {
  claim json.means(result, page)

  json.encode(page) + "\n"
}

fn File.new(page: Page) -> File {
  contents = encode(page)
  File { name: file_name(contents), contents, changed_in: page.changed_in, page: proof_only(page) }
}

fn Link.to(kind: Kind, id: Str, file: File) -> Link {
  Link { kind, id, file: "{files_folder}/{file.name}" }
}

fn add_file(edit files: List<File>, page: Page) -> Link {
  claim files.size == old files.size + 1 and identical(files[..files.size - 1], old files)
  claim identical(files[files.size - 1].page, page) and is_link_to(result, files[files.size - 1])

  file = File(page)
  link = Link.to(page.kind, page.id, file)
  files.push(file)
  link
}

spec fn show_precincts(files: [File], precincts: [Precinct], candidates: [Text]) -> Bool {
  files.size == precincts.size
    and every at, file in files { shows_precinct(file.page, precincts[at], candidates) }
}

spec fn show_areas(files: [File], precincts: [Precinct], candidates: [Text]) -> Bool {
  every file in files {
    every area: AreaName {
      if is_named(file.page, area) {
        summarizes(file.page, precincts.filter(precinct => is_in(precinct, area)), candidates)
      }
    }
  }
}

// Whether each precinct has a file with its counted report, and each total has its precincts'
// figures.
spec fn shows_contest(branch: Branch, contest: Contest) -> Bool {
  show_precincts(branch.precincts, contest.precincts, contest.candidates)
    and show_areas(branch.areas, contest.precincts, contest.candidates)
    and has_figures_of(branch.total.page, contest.precincts, contest.candidates)
    and branch.total.page.contest == contest.label()
}

spec fn is_added_total(file: File, contest: Contest) -> Bool {
  file.page.id == contest.name
    and file.page.covers == contest.covers.as_covers()
    and summarizes(file.page, contest.precincts, contest.candidates)
    and file.name == file_name(file.contents)
}

// Whether the tree has each of the ledger's contests, and the ledger's root number.
pub spec fn shows(tree: Tree, election: Ledger) -> Bool {
  shows_contest(tree.main, election.contests[0])
    and tree.main.total.changed_in == election.root
    and tree.main.total.page.changed_in == election.root
    and tree.added.size == election.contests.size - 1
    and every at, branch in tree.added {
      shows_contest(branch, election.contests[at + 1])
        and is_added_total(branch.total, election.contests[at + 1])
    }
}

// Returns the precincts' files, and the links to them by id.
fn render_precincts(contest: Contest) -> (List<File>, Map<Text, Link>) {
  proved require contest.candidates.all_distinct(name => name)
  claim show_precincts(result.0, contest.precincts, contest.candidates)
  claim are_labeled(result.0, contest.label())
  claim every file in result.0 {
    result.1.get(file.page.id) is some(link) and is_link_to(link, file)
  }

  var files = List<File>(), links = Map<Text, Link>()
  for precinct in contest.precincts {
    if links.has(precinct.id) { panic("two precincts have the same id") }
    links[precinct.id] = add_file(edit files, precinct_page(precinct, contest))
  }

  (files, links)
}

// Where a contest's total goes: in the root, with the links to the others, or below it.
type Place = root(number: RootNumber, contests: List<Link>?) | below_root

spec fn is_total_at(file: File, contest: Contest, place: Place) -> Bool {
  match place {
    :root(number, contests) => file.name == root_name(number, file.contents)
      and file.changed_in == number
      and file.page.changed_in == number
      and file.page.contests == contests
    :below_root => is_added_total(file, contest)
  }
}

fn total_file(total: Page, contest: Contest, place: Place) -> File {
  proved require total.kind is :total and (place is :below_root or total.contest is none)

  match place {
    :root(number, contests) => {
      page = Page { ..total, changed_in: number, contests }
      contents = encode(page)
      File {
        name: root_name(number, contents),
        contents,
        changed_in: number,
        page: proof_only(page),
      }
    }
    :below_root => File(Page { ..total, id: contest.name, covers: contest.covers.as_covers() })
  }
}

fn render_contest(contest: Contest, place: Place) -> Branch {
  require every at, name in contest.candidates { not contest.candidates[..at].has(name) }
  proved require place is :below_root or contest.label() is none

  claim shows_contest(result, contest) and is_total_at(result.total, contest, place)

  spec candidates = contest.candidates
  (precincts, precinct_links) = render_precincts(contest)
  all_areas = contest.areas()
  var area_files = List<File>(), area_links = List<Link>()
  for at, area in all_areas[1..] {
    invariant area_files.size == at and are_links_to(area_links, area_files)
    invariant every k, file in area_files { is_named(file.page, all_areas[k + 1].name) }
    invariant show_areas(area_files, contest.precincts, candidates)
    invariant are_labeled(area_files, contest.label())
    invariant every file in area_files {
      are_links_to(file.page.parts, files_in(file.page, precincts))
        and adds_up(file.page, files_in(file.page, precincts))
    }

    parts = area.precincts.map(precinct => precinct_links[precinct.id])
    page = area_page(area, contest, parts)
    proof same_members(precincts, contest.precincts, candidates, page, area.name)
    proof sums_agree(page, files_in(page, precincts), area.precincts, candidates)
    prove are_links_to(page.parts, files_in(page, precincts))
    area_links.push(add_file(edit area_files, page))
  }

  total = total_file(area_page(all_areas[0], contest, area_links), contest, place)
  prove all_areas[0].precincts == contest.precincts
  proof sums_agree(total.page, precincts, contest.precincts, candidates)
  proof areas_cover(area_files, all_areas, precincts, contest.precincts, candidates)
  Branch { total, areas: area_files, precincts }
}

pub fn render(election: Ledger) -> Tree {
  claim shows(result, election)
  claim result.root().name == root_name(election.root, result.root().contents)

  // An added contest's files depend on nothing else, so they stay for as long as it's left alone.
  claim every at, branch in result.added {
    identical(branch, render_contest(election.contests[at + 1], :below_root))
  }

  var added = List<Branch>(), links = List<Link>()
  for contest in election.contests[1..] {
    branch = render_contest(contest, :below_root)
    links.push(Link.to(:total, contest.name, branch.total))
    added.push(branch)
  }

  place = Place.root(election.root, if links.is_empty() { none } else { links })
  Tree { main: render_contest(election.main(), place), added }
}

// Whether readers would see no difference between the two.
spec fn looks_the_same(was: Precinct, now: Precinct) -> Bool {
  is_same_place(was, now) and has_same_figures(was, now) and was.changed_in == now.changed_in
}

spec fn is_untouched(area: AreaName, was: [Precinct], now: [Precinct]) -> Bool {
  was.size == now.size and every at, precinct in was {
    is_same_place(precinct, now[at])
      and (not is_in(precinct, area) or looks_the_same(precinct, now[at]))
  }
}

spec fn is_same_file(a: File, b: File) -> Bool { a.name == b.name and a.contents == b.contents }

// A precinct keeps its file unless it changes, and an area does unless one of its precincts does.
pub proof fn unchanged_files_are_reused(was: Contest, before: Branch, now: Contest, after: Branch) {
  require shows_contest(before, was), shows_contest(after, now)
  require was.name == now.name,
    was.candidates == now.candidates,
    was.precincts.size == now.precincts.size
  require every at, precinct in was.precincts { is_same_place(precinct, now.precincts[at]) }

  claim every at, precinct in was.precincts {
    if looks_the_same(precinct, now.precincts[at]) {
      is_same_file(before.precincts[at], after.precincts[at])
    }
  } by {
    same_precinct_file(
      before.precincts[at],
      after.precincts[at],
      precinct,
      now.precincts[at],
      was.candidates,
    )
  }

  claim every area: AreaName {
    if is_untouched(area, was.precincts, now.precincts) {
      every earlier in before.areas {
        every later in after.areas {
          if is_named(earlier.page, area) and is_named(later.page, area) {
            is_same_file(earlier, later)
          }
        }
      }
    }
  } by {
    same_area_file(was, before, now, after, area)
  }
}
