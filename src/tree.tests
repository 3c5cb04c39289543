import ./samples { delivery, in_contest, small_ledger, whole_ballot }

fn Tree.files(self) -> List<File> {
  added = @added.flat_map(branch => branch.precincts + branch.areas + [branch.total])
  @main.precincts + @main.areas + added
}

fn Tree.page(self, id: Str) -> Page {
  pages = @files().map(file => json.decode<Page>(file.contents))
  pages.first_where(page => page.id == id) else panic("there's no page for {id}")
}

test "a report renames only its precinct, its county, its district and the root" {
  var election = small_ledger()
  before = render(election)
  _ = election.receive([delivery(1, 1, 5, 6)])
  after = render(election)

  renamed = after.files().filter(file => not before.files().any(was => was.name == file.name))
  expect renamed.map(file => json.decode<Page>(file.contents).id) == ["a2", "Adams", "South"]
  dated = after.files().filter(file => file.changed_in == 2)
  expect renamed.map(file => file.contents) == dated.map(file => file.contents)
  expect before.root().name.starts_with("1-") and after.root().name.starts_with("2-")
}

test "a precinct's file gives its count and where it belongs" {
  var election = small_ledger()
  _ = election.receive([delivery(0, 7, 5, 6)])
  expect render(election).main.precincts[0].contents
    == `{"kind":"precinct","id":"a1","county":"Adams","district":"North","revision":7,`
      + `"changed_in":2,"registered":100,"precincts":1,"reporting":1,"votes":{"Ada":5,"Bo":6},`
      + `"leaders":["Bo"],"parts":[]}`
      + "\n"
}

test "a withdrawal renames the same files as a report, and the precinct's has no votes" {
  var election = small_ledger()
  _ = election.receive([delivery(0, 7, 5, 6), delivery(3, 1, 2, 1)])
  before = render(election)
  _ = election.withdraw("a1", none)
  after = render(election)

  renamed = after.files().filter(file => not before.files().any(was => was.name == file.name))
  pages = (renamed + [after.root()]).map(file => json.decode<Page>(file.contents))
  expect pages.map(page => "{page.id} {page.changed_in} {page.reporting} {page.votes.values()}")
    == ["a1 3 0 [0, 0]", "Adams 3 0 [0, 0]", "North 3 0 [0, 0]", "all 3 1 [2, 1]"]
  expect after.main.precincts[0].contents
    == `{"kind":"precinct","id":"a1","county":"Adams","district":"North","withdrawn":7,`
      + `"changed_in":3,"registered":100,"precincts":1,"reporting":0,"votes":{"Ada":0,"Bo":0},`
      + `"leaders":[],"parts":[]}`
      + "\n"
}

test "an area's file gives its totals and links to its precincts" {
  var election = small_ledger()
  _ = election.receive([delivery(0, 1, 5, 6), delivery(2, 1, 1, 0), delivery(3, 1, 0, 0)])
  tree = render(election)

  north = tree.page("North")
  expect north.votes.values() == [6, 6] and north.leaders == ["Ada", "Bo"]
  expect north.parts.map(link => link.file)
    == [0, 2].map(at => "files/{tree.main.precincts[at].name}")

  total = json.decode<Page>(tree.root().contents)
  expect (total.registered, total.precincts, total.reporting) == (400, 4, 3)
  expect total.parts.map(link => link.id) == ["Adams", "Brown", "North", "South"]
}

test "the root links to each added contest's total, which has just the areas that it covers" {
  tree = render(whole_ballot())
  (house, levy) = (tree.added[0], tree.added[1])
  expect tree.root().contents.starts_with(`{"kind":"total","id":"all","changed_in":2,`)
  expect tree.root().contents.ends_with(
    `"contests":[{"kind":"total","id":"house","file":"files/`
      + house.total.name
      + `"},`
      + `{"kind":"total","id":"levy","file":"files/`
      + levy.total.name
      + "\"\}]\}\n"
  )

  expect house.total.contents.starts_with(
    `{"kind":"total","id":"house","contest":"house","covers":"district North","changed_in":2,`
      + `"registered":200,"precincts":2,"reporting":0,"votes":{"Cy":0,"Di":0},"leaders":[],`
  )

  pages = (house.areas + house.precincts).map(file => json.decode<Page>(file.contents))
  expect pages.map(page => "{page.id} {page.parts.map(link => link.id).join(" ")}")
    == ["Adams a1", "Brown b1", "North a1 b1", "a1 ", "b1 "]
  expect pages.all(page => page.contest == "house" and page.covers is none)
}

test "adding contests renames none of main's files, and a report none of another contest's" {
  var election = whole_ballot()
  before = render(election).files().map(file => file.name)
  expect render(small_ledger()).files().all(file => before.has(file.name))

  _ = election.receive([in_contest(2, delivery(1, 1, 5, 6))])
  after = render(election).files()
  renamed = after.filter(file => not before.has(file.name))
  pages = renamed.map(file => json.decode<Page>(file.contents))
  expect pages.map(page => page.id) == ["a2", "Adams", "South", "levy"]
  expect pages.all(page => page.contest == "levy")
  expect after.map(file => file.changed_in == 3) == after.map(file => not before.has(file.name))
}

// Readers can check a file with the first half of what sha256sum prints.
expect file_name("abc") == "ba7816bf8f01cfea414140de5dae2223.json"
