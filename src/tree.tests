import ./samples { delivery, small_ledger }

fn Tree.files(self) -> List<File> { @precincts + @areas }

fn Tree.page(self, id: Str) -> Page {
  pages = @files().map(file => json.decode<Page>(file.contents))
  pages.first_where(page => page.id == id) else panic("there's no page for {id}")
}

test "a report renames only its precinct, its county, its district and the root" {
  var election = small_ledger()
  before = render(election)
  _ = election.receive([delivery(1, 1, 5, 6)])
  after = render(election)

  renamed = after.files().filter(file => not before.files().any(was => was.name == file.name))
  expect renamed.map(file => json.decode<Page>(file.contents).id) == ["a2", "Adams", "South"]
  dated = after.files().filter(file => file.changed_in == 2)
  expect renamed.map(file => file.contents) == dated.map(file => file.contents)
  expect before.root.name.starts_with("1-") and after.root.name.starts_with("2-")
}

test "a precinct's file gives its count and where it belongs" {
  var election = small_ledger()
  _ = election.receive([delivery(0, 7, 5, 6)])
  expect render(election).precincts[0].contents
    == `{"kind":"precinct","id":"a1","county":"Adams","district":"North","revision":7,`
      + `"changed_in":2,"registered":100,"precincts":1,"reporting":1,"votes":{"Ada":5,"Bo":6},`
      + `"leaders":["Bo"],"parts":[]}`
      + "\n"
}

test "an area's file gives its totals and links to its precincts" {
  var election = small_ledger()
  _ = election.receive([delivery(0, 1, 5, 6), delivery(2, 1, 1, 0), delivery(3, 1, 0, 0)])
  tree = render(election)

  north = tree.page("North")
  expect north.votes.values() == [6, 6] and north.leaders == ["Ada", "Bo"]
  expect north.parts.map(link => link.file) == [0, 2].map(at => "files/{tree.precincts[at].name}")

  total = json.decode<Page>(tree.root.contents)
  expect (total.registered, total.precincts, total.reporting) == (400, 4, 3)
  expect total.parts.map(link => link.id) == ["Adams", "Brown", "North", "South"]
}

// Readers can check a file with the first half of what sha256sum prints.
expect file_name("abc") == "ba7816bf8f01cfea414140de5dae2223.json"
