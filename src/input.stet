// Reads the CSV files: the list of precincts, lists of contests, and reports.
import csv
import unicode
import ./areas { AreaName }
import ./contests { Listing }
import ./ledger { Delivery, Ledger }
import ./precincts { Count, Precinct, Report, Voters }
import ./problem { Problem }

// What's wrong with a file. One mistake refuses all of it.
pub data Invalid { message: Text }

pub fn Invalid.in_file(self, name: Str) -> Problem { Problem { message: "{name}: {@message}" } }

// A wide file of reports is for `main`. It has these columns, and one for each candidate.
const report_columns: List<Text> = ["precinct", "revision"]

// A long one is for any contests, and has a row for each candidate.
const long_columns: List<Text> = ["precinct", "revision", "contest", "candidate", "votes"]

const listing_columns: List<Text> = ["contest", "covers", "candidate"]

// No spreadsheet is wider. Without a limit, a line of commas takes 45 times its size in memory.
const max_extra_columns = 16_384

fn is_name(text: Str) -> Bool {
  not text.is_empty()
    and unicode.trim(text) == text
    and not text.char_list().any(char => char.is_unsafe_to_print())
}

// Returns why these can't be an election's candidates, or none if they can.
pub fn candidates_problem(candidates: [Text]) -> Text? {
  claim if result is none { candidates.all_distinct(name => name) }

  for at, name in candidates {
    if not is_name(name) or report_columns.has(name) { return "'{name}' can't be a candidate" }
    if candidates[..at].has(name) { return "{name} is a candidate twice" }
  }

  none
}

fn invalid_line(line: Size, problem: Str) -> Invalid {
  Invalid { message: "line {line}: {problem}" }
}

fn invalid_row(row: csv.Reader, problem: Str) -> Invalid { invalid_line(row.line, problem) }

fn read_header(contents: [u8], column_count: Size) -> csv.Reader {
  // Without this, a count of 153 that was cut off in transit could be published as 15.
  if not contents.ends_with("\n") {
    fail Invalid { message: "it doesn't end with a line break, so it may have been cut off" }
  }

  text = contents.utf8() else fail Invalid { message: "it isn't UTF-8" }
  max_cells = column_count + max_extra_columns
  var rows = csv.named_reader(text, ',', max_cells) catch e { fail Invalid { message: "{e}" } }
  rows.rename_columns(name => unicode.trim(name)) catch e { fail Invalid { message: "{e}" } }
  rows
}

fn check_columns(rows: csv.Reader, columns: [Text]) {
  for column in columns {
    if not rows.names.has(column) { fail Invalid { message: "it has no column {column}" } }
  }
}

fn open_table(contents: [u8], columns: [Text]) -> csv.Reader {
  rows = read_header(contents, columns.size)
  check_columns(rows, columns)
  rows
}

fn unknown_column(rows: csv.Reader, columns: [Text]) -> Text? {
  rows.names.first_where(name => not columns.has(name))
}

fn next_row(edit rows: csv.Reader) -> Bool {
  rows.next() catch e { fail Invalid { message: "{e}" } }
}

fn cell(row: csv.Reader, column: Str) -> Text {
  unicode.trim(row.get(column) else panic("the columns were checked"))
}

fn name_in(row: csv.Reader, column: Str) -> Text {
  name = cell(row, column)
  if not is_name(name) {
    fail invalid_row(row, "{column} is blank or has a control character")
  }

  name
}

fn count_in(row: csv.Reader, column: Str) -> Count {
  if cell(row, column).parse_digits(10) is some(number) and Count.of(number) is some(count) {
    return count
  }

  fail invalid_row(row, "{column} must be a whole number, from 0 to 2^63 - 1")
}

pub fn parse_precincts(contents: [u8]) -> List<Precinct> {
  claim if succeeds {
    result.size > 0 and result.all_distinct(precinct => precinct.id)
  }

  var rows = open_table(contents, ["precinct", "county", "district", "registered"])
  var precincts = List<Precinct>(), ids = Set<Text>()
  while next_row(edit rows) {
    invariant every precinct in precincts { ids.has(precinct.id) }

    id = name_in(rows, "precinct")
    if ids.has(id) { fail invalid_row(rows, "precinct {id} is listed twice") }
    ids.add(id)
    registered = Voters.of(count_in(rows, "registered"))
      else fail invalid_row(rows, "registered is over a billion")
    precincts.push(Precinct.new(id, name_in(rows, "county"), name_in(rows, "district"), registered))
  }

  if precincts.is_empty() { fail Invalid { message: "it lists no precincts" } }
  precincts
}

pub fn parse_contests(contents: [u8]) -> List<Listing> {
  claim if succeeds {
    every listing in result { listing.candidates.all_distinct(name => name) }
  }

  var rows = open_table(contents, listing_columns)

  // A contest can't be taken back, so nothing that's said of it is skipped.
  if unknown_column(rows, listing_columns) is some(unknown) {
    fail Invalid { message: "column '{unknown}' isn't contest, covers or candidate" }
  }

  var by_name = Map<Text, Listing>()
  while next_row(edit rows) {
    name = name_in(rows, "contest")
    covers = AreaName.from_covers(name_in(rows, "covers"))
      else fail invalid_row(rows, "covers must be all, county ID or district ID")
    edit listing = by_name.get_or_insert(name, Listing { name, covers, candidates: [] })
    if listing.covers != covers {
      fail invalid_row(rows, "{name} covers {listing.covers.as_covers()} on an earlier line")
    }

    listing.candidates.push(name_in(rows, "candidate"))
  }

  listings = by_name.values()
  for listing in listings {
    if candidates_problem(listing.candidates) is some(problem) {
      fail Invalid { message: "in {listing.name}, {problem}" }
    }
  }

  listings
}

// Reads the reports of one election.
pub type ReportParser { contests: List<Roster>, positions: Map<Text, Size> }

// A contest's candidates, and the positions of its precincts.
data Roster { name: Text, candidates: List<Text>, positions: Map<Text, Size> }

pub fn ReportParser.new(election: Ledger) -> ReportParser {
  var parser = ReportParser { contests: [], positions: Map() }
  for place, contest in election.contests {
    var positions = Map<Text, Size>()
    for at, precinct in contest.precincts { positions[precinct.id] = at }
    parser.contests.push(Roster { name: contest.name, candidates: contest.candidates, positions })
    parser.positions[contest.name] = place
  }

  parser
}

pub fn ReportParser.parse(self, contents: [u8]) -> List<Delivery> {
  columns = report_columns + @contests[0].candidates
  rows = read_header(contents, columns.size)
  if rows.names.sorted() != long_columns.sorted() { return @parse_wide(rows, columns) }
  if columns.sorted() != long_columns.sorted() { return @parse_long(rows) }

  // The candidates of `main` are named like the long columns, so only the rows can tell.
  @parse_wide(copy rows, columns) catch e {
    @parse_long(rows) catch _ { fail e }
  }
}

// Returns the position of the row's precinct in this contest.
fn ReportParser.precinct_in(self, row: csv.Reader, contest: Roster) -> Size {
  id = name_in(row, "precinct")
  if contest.positions.get(id) is some(at) { return at }
  if not @contests[0].positions.has(id) { fail invalid_row(row, "there's no precinct {id}") }
  fail invalid_row(row, "{contest.name} doesn't cover {id}")
}

fn ReportParser.parse_wide(self, take rows: csv.Reader, columns: [Text]) -> List<Delivery> {
  check_columns(rows, columns)

  // To skip such a column would be to drop somebody's votes.
  if unknown_column(rows, columns) is some(unknown) {
    fail Invalid { message: "column '{unknown}' isn't a candidate" }
  }

  var batch = List<Delivery>()
  while next_row(edit rows) {
    precinct = @precinct_in(rows, @contests[0])
    revision = count_in(rows, "revision")
    votes = @contests[0].candidates.map(candidate => count_in(rows, candidate))
    batch.push(Delivery { contest: 0, precinct, report: Report { revision, votes } })
  }

  batch
}

// The rows of one report that have been read. `votes` goes by the candidates' positions.
data Draft { first_line: Size, votes: Map<Size, Count> }

fn ReportParser.parse_long(self, take rows: csv.Reader) -> List<Delivery> {
  var drafts = Map<(Size, Size, Count), Draft>()
  while next_row(edit rows) {
    (name, candidate) = (name_in(rows, "contest"), name_in(rows, "candidate"))
    contest = @positions.get(name) else fail invalid_row(rows, "there's no contest {name}")
    key = (contest, @precinct_in(rows, @contests[contest]), count_in(rows, "revision"))
    at = @contests[contest].candidates.find(candidate)
      else fail invalid_row(rows, "{candidate} isn't a candidate in {name}")
    edit draft = drafts.get_or_insert(key, Draft { first_line: rows.line, votes: Map() })
    if draft.votes.has(at) {
      id = cell(rows, "precinct")
      fail invalid_row(rows, "{id}'s report for {name} gives {candidate} twice")
    }

    draft.votes[at] = count_in(rows, "votes")
  }

  drafts.map(((contest, precinct, revision), draft) => {
    votes = @contests[contest].votes_in(draft, precinct)
    Delivery { contest, precinct, report: Report { revision, votes } }
  })
}

fn Roster.votes_in(self, draft: Draft, precinct: Size) -> List<Count> {
  List.filled_by(@candidates.size, at => draft.votes.get(at) else {
    id = @positions.keys()[precinct]
    fail invalid_line(draft.first_line, "{id}'s report for {@name} lacks {@candidates[at]}")
  })
}
