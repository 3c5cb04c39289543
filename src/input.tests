import ./samples { delivery, in_contest, whole_ballot }

const header = "precinct,county,district,registered\n"
const roster = "{header}a1,Adams,North,100\nb1,Brown,North,50\n"

fn parser() -> ReportParser {
  ReportParser.new(Ledger.new(["Ada", "Bo"], parse_precincts(roster)))
}

fn precincts_problem(contents: [u8]) -> Text {
  _ = parse_precincts(contents) catch e { return e.message }
  "none"
}

fn report_problem(contents: [u8]) -> Text {
  _ = parser().parse(contents) catch e { return e.message }
  "none"
}

test "a spreadsheet's list of precincts is read" {
  text =
    "\u{feff}note, registered,precinct,county,district\r\nx, 7 ,\"Ward 1, East\",Doña Ana ,2\r\n"
  expect parse_precincts(text) == [Precinct.new("Ward 1, East", "Doña Ana", "2", 7)]
}

test "a list of precincts with a mistake is refused" {
  expect precincts_problem(header) == "it lists no precincts"
  expect precincts_problem("precinct,county,registered\n") == "it has no column district"
  expect precincts_problem("{roster}a1,Clark,South,1\n") == "line 4: precinct a1 is listed twice"
  expect precincts_problem("{header}a1,,North,1\n")
    == "line 2: county is blank or has a control character"
  expect precincts_problem("{header}a\u{1b}1,Adams,North,1\n")
    == "line 2: precinct is blank or has a control character"
  expect precincts_problem("{header}a1,Adams,North,1000000000\n") == "none"
  expect precincts_problem("{header}a1,Adams,North,1000000001\n")
    == "line 2: registered is over a billion"
}

test "candidates need names of their own" {
  expect candidates_problem(["Ada", "Bo"]) is none
  expect candidates_problem(["Ada", "Bo", "Ada"]) == "Ada is a candidate twice"
  name = each("", " Ada", "revision", "precinct")
  expect candidates_problem([name]) == "'{name}' can't be a candidate"
}

const listing_header = "contest,covers,candidate\n"

fn contests_problem(contents: [u8]) -> Text {
  _ = parse_contests(contents) catch e { return e.message }
  "none"
}

test "contests and their candidates go in order of first appearance" {
  rows = "Yes,levy,county Doña Ana\nYes,bond,all\nNo, levy ,county Doña Ana\n"
  listings = parse_contests("candidate,contest, covers\n{rows}")
  expect listings.map(found => "{found.name}, {found.covers.text()}: {found.candidates.join(" ")}")
    == ["levy, county Doña Ana: Yes No", "bond, total: Yes"]
  expect parse_contests(listing_header) == []
}

test "a list of contests with a mistake is refused" {
  levy = "{listing_header}levy,county Adams,Yes\n"
  expect contests_problem("contest,candidate\n") == "it has no column covers"
  expect contests_problem("contest,covers,candidate,party\n").starts_with("column 'party' isn't")
  expect contests_problem("{levy}levy,county Adams,N").contains("may have been cut off")
  expect contests_problem("{levy}levy,district Adams,No\n")
    == "line 3: levy covers county Adams on an earlier line"
  expect contests_problem("{levy}levy,county Adams,Yes\n") == "in levy, Yes is a candidate twice"
  expect contests_problem("{levy}bond,all,revision\n") == "in bond, 'revision' can't be a candidate"
  expect contests_problem("{levy},all,No\n").starts_with("line 3: contest is blank")
  expect contests_problem("{levy}bond,all,\n").starts_with("line 3: candidate is blank")

  covers = each("total", "All", "all Adams", "county", "precinct a1")
  expect contests_problem("{levy}bond,{covers},Yes\n")
    == "line 3: covers must be all, county ID or district ID"
}

test "a report's votes go by the names of its columns" {
  expect parser().parse("Bo,revision,Ada,precinct\n9,3,4,b1\n")
    == [Delivery { precinct: 1, report: Report { revision: 3, votes: [4, 9] } }]
}

test "a file of reports with a mistake is refused" {
  columns = "precinct,revision,Ada,Bo"
  expect report_problem("{columns}\na1,1,2,3\nz9,1,2,3\n") == "line 3: there's no precinct z9"
  expect report_problem("precinct,revision,Ada\n") == "it has no column Bo"
  expect report_problem("{columns},Cy\n") == "column 'Cy' isn't a candidate"
  expect report_problem("{columns}, Bo\na1,1,2,3,4\n")
    == "two columns have the same name, on line 1"
  expect report_problem("{columns}\na1,1,2\n").ends_with("on line 2")
  expect report_problem([0xff, '\n']) == "it isn't UTF-8"

  count = each("", "-1", "1.5", "many", "9223372036854775808")
  expect report_problem("{columns}\na1,1,2,{count}\n")
    == "line 2: Bo must be a whole number, from 0 to 2^63 - 1"
}

const two_reports = "precinct,revision,Ada,Bo\r\na1,1,10,53\r\n\"b1\",12,7,18\r\n"

test "a file that's cut off never gives a wrong count" {
  whole = parser().parse(two_reports)
  part = parser().parse(two_reports.bytes[..each(0..two_reports.size)]) catch _ { return }
  expect part == whole[..part.size]
}

test "a damaged file is refused, or fits the ledger" (position: u16, byte: u8) {
  var contents = copy two_reports.bytes
  contents[Int(position) % contents.size] = byte
  batch = parser().parse(contents) catch _ { return }
  expect batch.all(delivery => delivery.precinct < 2 and delivery.report.votes.size == 2)
}

// A cell takes far more memory than its one byte in the file.
test "a very wide row is refused before it's all been taken apart" {
  cells = ",".repeat(20_000)
  start = each("", "precinct,revision,Ada,Bo", "precinct,revision,Ada,Bo\na1,1,2,3")
  expect report_problem("{start}{cells}\n").contains("cells")
}

const long_header = "precinct,revision,contest,candidate,votes\n"

fn long_problem(rows: Str) -> Text {
  _ = ReportParser(whole_ballot()).parse(long_header + rows) catch e { return e.message }
  "none"
}

test "rows with one precinct, revision and contest are one report, placed at the first" {
  text = """
    votes,candidate,contest,revision,precinct
    2,Di,house,7,b1
    3,Ada,main,7,b1
    5,Cy,house,8,b1
    6,Di,house,8,b1
    4,Bo,main,7,b1
    1,Cy,house,07,b1

    """

  expect ReportParser(whole_ballot()).parse(text) == [
    in_contest(1, delivery(1, 7, 1, 2)),
    delivery(2, 7, 3, 4),
    in_contest(1, delivery(1, 8, 5, 6)),
  ]
}

test "a long file of reports with a mistake is refused" {
  cy = "a1,1,house,Cy,5\n"
  expect long_problem("") == "none"
  expect long_problem("{cy}a1,2,house,Di,5\n") == "line 2: a1's report for house lacks Di"
  expect long_problem("{cy}a1,1,house,Di,5\n{cy}") == "line 4: a1's report for house gives Cy twice"
  expect long_problem("{cy}a1,1,house,Ada,5\n") == "line 3: Ada isn't a candidate in house"
  expect long_problem("a1,1,senate,Cy,5\n") == "line 2: there's no contest senate"
  expect long_problem("a2,1,house,Cy,5\n") == "line 2: house doesn't cover a2"
  expect long_problem("z9,1,house,Cy,5\n") == "line 2: there's no precinct z9"
  expect long_problem("a1,1,house,Cy,-5\n").starts_with("line 2: votes must be a whole number")
}

const two_long_reports =
  long_header + "a1,1,house,Cy,10\na2,3,levy,No,41\na1,1,house,Di,53\na2,3,levy,Yes,18\n"

test "a long file that's cut off never gives a wrong count" {
  ballot = ReportParser(whole_ballot())
  part = ballot.parse(two_long_reports.bytes[..each(0..two_long_reports.size)]) catch _ { return }
  expect part == []
}

test "a damaged long file is refused, or fits the ledger" (position: u16, byte: u8) {
  var contents = copy two_long_reports.bytes, election = whole_ballot()
  contents[Int(position) % contents.size] = byte
  batch = ReportParser(election).parse(contents) catch _ { return }
  expect election.receive(batch).size == 2
}

test "candidates who are named like the long columns can still be reported either way" {
  odd = ReportParser(Ledger.new(["contest", "candidate", "votes"], parse_precincts(roster)))
  expected: List<Delivery> = [
    Delivery { precinct: 0, report: Report { revision: 1, votes: [2, 3, 4] } },
  ]

  expect odd.parse("{long_header}a1,1,2,3,4\n") == expected
  expect odd.parse("{long_header}a1,1,main,contest,2\na1,1,main,candidate,3\na1,1,main,votes,4\n")
    == expected
}
