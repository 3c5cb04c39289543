// Whole generated nights, against a plain model and against sites that have one contest each.
import server/scenarios { run_command, write_file }
import ./helpers {
  expect_refusal, house_rows, init_command, ledger_of, levy_rows, long_rows, output_of,
  precinct_ids, precinct_list, put_on_ballot, restore_command, submit_long, submit_rows,
  with_no_site, with_site,
}
import ./histories { Bit, Few }
import ./reader { ballot_below, published_votes, read_page, roots, votes_below }

type Step =
  | report(precinct: Few, revision: Few, ada: Few, bo: Few)
  | withdraw(precinct: Few)
  | prune(extra_roots: Few)

test "each retained root shows what a plain model did when it was published" (steps: List<Step>)
    with scenarios {
  with_site(() => {
    var revisions = List.filled(4, -1), votes: List<List<Int>> = List.filled(4, [0, 0])
    var history: List<List<List<Int>>> = [votes], reporting = Set<Int>()
    for step in steps {
      match step {
        :report(at, revision, ada, bo) => {
          _ = submit_rows(["{precinct_ids[at]},{revision},{ada * 25},{bo * 25}"])
          if revision > revisions[at] and ada + bo <= 4 {
            revisions[at] = revision
            votes[at] = [ada * 25, bo * 25]
            reporting.add(at)
            history.push(votes)
          }
        }
        :withdraw(at) => {
          printed = output_of("withdraw site {precinct_ids[at]}")
          if reporting.swap_remove(at) {
            expect printed.starts_with("{precinct_ids[at]} revision {revisions[at]}: withdrawn\n")
            votes[at] = [0, 0]
            history.push(votes)
          } else {
            expect printed == ""
          }
        }
        :prune(extra_roots) => {
          _ = output_of("prune site --keep {extra_roots + 1}")
          history = copy history.last_items(extra_roots + 1)
        }
      }
    }

    found = roots().sorted_by(root => read_page(root).changed_in).map(root => votes_below(root))
    expect found.map(shown => precinct_ids.map(id => shown[id])) == history
    expect precinct_ids.map(id => published_votes(id)) == votes
    expect read_page("current.json").reporting == reporting.size
  })
}

table Office | candidates: Str | members: [Int] | rows: [Text] {
  main       | "Ada Bo"        | [0, 1, 2, 3]   | []
  house      | "Cy Di"         | [0, 2]         | house_rows
  levy       | "Yes No"        | [0, 1]         | levy_rows
}

data Return { office: Office, precinct: Bit, revision: Few, first: Few, second: Few }
type Returns = List<Return> where it.size <= 4

type Turn =
  | add(Office)
  | report(Returns)
  | register(precinct: Few, voters: Few)
  | withdraw(precinct: Few, only: Office?)

type Night = List<Turn> where it.size <= 8

// Sets up a site with only this contest, in a folder of its name.
fn set_up_alone(office: Office, voters: [Int]) {
  lines = precinct_list.lines()
  rows = office.members.map(at => lines[at + 1].replace("100", "{voters[at]}"))
  write_file("alone.csv", "{lines[0]}\n{rows.join("\n")}\n")
  _ = output_of("init {office.name} alone.csv {office.candidates}")
}

// Returns the lines about one contest, without their label or the numbers of roots and changes.
fn lines_about(office: Office, printed: Str) -> List<Text> {
  label = if office is :main { "" } else { "[{office.name}] " }
  printed.lines()
    .filter_map(line => line.strip_prefix(label))
    .filter(line => not ["[", "root", "published"].any(start => line.starts_with(start)))
    .map(line => line.words().filter(word => not word.ends_with(":") or word == "held:").join(" "))
}

// Returns the files that each contest's total links to.
fn links_by_contest() -> Map<Text, List<Text>> {
  top = read_page("current.json")
  totals = [top] + top.contests.map(link => read_page(link.file))
  Map.of(totals, total => (total.contest else "main", total.parts.map(link => link.file)))
}

fn report_to_all(offices: [Office], returns: [Return]) {
  var rows = List<Text>(), wide = Map<Text, Text>(), seen = Set<Text>()
  for sent in returns {
    start = "{precinct_ids[sent.office.members[sent.precinct]]},{sent.revision}"
    if not offices.has(sent.office) or seen.has("{start},{sent.office.name}") { continue }
    seen.add("{start},{sent.office.name}")
    rows.append(long_rows("{start},{sent.office.name}", sent.first, sent.second))
    wide.get_or_insert(sent.office.name, "").add("{start},{sent.first},{sent.second}\n")
  }

  (before, root_count) = (links_by_contest(), roots().size)
  ended = submit_long("site", rows)
  after = links_by_contest()
  expect roots().size == root_count + if after == before { 0 } else { 1 }

  var exit_code = 0
  for office in offices {
    header = "precinct,revision,{office.candidates.replace(" ", ",")}\n"
    write_file("wide.csv", header + (wide.get(office.name) else ""))
    alone = run_command("submit {office.name} wide.csv")
    expect lines_about(office, ended.stdout) == lines_about(:main, alone.stdout)
    expect (after[office.name] != before[office.name]) == alone.stdout.contains("published")
    exit_code = max(exit_code, alone.exit_code)
  }

  expect ended.exit_code == exit_code
}

fn withdraw_from_all(offices: [Office], at: Int, only: Office?) {
  id = precinct_ids[at]
  there = offices.filter(office => office.members.has(at) and (only is none or only == office))
  option = if only is some(office) { " --contest {office.name}" } else { "" }
  if there.is_empty() { return expect_refusal("withdraw site {id}{option}", "") }

  (before, root_count) = (links_by_contest(), roots().size)
  printed = output_of("withdraw site {id}{option}")
  after = links_by_contest()
  expect roots().size == root_count + if after == before { 0 } else { 1 }
  for office in offices {
    alone = if there.has(office) { output_of("withdraw {office.name} {id}") } else { "" }
    expect lines_about(office, printed) == lines_about(:main, alone)
    expect (after[office.name] != before[office.name]) == alone.contains("published")
  }
}

test "each contest goes as a site with only its precincts does, even after a restore" (night: Night)
    with scenarios {
  with_no_site(() => {
    write_file("precincts.csv", precinct_list.replace("100", "3"))
    _ = output_of(init_command)
    var offices: List<Office> = [:main], voters = List.filled(4, 3)
    set_up_alone(:main, voters)
    backup = ledger_of("site")

    for turn in night {
      match turn {
        :add(office) => {
          _ = put_on_ballot("site", office.rows)
          if not offices.has(office) { set_up_alone(office, voters) }
          offices.push_unique(office)
        }
        :report(returns) => report_to_all(offices, returns)
        :withdraw(at, only) => withdraw_from_all(offices, at, only)
        :register(at, few) => {
          (id, number) = (precinct_ids[at], few + 2)
          there = offices.filter(office => office.members.has(at))
          votes = ballot_below("current.json")
          fits = there.all(office => votes["{office.name} {id}"].sum() <= number)
          expect run_command("register site {id} {number}").exit_code == if fits { 0 } else { 1 }
          if not fits { continue }
          voters[at] = number
          for office in there { _ = output_of("register {office.name} {id} {number}") }
        }
      }
    }

    for root in roots() { _ = ballot_below(root) }
    status = output_of("status site")
    for office in offices {
      expect lines_about(office, status) == lines_about(:main, output_of("status {office.name}"))
    }

    write_file("site/ledger", backup)
    expect output_of(restore_command).lines()[..=offices.size] == status.lines()[..=offices.size]
  })
}
