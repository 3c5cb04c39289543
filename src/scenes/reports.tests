// Submitting reports, holding them back, and correcting the voters.
import tasks
import server/scenarios { CommandResult, run_command }
import ./helpers { failure, output_of, submit_rows, with_site, write_reports }
import ./reader { published_votes, read_page }

test "a report rewrites its precinct, its county and its district" with scenarios {
  with_site(() => {
    expect submit_rows(["a2,1,5,6"]) == CommandResult {
      stdout: """
          a2 revision 1: counted
          change 1: total, root 2: no votes -> Bo
          change 2: county Adams, root 2: no votes -> Bo
          change 3: district South, root 2: no votes -> Bo
          published root 2: 3 written, 0 salvaged, 5 reused

          """,
    }

    expect ["all", "Adams", "South", "a2"].all(id => published_votes(id) == [5, 6])
    expect ["Brown", "North", "a1"].all(id => published_votes(id) == [0, 0])
  })
}

test "late, repeated, conflicting and oversized reports publish nothing" with scenarios {
  with_site(() => {
    _ = submit_rows(["a1,2,5,6"])
    ended = submit_rows(["a1,1,9,9", "a1,2,5,6", "a1,2,6,5", "a1,3,50,51"])
    expect ended.exit_code == 3
      and ended.stdout.lines() == [
        "a1 revision 1: ignored, since a report that's as new or newer is counted",
        "a1 revision 2: already counted",
        "a1 revision 2: held back, since that revision is counted with other votes",
        "a1 revision 3: held back, with more votes than registered voters",
      ]
    expect published_votes("all") == [5, 6]
  })
}

test "a conflict alone makes submit exit with 3, and a late or repeated report doesn't"
    with scenarios {
  with_site(() => {
    _ = submit_rows(["a1,2,5,6"])
    expect ["a1,2,6,5", "a1,1,9,9", "a1,2,5,6"].map(row => submit_rows([row]).exit_code)
      == [3, 0, 0]
  })
}

test "a held report doesn't hold up the others in its file" with scenarios {
  with_site(() => {
    expect submit_rows(["a1,1,500,6", "b2,1,1,2"]).exit_code == 3
    expect published_votes("all") == [1, 2]
  })
}

test "one bad file refuses the whole command" with scenarios {
  with_site(() => {
    write_reports("good.csv", ["a1,1,5,6"])
    write_reports("bad.csv", ["b1,1,5,6", "z9,1,5,6"])
    expect run_command("submit site good.csv bad.csv")
      == failure("bad.csv: line 3: there's no precinct z9")
    expect run_command("submit site good.csv x.csv") == failure("x.csv: no such file or folder")
    expect published_votes("all") == [0, 0]
  })
}

test "status gives the count, and why each report is held" with scenarios {
  with_site(() => {
    _ = submit_rows(["a1,1,0,0", "a1,1,6,5", "b2,4,50,51"])
    expect output_of("status site").lines() == [
      "root 2 is published",
      "1 of 4 precincts: Ada 0, Bo 0",
      "held: a1 revision 1 has Ada 6, Bo 5, but that revision is counted with other votes",
      "held: b2 revision 4 has Ada 50, Bo 51, but only 100 are registered",
    ]
  })
}

test "correcting the registered voters releases a held report, once it fits" with scenarios {
  with_site(() => {
    _ = submit_rows(["a1,1,60,50"])
    expect output_of("register site a1 109")
      == "published root 2: 3 written, 0 salvaged, 5 reused\n"
    expect published_votes("all") == [0, 0]
    expect output_of("status site").contains("but only 109 are registered")

    _ = output_of("register site a1 110")
    expect published_votes("all") == [60, 50]
    expect output_of("register site a1 110") == ""
    expect output_of("status site").lines()[2] == "change 1: total, root 3: no votes -> Ada"
  })
}

test "a wild report doesn't make the others that are held back vanish" with scenarios {
  with_site(() => {
    rows: List<Text> = ["a1,2,60,50", "a1,99,900,0"]
    _ = submit_rows(if each(false, true) { rows } else { rows.reversed() })
    listed = output_of("status site")
    _ = output_of("register site a1 110")
    expect published_votes("all") == [60, 50]
    expect listed.lines()[2..] == [
      "held: a1 revision 2 has Ada 60, Bo 50, but only 100 are registered",
      "held: a1 revision 99 has Ada 900, Bo 0, but only 100 are registered",
    ]
  })
}

test "a correction of the voters dates its precinct and its areas, and no others" with scenarios {
  with_site(() => {
    expect output_of("register site a2 150")
      == "published root 2: 3 written, 0 salvaged, 5 reused\n"
    total = read_page("current.json")
    areas = total.parts.map(link => read_page(link.file))
    adams = areas[0].parts.map(link => read_page(link.file))
    expect ([total] + areas + adams).map(page => "{page.id} {page.changed_in} {page.registered}")
      == [
        "all 2 450", "Adams 2 250", "Brown 1 200", "North 1 200", "South 2 250", "a1 1 100",
        "a2 2 150",
      ]
  })
}

test "the registered voters can't go below the counted votes" with scenarios {
  with_site(() => {
    _ = submit_rows(["a1,1,30,20"])
    expect run_command("register site a1 49") == failure("a1 has more than 49 votes counted")
    expect run_command("register site z9 49") == failure("there's no precinct z9")
    expect run_command("register site a1 -1").exit_code == 2
    _ = output_of("register site a1 50")
  })
}

test "several senders at once lose nothing, and a reader always finds totals that agree"
    with scenarios {
  with_site(() => {
    for at, row in ["a1,2,1,2", "b1,1,10,20", "a1,1,50,50"] { write_reports("{at}.csv", [row]) }
    simulate(only: [], () => {
      _ = tasks.all(
        () => tasks.map_index(3, at => output_of("submit site {at}.csv")),
        () => for _ in 0..8 {
          _ = published_votes("all")
          _ = tasks.sleep(20ms)
        },
      )
    })

    expect published_votes("all") == [11, 22]
  })
}

test "status isn't refused for a report that's published beside it" with scenarios {
  with_site(() => {
    write_reports("next.csv", ["a1,1,5,6"])
    _ = simulate(
      only: [],
      () => tasks.all(
        () => output_of("submit site next.csv"),
        () => for _ in 0..8 { _ = output_of("status site") },
      ),
    )
  })
}
