// These tests run the real main on a simulated machine, and are about the tool as a whole.
//
// Those of each subject are in scenes/, in a file of its name, and begin with the plain cases. Four
// files there have no tests, and are shared by the others: helpers, mishaps, histories and reader.
import server/scenarios { CommandResult, run_command, write_file }
import ./scenes/helpers {
  expect_refusal, output_of, snapshot, submit_rows, with_mistake, with_three_precincts,
  write_reports,
}

test "the night in README.md prints what it shows" with scenarios {
  with_three_precincts(() => {
    expect submit_rows(["a1,1,40,30", "b1,1,90,20"]) == CommandResult {
      exit_code: 3,
      stdout: """
          a1 revision 1: counted
          b1 revision 1: held back, with more votes than registered voters
          change 1: total, root 2: no votes -> Ada
          change 2: county Adams, root 2: no votes -> Ada
          change 3: district North, root 2: no votes -> Ada
          published root 2: 3 written, 0 salvaged, 4 reused

          """,
    }

    expect output_of("ack site 1 2") == ""
    expect output_of("status site").lines() == [
      "root 2 is published",
      "1 of 3 precincts: Ada 40, Bo 30",
      "held: b1 revision 1 has Ada 90, Bo 20, but only 100 are registered",
      "change 3: district North, root 2: no votes -> Ada",
    ]
  })
}

test "a short night has ties, a conflict, a cut-off file, acknowledgments and a prune"
    with scenarios {
  with_three_precincts(() => {
    write_file(
      "first.csv",
      "Bo, Ada ,precinct,revision\r\n30,40,a1,2\r\n20,10, b1 ,1\r\n40,30,a1,2\r\n9,9,a1,1\r\n",
    )

    expect run_command("submit site first.csv") == CommandResult {
      exit_code: 3,
      stdout: """
          a1 revision 2: counted
          b1 revision 1: counted
          a1 revision 2: held back, since that revision is counted with other votes
          a1 revision 1: ignored, since a report that's as new or newer is counted
          change 1: total, root 2: no votes -> tie (Ada, Bo)
          change 2: county Adams, root 2: no votes -> Ada
          change 3: county Brown, root 2: no votes -> Bo
          change 4: district North, root 2: no votes -> tie (Ada, Bo)
          published root 2: 5 written, 0 salvaged, 2 reused

          """,
    }

    write_reports("next.csv", ["a2,1,0,1"])
    write_file("cut.csv", "precinct,revision,Ada,Bo\nb1,2,10,2")
    expect_refusal("submit site next.csv cut.csv", "cut.csv")
    expect output_of("submit site next.csv").lines() == [
      "a2 revision 1: counted",
      "change 5: total, root 3: tie (Ada, Bo) -> Bo",
      "change 6: district South, root 3: no votes -> Bo",
      "published root 3: 3 written, 0 salvaged, 4 reused",
    ]

    expect_refusal("ack site 1 7", "there's no change 7")
    expect output_of("ack site 2 3 3") == ""
    expect output_of("prune site --keep 1") == "removed 2 roots and 8 files\n"
    expect output_of("status site").lines() == [
      "root 3 is published",
      "3 of 3 precincts: Ada 50, Bo 51",
      "held: a1 revision 2 has Ada 30, Bo 40, but that revision is counted with other votes",
      "change 1: total, root 2: no votes -> tie (Ada, Bo)",
      "change 4: district North, root 2: no votes -> tie (Ada, Bo)",
      "change 5: total, root 3: tie (Ada, Bo) -> Bo",
      "change 6: district South, root 3: no votes -> Bo",
    ]
  })
}

test "an option that's given twice is a wrong command line, and changes nothing" with scenarios {
  with_mistake(() => {
    (command, option) = each(
      ("withdraw site a1 --contest house --contest levy", "--contest"),
      ("withdraw site a1 --contest house --contest main", "--contest"),
      ("withdraw --contest=levy site a1 --contest levy", "--contest"),
      ("prune site --keep 3 --keep 1", "--keep"),
    )

    before = snapshot("site")
    ended = run_command(command)
    expect (ended.exit_code, ended.stdout) == (2, "")
    expect ended.stderr.contains("{option} was given twice") and snapshot("site") == before
  })
}
