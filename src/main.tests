// These tests run the real main on a simulated machine.
import server/scenarios { CommandResult, remove_file, run_command, write_file }
import ./scenes {
  failure, init_command, output_of, precinct_list, published_votes, set_up_site, submit_rows,
  write_reports,
}

fn with_no_site(scene: fn()) {
  scenarios.run(main, autostart: false, files: [("precincts.csv", precinct_list)], scene)
}

fn with_site(scene: fn()) {
  with_no_site(() => {
    set_up_site()
    scene()
  })
}

test "init publishes a root with no votes" with scenarios {
  with_no_site(() => {
    expect output_of(init_command) == "published root 1: 8 written, 0 salvaged, 0 reused\n"
    expect published_votes("all") == [0, 0]
  })
}

test "init never replaces an election, even one that has lost its ledger" with scenarios {
  with_site(() => {
    refused = failure("site already has an election")
    expect run_command("init site precincts.csv Ada Cy") == refused
    _ = submit_rows(["a1,1,5,6"])
    expect run_command(init_command) == refused
    remove_file("site/ledger")
    expect run_command(init_command) == refused
    expect published_votes("all") == [5, 6]
  })
}

test "a report rewrites its precinct, its county and its district" with scenarios {
  with_site(() => {
    expect submit_rows(["a2,1,5,6"]) == CommandResult {
      stdout: "a2 revision 1: counted\npublished root 2: 3 written, 0 salvaged, 5 reused\n",
    }

    expect ["all", "Adams", "South", "a2"].all(id => published_votes(id) == [5, 6])
    expect ["Brown", "North", "a1"].all(id => published_votes(id) == [0, 0])
  })
}

test "late, repeated, conflicting and oversized reports publish nothing" with scenarios {
  with_site(() => {
    _ = submit_rows(["a1,2,5,6"])
    ended = submit_rows(["a1,1,9,9", "a1,2,5,6", "a1,2,6,5", "a1,3,50,51"])
    expect ended.exit_code == 3
      and ended.stdout.lines() == [
        "a1 revision 1: ignored, since a report that's as new or newer is counted",
        "a1 revision 2: already counted",
        "a1 revision 2: held back, since that revision is counted with other votes",
        "a1 revision 3: held back, with more votes than registered voters",
      ]
    expect published_votes("all") == [5, 6]
  })
}

test "a held report doesn't hold up the others in its file" with scenarios {
  with_site(() => {
    expect submit_rows(["a1,1,500,6", "b2,1,1,2"]).exit_code == 3
    expect published_votes("all") == [1, 2]
  })
}

test "one bad file refuses the whole command" with scenarios {
  with_site(() => {
    write_reports("good.csv", ["a1,1,5,6"])
    write_reports("bad.csv", ["b1,1,5,6", "z9,1,5,6"])
    expect run_command("submit site good.csv bad.csv")
      == failure("bad.csv: line 3: there's no precinct z9")
    expect run_command("submit site good.csv x.csv") == failure("x.csv: no such file or folder")
    expect published_votes("all") == [0, 0]
  })
}

test "a missing or damaged ledger is never taken for an empty one" with scenarios {
  with_site(() => {
    write_file("site/ledger", "scribbles")
    expect submit_rows(["a1,1,5,6"]) == failure("site/ledger is damaged")
    remove_file("site/ledger")
    expect submit_rows(["a1,1,5,6"]) == failure("site has no ledger, so it isn't a site")
  })
}
