// Setting a site up.
import io
import server/scenarios { check_concurrent, power_loss, remove_file, run_command, write_file }
import ./helpers {
  expect_refusal, failure, init_command, output_of, precinct_list, submit_rows, with_no_site,
  with_site,
}
import ./mishaps { link_path }
import ./reader { published_votes }

test "init publishes a root with no votes" with scenarios {
  with_no_site(() => {
    expect output_of(init_command) == "published root 1: 8 written, 0 salvaged, 0 reused\n"
    expect published_votes("all") == [0, 0]
  })
}

test "init sets nothing up if a candidate or a precinct comes twice" with scenarios {
  with_no_site(() => {
    expect run_command("init site precincts.csv Ada Ada") == failure("Ada is a candidate twice")
    write_file("precincts.csv", precinct_list + "a1,Brown,South,100\n")
    expect run_command(init_command)
      == failure("precincts.csv: line 6: precinct a1 is listed twice")
    expect not io.exists("site")
  })
}

test "init never replaces an election, even one that has lost its ledger" with scenarios {
  with_site(() => {
    refused = failure("site already has an election")
    expect run_command("init site precincts.csv Ada Cy") == refused
    _ = submit_rows(["a1,1,5,6"])
    expect run_command(init_command) == refused
    remove_file("site/ledger")
    expect run_command(init_command) == refused
    expect published_votes("all") == [5, 6]
  })
}

test "init doesn't start again below a root that has lost its link and its ledger" with scenarios {
  with_no_site(() => {
    root = "site/public/roots/3-726549d1259275507f9e2705304e6242.json"
    write_file(root, `{"kind":"total","id":"all","changed_in":3}`)
    expect_refusal(init_command, "{link_path} is missing, and the ledger is older than {root}.")
  })
}

test "of two different inits at once, one sets the site up and the other is refused"
    with scenarios {
  with_no_site(() => {
    check_concurrent(init_command, "init site precincts.csv Cy Di", reads: ["status site"])
  })
}

test "whatever fails, init can be run again" with scenarios {
  with_no_site(() => {
    _ = simulate(() => run_command(init_command))
    _ = output_of(init_command)
    power_loss()
    expect published_votes("all") == [0, 0]
    expect output_of("status site").starts_with("root 1 is published")
  })
}
