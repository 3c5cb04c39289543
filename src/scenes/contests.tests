// Adding contests, and reporting in them.
import tasks
import server/scenarios { CommandResult, power_loss, run_command }
import ./helpers {
  expect_refusal, failure, house_rows, levy_rows, long_rows, output_of, put_on_ballot, submit_long,
  submit_rows, with_ballot, with_site, with_three_precincts, write_contests, write_long,
  write_reports,
}
import ./reader { ballot_below, published_totals, read_page, roots }

test "contests are added in one root, and those that are there are skipped" with scenarios {
  with_site(() => {
    _ = submit_rows(["a1,1,0,0"])
    expect put_on_ballot("site", house_rows)
      == "published root 3: 6 written, 0 salvaged, 8 reused\n"
    expect put_on_ballot("site", house_rows) == "" and put_on_ballot("site", []) == ""
    expect put_on_ballot("site", levy_rows + house_rows + ["bond,all,Yes"])
      == "published root 4: 15 written, 0 salvaged, 14 reused\n"
    expect published_totals() == ["main [0, 0]", "house [0, 0]", "levy [0, 0]", "bond [0]"]
    expect output_of("status site").lines() == [
      "root 4 is published",
      "1 of 4 precincts: Ada 0, Bo 0",
      "[house] 0 of 2 precincts: Cy 0, Di 0",
      "[levy] 0 of 2 precincts: Yes 0, No 0",
      "[bond] 0 of 4 precincts: Yes 0",
    ]
  })
}

test "one bad contest refuses the whole file" with scenarios {
  with_ballot(() => {
    (row, reason) = each(
      ("bond,county North,Yes", "there's no county North"),
      ("main,all,Ada", "a contest can't be named main"),
      ("house,district North,Cy", "house is already there, with other candidates"),
      ("bond,everywhere,Yes", "line 3: covers must be"),
    )

    write_contests(["senate,all,Ed", row])
    expect_refusal("contests site contests.csv", "contests.csv: {reason}")
  })
}

test "a report's rows have to be in one file" with scenarios {
  with_ballot(() => {
    for at, row in long_rows("a1,1,house", 5, 6) { write_long("{at}.csv", [row]) }
    expect_refusal("submit site 0.csv 1.csv", "0.csv: line 2: a1's report for house lacks Di")
  })
}

test "a ballot is added, reported, corrected and listed" with scenarios {
  with_three_precincts(() => {
    expect put_on_ballot("site", [house_rows[0]] + levy_rows + [house_rows[1]])
      == "published root 2: 12 written, 0 salvaged, 7 reused\n"

    first = long_rows("a1,1,house", 50, 45)
      + long_rows("a1,1,main", 40, 30)
      + long_rows("a1,1,levy", 60, 50)
    first_changes = """
      change 1: total, root 3: no votes -> Ada
      change 2: county Adams, root 3: no votes -> Ada
      change 3: district North, root 3: no votes -> Ada
      [house] change 4: total, root 3: no votes -> Cy
      [house] change 5: county Adams, root 3: no votes -> Cy
      [house] change 6: district North, root 3: no votes -> Cy
      """

    expect submit_long("site", first) == CommandResult {
      exit_code: 3,
      stdout: """
          [house] a1 revision 1: counted
          a1 revision 1: counted
          [levy] a1 revision 1: held back, with more votes than registered voters
          {first_changes}
          published root 3: 7 written, 0 salvaged, 12 reused

          """,
    }

    expect submit_long("site", long_rows("a2,1,levy", 5, 6) + long_rows("a2,1,house", 7, 8))
      == failure("long.csv: line 4: house doesn't cover a2")
    expect run_command("register site a1 90")
      == failure("[house] a1 has more than 90 votes counted")
    expect output_of("register site a1 110")
      == "published root 4: 11 written, 0 salvaged, 8 reused\n"

    mixed: List<Text> = [
      "a1,2,house,Di,60", "b1,1,house,Cy,90", "a1,2,house,Cy,30", "b1,1,house,Di,20",
    ]

    write_long("long.csv", mixed + long_rows("a1,0,levy", 1, 2))
    write_reports("wide.csv", ["a1,1,40,30"])
    last_changes = """
      [house] change 10: total, root 5: Cy -> Di
      [house] change 11: county Adams, root 5: Cy -> Di
      [house] change 12: district North, root 5: Cy -> Di
      """

    expect run_command("submit site long.csv wide.csv") == CommandResult {
      exit_code: 3,
      stdout: """
          [house] a1 revision 2: counted
          [house] b1 revision 1: held back, with more votes than registered voters
          [levy] a1 revision 0: ignored, since a report that's as new or newer is counted
          a1 revision 1: already counted
          {last_changes}
          published root 5: 4 written, 0 salvaged, 15 reused

          """,
    }

    expect output_of("status site") == """
      root 5 is published
      1 of 3 precincts: Ada 40, Bo 30
      [house] 1 of 2 precincts: Cy 30, Di 60
      [levy] 1 of 2 precincts: Yes 60, No 50
      [house] held: b1 revision 1 has Cy 90, Di 20, but only 100 are registered
      {first_changes}
      [levy] change 7: total, root 4: no votes -> Yes
      [levy] change 8: county Adams, root 4: no votes -> Yes
      [levy] change 9: district North, root 4: no votes -> Yes
      {last_changes}

      """
  })
}

test "whatever fails, readers see all of the new contests or none" with scenarios {
  with_site(() => {
    write_contests(["bond,county Adams,Yes", "levy,county Brown,No"])
    ended = simulate(() => run_command("contests site contests.csv"))
    expect published_totals().size == 3 or (published_totals().size == 1 and ended.exit_code != 0)
    _ = output_of("contests site contests.csv")
    power_loss()
    expect published_totals() == ["main [0, 0]", "bond [0]", "levy [0]"] and roots().size == 2
  })
}

test "whatever fails, readers see a precinct's return in every contest or in none" with scenarios {
  with_ballot(() => {
    write_long("next.csv", long_rows("a1,1,main", 1, 2) + long_rows("a1,1,levy", 3, 4))
    ended = simulate(() => run_command("submit site next.csv"))
    counted: List<Text> = ["main [1, 2]", "house [0, 0]", "levy [3, 4]"]
    seen = published_totals()
    expect seen == counted
      or (seen == ["main [0, 0]", "house [0, 0]", "levy [0, 0]"] and ended.exit_code != 0)

    _ = output_of("submit site next.csv")
    power_loss()
    expect published_totals() == counted and roots().size == 3
  })
}

test "a new contest and a correction of the voters at once agree on the voters" with scenarios {
  with_site(() => {
    write_contests(house_rows)
    commands = ["contests site contests.csv", "register site a1 150"]
    _ = simulate(only: [], () => tasks.map_index(2, at => output_of(commands[at])))
    for root in roots() { _ = ballot_below(root) }
    expect read_page(read_page("current.json").contests[0].file).registered == 250
  })
}
