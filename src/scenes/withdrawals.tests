// Withdrawing a report, and what becomes of the reports that come after it.
import server/scenarios { CommandResult, check_concurrent, power_loss, run_command }
import ./helpers {
  expect_refusal, failure, held_behind, held_lines, house_rows, levy_rows, long_rows, mended_totals,
  mistaken_totals, output_of, put_on_ballot, snapshot, submit_long, submit_rows, with_mistake,
  with_site, with_three_precincts, write_reports,
}
import ./mishaps { with_flip_blocked }
import ./reader { ballot_below, published_totals, roots }

test "reports are withdrawn, and the real return is counted" with scenarios {
  with_three_precincts(() => {
    expect put_on_ballot("site", house_rows + levy_rows)
      == "published root 2: 12 written, 0 salvaged, 7 reused\n"

    rows = long_rows("a1,1,main", 40, 30)
      + long_rows("b1,1,main", 20, 25)
      + long_rows("a1,1,house", 50, 45)
      + long_rows("a1,1,levy", 60, 30)
      + long_rows("a1,2,levy", 90, 30)
    first_changes = """
      change 1: total, root 3: no votes -> Ada
      change 2: county Adams, root 3: no votes -> Ada
      change 3: county Brown, root 3: no votes -> Bo
      change 4: district North, root 3: no votes -> Ada
      [house] change 5: total, root 3: no votes -> Cy
      [house] change 6: county Adams, root 3: no votes -> Cy
      [house] change 7: district North, root 3: no votes -> Cy
      [levy] change 8: total, root 3: no votes -> Yes
      [levy] change 9: county Adams, root 3: no votes -> Yes
      [levy] change 10: district North, root 3: no votes -> Yes
      """

    expect submit_long("site", rows) == CommandResult {
      exit_code: 3,
      stdout: """
          a1 revision 1: counted
          b1 revision 1: counted
          [house] a1 revision 1: counted
          [levy] a1 revision 1: counted
          [levy] a1 revision 2: held back, with more votes than registered voters
          {first_changes}
          published root 3: 13 written, 0 salvaged, 6 reused

          """,
    }

    house_changes = """
      [house] change 11: total, root 4: Cy -> no votes
      [house] change 12: county Adams, root 4: Cy -> no votes
      [house] change 13: district North, root 4: Cy -> no votes
      """

    expect output_of("withdraw site a1 --contest house") == """
      [house] a1 revision 1: withdrawn
      {house_changes}
      published root 4: 4 written, 0 salvaged, 15 reused

      """

    expect run_command("withdraw site b1 --contest levy") == failure("levy doesn't cover b1")
    other_changes = """
      change 14: total, root 5: Ada -> Bo
      change 15: county Adams, root 5: Ada -> no votes
      change 16: district North, root 5: Ada -> Bo
      [levy] change 17: total, root 5: Yes -> no votes
      [levy] change 18: county Adams, root 5: Yes -> no votes
      [levy] change 19: district North, root 5: Yes -> no votes
      """

    expect output_of("withdraw site a1") == """
      a1 revision 1: withdrawn
      [levy] a1 revision 1: withdrawn
      {other_changes}
      published root 5: 7 written, 0 salvaged, 12 reused

      """

    last_change = "change 20: county Adams, root 6: no votes -> Bo"
    expect submit_rows(["a1,2,10,12"]) == CommandResult {
      stdout: """
          a1 revision 2: counted
          {last_change}
          published root 6: 3 written, 0 salvaged, 16 reused

          """,
    }

    expect output_of("status site") == """
      root 6 is published
      2 of 3 precincts: Ada 30, Bo 37
      [house] 0 of 2 precincts: Cy 0, Di 0
      [levy] 0 of 2 precincts: Yes 0, No 0
      [levy] held: a1 revision 2 has Yes 90, No 30, but only 100 are registered
      {first_changes}
      {house_changes}
      {other_changes}
      {last_change}

      """

    for root in roots() { _ = ballot_below(root) }
  })
}

test "a withdrawal that's refused, or finds no report, changes nothing" with scenarios {
  with_mistake(() => {
    expect_refusal("withdraw site z9", "there's no precinct z9")
    expect_refusal("withdraw site a1 --contest bond", "there's no contest bond")
    expect_refusal("withdraw site a2 --contest house", "house doesn't cover a2")

    _ = output_of("withdraw site a1 --contest main")
    expect published_totals() == ["main [2, 0]", "house [0, 0]", "levy [3, 4]"]
    before = snapshot("site")
    for rest in ["b1", "a1 --contest house", "a1 --contest main"] {
      expect output_of("withdraw site {rest}") == ""
    }

    expect snapshot("site") == before
  })
}

test "no late, repeated or held report brings a withdrawn mistake back" with scenarios {
  with_mistake(() => {
    _ = submit_rows(["a1,2,6,5"])
    _ = output_of("withdraw site a1")
    ignored = "ignored, since a report that's as new or newer was withdrawn"
    expect submit_rows(["a1,2,5,6"]) == CommandResult { stdout: "a1 revision 2: {ignored}\n" }
    expect submit_rows(["a1,1,9,9"])
      == CommandResult { exit_code: 3, stdout: "a1 revision 1: {held_behind}\n" }
    expect submit_rows(["a1,2,7,7"]) == CommandResult {
      exit_code: 3,
      stdout: "a1 revision 2: held back, since that revision was withdrawn with other votes\n",
    }

    _ = output_of("register site a1 150")
    expect published_totals() == mended_totals
    expect output_of("status site").lines()[4..7] == [
      "held: a1 revision 1 has Ada 9, Bo 9, but revision 2 was withdrawn",
      "held: a1 revision 2 has Ada 6, Bo 5, but that revision was withdrawn",
      "held: a1 revision 2 has Ada 7, Bo 7, but that revision was withdrawn",
    ]
  })
}

test "a real return below a withdrawn revision is held until it's renumbered" with scenarios {
  with_three_precincts(() => {
    _ = submit_rows(["a1,3,9,8"])
    _ = output_of("withdraw site a1")
    expect submit_rows(["a1,1,40,30", "a1,3,9,8"]) == CommandResult {
      exit_code: 3,
      stdout: """
          a1 revision 1: {held_behind}
          a1 revision 3: ignored, since a report that's as new or newer was withdrawn

          """,
    }

    expect output_of("register site a1 120")
      == "published root 4: 3 written, 0 salvaged, 4 reused\n"
    held = "held: a1 revision 1 has Ada 40, Bo 30, but revision 3 was withdrawn"
    expect output_of("status site").lines() == [
      "root 4 is published",
      "0 of 3 precincts: Ada 0, Bo 0",
      held,
      "change 1: total, root 2: no votes -> Ada",
      "change 2: county Adams, root 2: no votes -> Ada",
      "change 3: district North, root 2: no votes -> Ada",
      "change 4: total, root 3: Ada -> no votes",
      "change 5: county Adams, root 3: Ada -> no votes",
      "change 6: district North, root 3: Ada -> no votes",
    ]

    // More voters wouldn't release it, so too few aren't given as the reason.
    _ = output_of("register site a1 69")
    expect held_lines() == [held]
    expect submit_rows(["a1,4,39,30"]).exit_code == 0 and held_lines() == []
  })
}

test "whatever fails, readers see all of a withdrawal or none, and it can be run again"
    with scenarios {
  with_mistake(() => {
    ended = simulate(() => run_command("withdraw site a1"))
    seen = published_totals()
    expect seen == mended_totals or (seen == mistaken_totals and ended.exit_code != 0)

    // What the ledger took is published by recover, without another withdrawal.
    was_taken = output_of("status site").starts_with("root 4")
    expect was_taken or seen == mistaken_totals
    _ = output_of(if was_taken { "recover site" } else { "withdraw site a1" })
    power_loss()
    expect published_totals() == mended_totals and roots().size == 4
  })
}

test "a withdrawal that was stopped before the flip is finished by the next one" with scenarios {
  with_mistake(() => {
    with_flip_blocked(() => {
      expect run_command("withdraw site a1").stderr.contains("root 4 is saved, but isn't published")
      expect published_totals() == mistaken_totals
    })

    expect output_of("withdraw site a1") == "published root 4: 0 written, 7 salvaged, 13 reused\n"
    expect published_totals() == mended_totals
  })
}

test "a withdrawal and another command at once act as if one came first" with scenarios {
  with_site(() => {
    _ = submit_rows(["a1,1,5,6"])
    write_reports("next.csv", ["a1,2,7,0"])
    other = each("submit site next.csv", "withdraw site a1")
    check_concurrent("withdraw site a1", other, reads: ["status site"])
  })
}
