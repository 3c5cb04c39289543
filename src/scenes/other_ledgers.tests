// Which ledgers may follow what readers see: backups, later ones and other elections'.
import file_details
import sim
import system
import server/scenarios { run_command, write_file }
import ./helpers {
  expect_refusal, failure, house_rows, init_command, ledger_of, levy_rows, long_rows, output_of,
  precinct_ids, precinct_list, put_on_ballot, restore_command, short_commands, submit_long,
  submit_rows, with_ballot, with_mistake, with_no_site, with_site, write_reports,
}
import ./histories { History, Sent, play, played_elsewhere }
import ./mishaps {
  Damage, back_up_and_correct, carried_on_elsewhere, damage, file_of, put_in_later_ledger,
}
import ./reader { published_totals, published_votes, read_page }

const older_than_root_2 = "the ledger is older than root 2, which is published. "
  + "To go on from that root, run: totals recover site --from-published"

test "a ledger from a backup can't take the site back" with scenarios {
  with_site(() => {
    backup = ledger_of("site")
    _ = submit_rows(["a1,2,5,6"])
    write_file("site/ledger", backup)
    expect submit_rows(["a1,1,9,9"]) == failure(older_than_root_2)
    expect published_votes("all") == [5, 6]
  })
}

test "status doesn't pass a backup's counts off as the published ones" with scenarios {
  with_site(() => {
    backup = ledger_of("site")
    _ = submit_rows(["a1,2,5,6"])
    write_file("site/ledger", backup)
    expect run_command("status site") == failure(older_than_root_2)
  })
}

test "a ledger that was carried on elsewhere can't take a correction back" with scenarios {
  with_site(() => {
    rows: List<Text> = ["b1,1,50,10", "b2,1,1,1"]
    write_file("site/ledger", carried_on_elsewhere(back_up_and_correct(), rows[..each(1, 2)]))
    endings = [run_command("status site"), run_command("recover site"), submit_rows(["a2,1,0,0"])]
    expect published_votes("a1") == [30, 45]
    expect endings.all(ended => ended.exit_code == 1 and ended.stderr.contains("doesn't match"))
  })
}

test "every command refuses another election's ledger, whatever its root" with scenarios {
  with_site(() => {
    (list, candidates) = each(
      (precinct_list[..], "Ada Cy"),
      (precinct_list[..], "Bo Ada"),
      (precinct_list[..], "Ada Bo Cy"),
      ((precinct_list + "b3,Brown,South,100\n")[..], "Ada Bo"),
      (precinct_list.replace("b2,Brown,South,100\n", "")[..], "Ada Bo"),
      (precinct_list.replace("b2", "b3")[..], "Ada Bo"),
      (precinct_list.replace("a2,Adams", "a2,Brown")[..], "Ada Bo"),
      (precinct_list.replace("b1,Brown,North", "b1,Brown,South")[..], "Ada Bo"),
      (precinct_list.replace("Brown", "Clark")[..], "Ada Bo"),
      (precinct_list.replace("South", "East")[..], "Ada Bo"),
    )

    ours = ledger_of("site")
    write_file("other.csv", list)
    _ = output_of("init other other.csv {candidates}")
    if each(false, true) { _ = output_of("register other a1 150") }
    write_file("site/ledger", ledger_of("other"))
    write_reports("next.csv", ["b1,1,1,1"])
    for command in short_commands + ["watch site", restore_command] {
      expect_refusal(command, "doesn't match")
    }

    // So does a restore, once the ledger is the older of the two.
    write_file("site/ledger", ours)
    for voters in [101, 102] { _ = output_of("register site a1 {voters}") }
    write_file("site/ledger", ledger_of("other"))
    expect_refusal(restore_command, "it's another election's")
  })
}

test "a later ledger may have more contests, and newer reports in them" with scenarios {
  with_ballot(() => {
    _ = submit_long("site", long_rows("a1,2,levy", 5, 6))
    ballot = house_rows + levy_rows
    at = each(0, 2, 4)
    put_in_later_ledger(
      ballot[..at] + ["bond,all,Yes"] + ballot[at..],
      long_rows("a1,{each(2, 3)},levy", 5, 6),
    )

    expect output_of("recover site").starts_with("published root 5")
    expect published_totals().sorted() == ["bond [0]", "house [0, 0]", "levy [5, 6]", "main [0, 0]"]
  })
}

test "a later ledger can't lack, alter or reorder a published contest" with scenarios {
  with_ballot(() => {
    (ballot, reason) = each(
      (copy levy_rows, "it has no contest house"),
      (levy_rows + house_rows, "it has the contests in another order"),
      (house_rows + levy_rows.reversed(), "in levy, it has other candidates"),
      (house_rows + levy_rows.map(row => row.replace("Adams", "Brown")), "in levy, it covers"),
    )

    put_in_later_ledger(ballot, [])
    write_reports("next.csv", ["b1,1,1,1"])
    for command in short_commands + ["watch site", restore_command] {
      expect_refusal(command, "doesn't match root 2, which is published: {reason}")
    }
  })
}

test "a contest that covers the same precincts under another name is altered" with scenarios {
  with_no_site(() => {
    write_file("precincts.csv", precinct_list.replace("Brown", "Adams"))
    _ = output_of(init_command)
    _ = put_on_ballot("site", ["bond,all,Yes"])
    put_in_later_ledger(["bond,county Adams,Yes"], [])
    expect_refusal("recover site", "in bond, it covers another area")
  })
}

test "a later ledger can't take back an added contest's report" with scenarios {
  with_ballot(() => {
    _ = submit_long("site", long_rows("a1,2,levy", 5, 6))
    (start, yes) = each(("a1,1,levy", 5), ("a1,2,levy", 4), ("a2,2,levy", 5), ("a1,2,house", 5))
    put_in_later_ledger(house_rows + levy_rows, long_rows(start, yes, 6))
    expect_refusal("recover site", "in levy, it would take back revision 2 of a1")
  })
}

test "a later ledger can't undo a withdrawal, or forget it" with scenarios {
  with_mistake(() => {
    _ = output_of("withdraw site a1 --contest levy")
    rows = long_rows("a1,2,main", 5, 6) + long_rows("a2,1,main", 2, 0)
    levy = each(long_rows("a1,2,levy", 3, 4), long_rows("a1,1,levy", 3, 4), [])
    put_in_later_ledger(house_rows + levy_rows, rows + levy)
    expect_refusal("recover site", "in levy, it would undo the withdrawal of revision 2 of a1")
  })
}

test "a later ledger can't take back a report by withdrawing an older one, or other votes"
    with scenarios {
  with_site(() => {
    other = carried_on_elsewhere(ledger_of("site"), [each("a1,1,5,6", "a1,2,6,5")])
    _ = submit_rows(["a1,2,5,6"])
    write_file("other/ledger", other)
    _ = output_of("withdraw other a1")
    write_file("site/ledger", ledger_of("other"))
    expect_refusal("recover site", "it would take back revision 2 of a1")
  })
}

test "a missing or damaged file is no mismatch" with scenarios {
  with_site(() => {
    _ = submit_rows(["a1,1,5,6"])
    counts_more = each(false, true)
    rows: List<Text> = if counts_more { ["b1,1,10,20"] } else { [] }
    other = carried_on_elsewhere(ledger_of("site"), rows)
    damage(file_of(each("all", "Adams", "a1")), each(Damage.all))
    write_file("site/ledger", other)
    _ = output_of("status site")
    _ = output_of("recover site")
    expect published_votes("all") == if counts_more { [15, 26] } else { [5, 6] }
  })
}

test "a lost file doesn't hide a mismatch that the other files show" with scenarios {
  with_site(() => {
    other = carried_on_elsewhere(back_up_and_correct(), ["b1,1,50,10", "b2,1,1,1"])
    damage(file_of(each("Adams", "North", "b1")), each(Damage.all))
    write_file("site/ledger", other)
    expect_refusal("recover site", "doesn't match")
  })
}

test "a contest's lost total is no mismatch, and doesn't hide that a ledger lacks it"
    with scenarios {
  with_ballot(() => {
    damage("site/public/{read_page("current.json").contests[0].file}", each(Damage.all))
    if each(false, true) {
      put_in_later_ledger(levy_rows, [])
      expect_refusal("recover site", "it has no contest house")
    } else {
      put_in_later_ledger(house_rows + levy_rows, [])
      _ = output_of("recover site")
      expect published_totals().size == 3
    }
  })
}

test "a file that this user may not read isn't taken to be lost" with scenarios {
  with_site(() => {
    other = carried_on_elsewhere(back_up_and_correct(), ["b1,1,50,10", "b2,1,1,1"])
    file = file_of("a1")
    file_details.chmod(system.any_path(file), 0o200)
    write_file("site/ledger", other)
    expect_refusal("recover site", file)
  })
}

// The last report that a precinct counted, and the root that counted or withdrew it.
data Latest { revision: Int, ada: Int, is_withdrawn: Bool, root: Int }

fn Latest.as_shown(self) -> Latest {
  Latest { ..self, ada: if @is_withdrawn { 0 } else { @ada } }
}

fn Latest.can_follow(self, was: Latest) -> Bool {
  if @revision != was.revision { return @revision > was.revision }
  if was.is_withdrawn { @is_withdrawn } else { @ada == was.ada }
}

// Returns the last root, and each precinct's latest report.
fn model_of(history: [Sent]) -> (Int, Map<Int, Latest>) {
  var root = 1, counted = Map<Int, Latest>()
  for sent in history {
    if sent.revision > (counted.get(sent.precinct)?.revision else -1) {
      root += 1
      counted[sent.precinct] = Latest {
        revision: sent.revision,
        ada: sent.ada,
        is_withdrawn: false,
        root,
      }
    }

    if sent.then_withdraws and not counted[sent.precinct].is_withdrawn {
      root += 1
      counted[sent.precinct] = Latest { ..counted[sent.precinct], is_withdrawn: true, root }
    }
  }

  (root, counted)
}

test "a ledger with any other history is refused just if it disagrees with what readers see" (
  common: History,
  ours: History,
  theirs: History,
) with scenarios {
  with_site(() => {
    other = played_elsewhere(common + theirs)
    play("site", common + ours)
    write_file("site/ledger", other)
    write_reports("next.csv", ["b1,1,1,1"])

    (shown_root, shown) = model_of(common + ours)
    (root, counted) = model_of(common + theirs)
    keeps_reports =
      shown.all((precinct, was) => { counted.get(precinct) is some(now) and now.can_follow(was) })

    looks_the_same = [0, 1].all(at => counted.get(at)?.as_shown() == shown.get(at)?.as_shown())

    if root < shown_root {
      expect_refusal(sim.one_of(short_commands), "is older than root {shown_root}")
    } else if (root == shown_root and not looks_the_same) or not keeps_reports {
      expect_refusal(sim.one_of(short_commands), "doesn't match")
    } else {
      _ = output_of("status site")
      _ = output_of("submit site next.csv")
      for at, now in counted {
        expect published_votes(precinct_ids[at]) == [now.as_shown().ada, 0]
      }
    }
  })
}
