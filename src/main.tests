// These tests run the real main on a simulated machine.
import file_details
import io
import sim
import system
import server/scenarios {
  CommandResult, check_all_or_nothing, check_concurrent, run_command, write_file,
}
import ./scenes/helpers {
  expect_refusal, failure, held_behind, held_lines, house_rows, init_command, ledger_of, levy_rows,
  listed_changes, long_rows, mended_totals, output_of, precinct_ids, precinct_list, put_on_ballot,
  restore_command, short_commands, snapshot, submit_long, submit_rows, with_ballot, with_mistake,
  with_no_site, with_site, write_reports,
}
import ./scenes/histories { Bit, Few, History, Sent, play, played_elsewhere }
import ./scenes/mishaps {
  Damage, abandon_root, back_up_and_correct, carried_on_elsewhere, damage, file_of, link_path,
  put_in_later_ledger, stop_before_flip,
}
import ./scenes/reader { published_totals, published_votes, read_page, roots }

const older_than_root_2 = "the ledger is older than root 2, which is published. "
  + "To go on from that root, run: totals recover site --from-published"

test "a ledger from a backup can't take the site back" with scenarios {
  with_site(() => {
    backup = ledger_of("site")
    _ = submit_rows(["a1,2,5,6"])
    write_file("site/ledger", backup)
    expect submit_rows(["a1,1,9,9"]) == failure(older_than_root_2)
    expect published_votes("all") == [5, 6]
  })
}

test "status doesn't pass a backup's counts off as the published ones" with scenarios {
  with_site(() => {
    backup = ledger_of("site")
    _ = submit_rows(["a1,2,5,6"])
    write_file("site/ledger", backup)
    expect run_command("status site") == failure(older_than_root_2)
  })
}

test "a ledger that was carried on elsewhere can't take a correction back" with scenarios {
  with_site(() => {
    rows: List<Text> = ["b1,1,50,10", "b2,1,1,1"]
    write_file("site/ledger", carried_on_elsewhere(back_up_and_correct(), rows[..each(1, 2)]))
    endings = [run_command("status site"), run_command("recover site"), submit_rows(["a2,1,0,0"])]
    expect published_votes("a1") == [30, 45]
    expect endings.all(ended => ended.exit_code == 1 and ended.stderr.contains("doesn't match"))
  })
}

// The last report that a precinct counted, and the root that counted or withdrew it.
data Latest { revision: Int, ada: Int, is_withdrawn: Bool, root: Int }

fn Latest.as_shown(self) -> Latest {
  Latest { ..self, ada: if @is_withdrawn { 0 } else { @ada } }
}

fn Latest.can_follow(self, was: Latest) -> Bool {
  if @revision != was.revision { return @revision > was.revision }
  if was.is_withdrawn { @is_withdrawn } else { @ada == was.ada }
}

// Returns the last root, and each precinct's latest report.
fn model_of(history: [Sent]) -> (Int, Map<Int, Latest>) {
  var root = 1, counted = Map<Int, Latest>()
  for sent in history {
    if sent.revision > (counted.get(sent.precinct)?.revision else -1) {
      root += 1
      counted[sent.precinct] = Latest {
        revision: sent.revision,
        ada: sent.ada,
        is_withdrawn: false,
        root,
      }
    }

    if sent.then_withdraws and not counted[sent.precinct].is_withdrawn {
      root += 1
      counted[sent.precinct] = Latest { ..counted[sent.precinct], is_withdrawn: true, root }
    }
  }

  (root, counted)
}

test "a ledger with any other history is refused just if it disagrees with what readers see" (
  common: History,
  ours: History,
  theirs: History,
) with scenarios {
  with_site(() => {
    other = played_elsewhere(common + theirs)
    play("site", common + ours)
    write_file("site/ledger", other)
    write_reports("next.csv", ["b1,1,1,1"])

    (shown_root, shown) = model_of(common + ours)
    (root, counted) = model_of(common + theirs)
    keeps_reports =
      shown.all((precinct, was) => { counted.get(precinct) is some(now) and now.can_follow(was) })

    looks_the_same = [0, 1].all(at => counted.get(at)?.as_shown() == shown.get(at)?.as_shown())

    if root < shown_root {
      expect_refusal(sim.one_of(short_commands), "is older than root {shown_root}")
    } else if (root == shown_root and not looks_the_same) or not keeps_reports {
      expect_refusal(sim.one_of(short_commands), "doesn't match")
    } else {
      _ = output_of("status site")
      _ = output_of("submit site next.csv")
      for at, now in counted {
        expect published_votes(precinct_ids[at]) == [now.as_shown().ada, 0]
      }
    }
  })
}

test "a missing or damaged file is no mismatch" with scenarios {
  with_site(() => {
    _ = submit_rows(["a1,1,5,6"])
    counts_more = each(false, true)
    rows: List<Text> = if counts_more { ["b1,1,10,20"] } else { [] }
    other = carried_on_elsewhere(ledger_of("site"), rows)
    damage(file_of(each("all", "Adams", "a1")), each(Damage.all))
    write_file("site/ledger", other)
    _ = output_of("status site")
    _ = output_of("recover site")
    expect published_votes("all") == if counts_more { [15, 26] } else { [5, 6] }
  })
}

test "a lost file doesn't hide a mismatch that the other files show" with scenarios {
  with_site(() => {
    other = carried_on_elsewhere(back_up_and_correct(), ["b1,1,50,10", "b2,1,1,1"])
    damage(file_of(each("Adams", "North", "b1")), each(Damage.all))
    write_file("site/ledger", other)
    expect_refusal("recover site", "doesn't match")
  })
}

test "a file that this user may not read isn't taken to be lost" with scenarios {
  with_site(() => {
    other = carried_on_elsewhere(back_up_and_correct(), ["b1,1,50,10", "b2,1,1,1"])
    file = file_of("a1")
    file_details.chmod(system.any_path(file), 0o200)
    write_file("site/ledger", other)
    expect_refusal("recover site", file)
  })
}

test "every command refuses another election's ledger, whatever its root" with scenarios {
  with_site(() => {
    (list, candidates) = each(
      (precinct_list[..], "Ada Cy"),
      (precinct_list[..], "Bo Ada"),
      (precinct_list[..], "Ada Bo Cy"),
      ((precinct_list + "b3,Brown,South,100\n")[..], "Ada Bo"),
      (precinct_list.replace("b2,Brown,South,100\n", "")[..], "Ada Bo"),
      (precinct_list.replace("b2", "b3")[..], "Ada Bo"),
      (precinct_list.replace("a2,Adams", "a2,Brown")[..], "Ada Bo"),
      (precinct_list.replace("b1,Brown,North", "b1,Brown,South")[..], "Ada Bo"),
      (precinct_list.replace("Brown", "Clark")[..], "Ada Bo"),
      (precinct_list.replace("South", "East")[..], "Ada Bo"),
    )

    ours = ledger_of("site")
    write_file("other.csv", list)
    _ = output_of("init other other.csv {candidates}")
    if each(false, true) { _ = output_of("register other a1 150") }
    write_file("site/ledger", ledger_of("other"))
    write_reports("next.csv", ["b1,1,1,1"])
    for command in short_commands + ["watch site", restore_command] {
      expect_refusal(command, "doesn't match")
    }

    // So does a restore, once the ledger is the older of the two.
    write_file("site/ledger", ours)
    for voters in [101, 102] { _ = output_of("register site a1 {voters}") }
    write_file("site/ledger", ledger_of("other"))
    expect_refusal(restore_command, "it's another election's")
  })
}

test "a site goes on from its backup, even if the roots between were pruned" with scenarios {
  with_site(() => {
    backup = back_up_and_correct()
    if each(false, true) { _ = output_of("prune site --keep 1") }
    write_file("site/ledger", backup)
    write_reports("next.csv", ["a2,1,5,6"])
    for command in short_commands + ["watch site"] { expect_refusal(command, restore_command) }

    before = snapshot("site/public")
    expect output_of(restore_command).lines() == [
      "root 3 is published",
      "1 of 4 precincts: Ada 30, Bo 45",
      "change 1: total, root 2: no votes -> Ada",
      "change 2: county Adams, root 2: no votes -> Ada",
      "change 3: district North, root 2: no votes -> Ada",
      "change 36: total, root 3: Ada -> Bo",
      "change 37: county Adams, root 3: Ada -> Bo",
      "change 39: district North, root 3: Ada -> Bo",
    ]

    expect snapshot("site/public") == before
    _ = output_of("ack site 1 2 3 4 5 6 37")
    expect listed_changes("status site").map(line => line.cut(':').0) == ["change 36", "change 39"]
    expect submit_rows(["a1,1,40,30", "a2,1,5,6"]).stdout.lines() == [
      "a1 revision 1: ignored, since a report that's as new or newer is counted",
      "a2 revision 1: counted",
      "change 46: district South, root 4: no votes -> Bo",
      "published root 4: 3 written, 0 salvaged, 5 reused",
    ]
  })
}

test "a restore takes the voters too, and keeps the backup's held reports" with scenarios {
  with_site(() => {
    first = ledger_of("site")
    _ = submit_rows(["a1,1,0,110", "a2,1,0,110", "b1,1,0,110"])
    backup = ledger_of("site")

    // A first restore loses those three, so the correction of a1's voters doesn't release its one.
    _ = submit_rows(["a2,1,0,0"])
    write_file("site/ledger", first)
    _ = output_of(restore_command)
    _ = output_of("register site a1 120")
    _ = output_of("register site b1 105")
    _ = submit_rows(["b2,1,0,110"])

    write_file("site/ledger", backup)
    expect output_of(restore_command).lines() == [
      "root 4 is published",
      "1 of 4 precincts: Ada 0, Bo 0",
      "held: a1 revision 1 has Ada 0, Bo 110, but it was held before a restore, "
        + "and has to be sent again",
      "held: b1 revision 1 has Ada 0, Bo 110, but only 105 are registered",
    ]

    expect submit_rows(["a1,1,0,110"]).exit_code == 0 and published_votes("all") == [0, 110]
  })
}

test "whatever the backup's history, a restored site goes on as if its ledger had never been lost" (
  common: History,
  ours: History,
  theirs: History,
) with scenarios {
  with_site(() => {
    backup = played_elsewhere(common + theirs)
    play("site", common + ours)
    for at in 0..=2 * theirs.size { _ = output_of("register site b2 {200 + at}") }
    (lost, before) = (ledger_of("site"), snapshot("site/public"))
    status = output_of("status site")

    write_file("site/ledger", backup)
    expect output_of(restore_command).lines()[..2] == status.lines()[..2]
    expect snapshot("site/public") == before

    write_file("twin/ledger", lost)
    write_reports("next.csv", ["a1,2,7,0", "b2,1,100,100"])
    for folder in ["site", "twin"] { _ = run_command("submit {folder} next.csv") }
    expect io.read("site/public/current.json") == io.read("twin/public/current.json")
  })
}

test "a restore refuses a tree with a missing or damaged file" with scenarios {
  with_site(() => {
    write_file("site/ledger", back_up_and_correct())
    file = file_of(each("all", "Brown", "North", "a1", "b2"))
    damage(file, each(Damage.all))
    expect_refusal(restore_command, "{file} is missing or damaged")
  })
}

test "with a ledger that isn't older, a restore is a plain recover" with scenarios {
  with_site(() => {
    _ = back_up_and_correct()
    status = output_of("status site")
    damage(file_of("Adams"), :removed)
    expect output_of(restore_command) == "repaired root 3: 1 written\n" + status
    write_file("site/ledger", carried_on_elsewhere(ledger_of("site"), ["b1,1,0,1"]))
    expect output_of(restore_command).starts_with("published root 4: 3 written")
    io.remove_tree("site/public")
    expect output_of(restore_command).starts_with("published root 4: 8 written")
  })
}

test "whatever fails, a restore can be run again, and readers see no change" with scenarios {
  with_site(() => {
    write_file("site/ledger", back_up_and_correct())
    before = snapshot("site/public")
    check_all_or_nothing(restore_command, reads: ["status site"])
    expect snapshot("site/public") == before
  })
}

test "a restore and another command at once act as if one came first" with scenarios {
  with_site(() => {
    write_file("site/ledger", back_up_and_correct())
    write_reports("next.csv", ["a2,1,0,6"])
    other = each("submit site next.csv", "prune site --keep 1", restore_command)
    check_concurrent(restore_command, other, reads: ["status site"])
  })
}

test "editors aren't shown the numbers of an unpublished root, which a restore gives out again"
    with scenarios {
  with_site(() => {
    _ = submit_rows(["a1,1,40,30"])
    (backup, listed) = (ledger_of("site"), listed_changes("status site"))
    stop_before_flip("a1,2,10,30")
    expect output_of("status site").lines()[0] == "root 3 is saved, but isn't published yet"
    expect listed_changes("status site") == listed and listed.size == 3

    write_file("site/ledger", backup)
    _ = output_of(restore_command)
    _ = submit_rows(["b1,1,0,50"])
    expect listed_changes("status site")[3..] == [
      "change 4: total, root 3: Ada -> Bo",
      "change 5: county Brown, root 3: no votes -> Bo",
      "change 6: district North, root 3: Ada -> Bo",
    ]
  })
}

type Mishap =
  | report(precinct: Few, ada: Bit, is_stopped: Bool)
  | restore(backups_ago: Few)
  | recover

type Mishaps = List<Mishap> where it.size <= 8

test "whatever is stopped or restored, a number that an editor was shown keeps its meaning" (
  mishaps: Mishaps,
) with scenarios {
  with_site(() => {
    var backups: List<List<u8>> = [ledger_of("site")], shown = Map<Text, Text>()
    for revision, mishap in mishaps {
      match mishap {
        :report(at, ada, is_stopped) => {
          row = "{precinct_ids[at]},{revision},{ada * 2},1"
          if is_stopped { stop_before_flip(row) } else { _ = submit_rows([row]) }
        }
        :restore(backups_ago) => {
          backups.truncate(max(backups.size - backups_ago, 1))
          write_file("site/ledger", backups[backups.size - 1])
          _ = output_of(restore_command)
        }
        :recover => _ = output_of("recover site")
      }

      for line in listed_changes("status site") {
        expect shown.get_or_insert(line.cut(':').0, line) == line
      }

      if output_of("status site").contains("is published") { backups.push(ledger_of("site")) }
    }
  })
}

test "without current.json, a backup isn't published until the link is back" with scenarios {
  with_site(() => {
    _ = submit_rows(["a1,1,40,30", "b1,1,5,5"])
    backup = ledger_of("site")
    _ = submit_rows(["a1,2,10,30"])
    _ = output_of("withdraw site b1")
    root = roots()[3]
    io.remove(link_path)
    write_file("site/ledger", backup)

    write_reports("next.csv", ["a2,1,5,6"])
    for command in [restore_command] + short_commands {
      expect_refusal(
        command,
        "{link_path} is missing, and the ledger is older than site/public/{root}.",
      )
    }

    expect_refusal("watch site", link_path)
    file_details.make_symlink_below(io.Folder.open_to_edit("site/public"), "current.json", root)
    expect output_of(restore_command).starts_with("root 4 is published\n")
    expect published_votes("all") == [10, 30]
  })
}

test "without current.json, the refusal names each root that has the highest number"
    with scenarios {
  with_site(() => {
    backup = ledger_of("site")
    abandon_root("a1,1,5,6")
    _ = submit_rows(["a1,2,7,8"])
    io.remove(link_path)
    write_file("site/ledger", backup)
    expect_refusal("recover site", "than site/public/{roots()[1]} and site/public/{roots()[2]}.")
  })
}

test "status isn't refused for roots that are published beside it, after the link was lost"
    with scenarios {
  with_site(() => {
    io.remove(link_path)
    write_reports("next.csv", ["a1,1,5,6"])
    _ = sim.pause_at_file_operation(
      each(1..=20),
      1m,
      () => output_of("status site"),
      _ => output_of("submit site next.csv"),
    )
  })
}

test "with or without current.json, a backup leads to just what readers saw, or is refused" (
  earlier: History,
  later: History,
  is_pruned: Bool,
  has_link: Bool,
) with scenarios {
  with_site(() => {
    play("site", earlier)
    (backup, backup_root) = (ledger_of("site"), read_page("current.json").changed_in)
    play("site", later)
    if is_pruned { _ = output_of("prune site --keep 1") }
    seen = read_page("current.json")
    if not has_link { io.remove(link_path) }
    write_file("site/ledger", backup)

    write_reports("next.csv", ["b1,1,1,1"])
    if backup_root < seen.changed_in {
      for command in short_commands { expect_refusal(command, "the ledger is older than") }
      if not has_link { return expect_refusal(restore_command, link_path) }
    }

    _ = output_of(restore_command)
    expect read_page("current.json") == seen
  })
}

test "a later ledger may have more contests, and newer reports in them" with scenarios {
  with_ballot(() => {
    _ = submit_long("site", long_rows("a1,2,levy", 5, 6))
    ballot = house_rows + levy_rows
    at = each(0, 2, 4)
    put_in_later_ledger(
      ballot[..at] + ["bond,all,Yes"] + ballot[at..],
      long_rows("a1,{each(2, 3)},levy", 5, 6),
    )

    expect output_of("recover site").starts_with("published root 5")
    expect published_totals().sorted() == ["bond [0]", "house [0, 0]", "levy [5, 6]", "main [0, 0]"]
  })
}

test "a later ledger can't lack, alter or reorder a published contest" with scenarios {
  with_ballot(() => {
    (ballot, reason) = each(
      (copy levy_rows, "it has no contest house"),
      (levy_rows + house_rows, "it has the contests in another order"),
      (house_rows + levy_rows.reversed(), "in levy, it has other candidates"),
      (house_rows + levy_rows.map(row => row.replace("Adams", "Brown")), "in levy, it covers"),
    )

    put_in_later_ledger(ballot, [])
    write_reports("next.csv", ["b1,1,1,1"])
    for command in short_commands + ["watch site", restore_command] {
      expect_refusal(command, "doesn't match root 2, which is published: {reason}")
    }
  })
}

test "a contest that covers the same precincts under another name is altered" with scenarios {
  with_no_site(() => {
    write_file("precincts.csv", precinct_list.replace("Brown", "Adams"))
    _ = output_of(init_command)
    _ = put_on_ballot("site", ["bond,all,Yes"])
    put_in_later_ledger(["bond,county Adams,Yes"], [])
    expect_refusal("recover site", "in bond, it covers another area")
  })
}

test "a later ledger can't take back an added contest's report" with scenarios {
  with_ballot(() => {
    _ = submit_long("site", long_rows("a1,2,levy", 5, 6))
    (start, yes) = each(("a1,1,levy", 5), ("a1,2,levy", 4), ("a2,2,levy", 5), ("a1,2,house", 5))
    put_in_later_ledger(house_rows + levy_rows, long_rows(start, yes, 6))
    expect_refusal("recover site", "in levy, it would take back revision 2 of a1")
  })
}

test "a contest's lost total is no mismatch, and doesn't hide that a ledger lacks it"
    with scenarios {
  with_ballot(() => {
    damage("site/public/{read_page("current.json").contests[0].file}", each(Damage.all))
    if each(false, true) {
      put_in_later_ledger(levy_rows, [])
      expect_refusal("recover site", "it has no contest house")
    } else {
      put_in_later_ledger(house_rows + levy_rows, [])
      _ = output_of("recover site")
      expect published_totals().size == 3
    }
  })
}

test "a restore takes the contests that were added since, and lists their leaders" with scenarios {
  with_site(() => {
    _ = put_on_ballot("site", house_rows)
    _ = submit_long("site", long_rows("a1,1,house", 0, 0) + long_rows("b1,1,house", 200, 0))
    backup = ledger_of("site")
    _ = put_on_ballot("site", levy_rows)
    _ = output_of("register site a1 120")
    _ = submit_long("site", long_rows("a1,2,house", 0, 9) + long_rows("a1,1,levy", 110, 0))
    write_file("site/ledger", backup)

    before = snapshot("site/public")
    expect output_of(restore_command).lines() == [
      "root 6 is published",
      "0 of 4 precincts: Ada 0, Bo 0",
      "[house] 1 of 2 precincts: Cy 0, Di 9",
      "[levy] 1 of 2 precincts: Yes 110, No 0",
      "[house] held: b1 revision 1 has Cy 200, Di 0, but only 100 are registered",
      "[house] change 435: total, root 6: no votes -> Di",
      "[house] change 436: county Adams, root 6: no votes -> Di",
      "[house] change 438: district North, root 6: no votes -> Di",
      "[levy] change 439: total, root 6: no votes -> Yes",
      "[levy] change 440: county Adams, root 6: no votes -> Yes",
      "[levy] change 441: district North, root 6: no votes -> Yes",
    ]

    expect snapshot("site/public") == before
    expect run_command("register site a1 100").stderr.contains("[levy] a1 has more")
    expect submit_long("site", long_rows("a2,1,levy", 1, 2)).stdout.lines()[1..] == [
      "[levy] change 469: district South, root 7: no votes -> No",
      "published root 7: 4 written, 0 salvaged, 16 reused",
    ]
  })
}

test "a backup's changes stay with their contest, though another now comes before it"
    with scenarios {
  with_site(() => {
    _ = put_on_ballot("site", levy_rows)
    _ = submit_long("site", long_rows("a1,1,levy", 5, 6))
    (backup, listed) = (ledger_of("site"), output_of("status site").lines()[3..].join("\n"))
    put_in_later_ledger(house_rows + levy_rows, long_rows("a1,1,levy", 5, 6))
    _ = output_of("recover site")
    write_file("site/ledger", backup)
    expect output_of(restore_command).lines()[4..].join("\n") == listed
  })
}

test "a restore refuses a backup with a contest that's not published so" with scenarios {
  with_ballot(() => {
    for voters in 101..=104 { _ = output_of("register site b2 {voters}") }
    rows: List<Text> = ["bond,all,Yes", "levy,county Adams,Yes"]
    ballot =
      each(copy rows[..1], copy rows[1..], house_rows.map(row => row.replace("North", "South")))
    put_in_later_ledger(ballot, [])
    expect_refusal(restore_command, "it's another election's")
  })
}

test "a restore refuses a tree that has lost a file of an added contest" with scenarios {
  with_site(() => {
    backup = ledger_of("site")
    _ = put_on_ballot("site", levy_rows)
    write_file("site/ledger", backup)
    var file = copy read_page("current.json").contests[0].file
    for _ in 0..each(0..3) { file = read_page(file).parts[0].file }
    damage("site/public/{file}", :removed)
    expect_refusal(restore_command, "{file} is missing or damaged")
  })
}

test "an option that's given twice is a wrong command line, and changes nothing" with scenarios {
  with_mistake(() => {
    (command, option) = each(
      ("withdraw site a1 --contest house --contest levy", "--contest"),
      ("withdraw site a1 --contest house --contest main", "--contest"),
      ("withdraw --contest=levy site a1 --contest levy", "--contest"),
      ("prune site --keep 3 --keep 1", "--keep"),
    )

    before = snapshot("site")
    ended = run_command(command)
    expect (ended.exit_code, ended.stdout) == (2, "")
    expect ended.stderr.contains("{option} was given twice") and snapshot("site") == before
  })
}

test "a later ledger can't undo a withdrawal, or forget it" with scenarios {
  with_mistake(() => {
    _ = output_of("withdraw site a1 --contest levy")
    rows = long_rows("a1,2,main", 5, 6) + long_rows("a2,1,main", 2, 0)
    levy = each(long_rows("a1,2,levy", 3, 4), long_rows("a1,1,levy", 3, 4), [])
    put_in_later_ledger(house_rows + levy_rows, rows + levy)
    expect_refusal("recover site", "in levy, it would undo the withdrawal of revision 2 of a1")
  })
}

test "a later ledger can't take back a report by withdrawing an older one, or other votes"
    with scenarios {
  with_site(() => {
    other = carried_on_elsewhere(ledger_of("site"), [each("a1,1,5,6", "a1,2,6,5")])
    _ = submit_rows(["a1,2,5,6"])
    write_file("other/ledger", other)
    _ = output_of("withdraw other a1")
    write_file("site/ledger", ledger_of("other"))
    expect_refusal("recover site", "it would take back revision 2 of a1")
  })
}

test "a withdrawal outlasts a restore from any backup, and the mistake stays out" with scenarios {
  with_site(() => {
    var backups: List<List<u8>> = [ledger_of("site")]
    _ = put_on_ballot("site", house_rows + levy_rows)
    for revision in [1, 2] {
      rows = long_rows("a1,{revision},main", 5, 6) + long_rows("a1,{revision},levy", 3, 4)
      _ = submit_long("site", rows)
      backups.push(ledger_of("site"))
    }

    _ = output_of("withdraw site a1")
    backups.push(ledger_of("site"))
    _ = submit_rows(["a2,1,2,0"])
    (status, before) = (output_of("status site"), snapshot("site/public"))

    at = each(0..4)
    write_file("site/ledger", backups[at])
    expect output_of(restore_command).lines()[..4] == status.lines()[..4]

    // Only a backup that had counted the mistake can tell it from a real return.
    again = long_rows("a1,2,main", 5, 6) + long_rows("a1,2,levy", 3, 4)
    expect submit_long("site", again).exit_code == if at < 2 { 3 } else { 0 }
    expect submit_long("site", long_rows("a1,1,levy", 3, 4)).exit_code == 3
    expect snapshot("site/public") == before and published_totals() == mended_totals

    expect submit_rows(["a1,3,1,1"]).stdout.ends_with("3 written, 0 salvaged, 17 reused\n")
    expect published_votes("all") == [3, 1]
  })
}

test "a restore from a backup with a withdrawal takes the real return that came since"
    with scenarios {
  with_mistake(() => {
    _ = output_of("withdraw site a1")
    backup = ledger_of("site")
    _ = submit_rows(["a1,3,1,1"])
    write_file("site/ledger", backup)
    expect output_of(restore_command).lines()[1] == "2 of 4 precincts: Ada 3, Bo 1"
  })
}

test "a real return with the withdrawn revision is held after a restore from before the mistake"
    with scenarios {
  with_site(() => {
    backup = ledger_of("site")
    _ = submit_rows(["a1,3,9,8"])
    _ = output_of("withdraw site a1")
    write_file("site/ledger", backup)
    _ = output_of(restore_command)

    expect submit_rows(["a1,3,40,30"])
      == CommandResult { exit_code: 3, stdout: "a1 revision 3: {held_behind}\n" }
    _ = output_of("register site a1 120")
    expect held_lines()
      == ["held: a1 revision 3 has Ada 40, Bo 30, but that revision was withdrawn"]
    expect published_votes("all") == [0, 0]
  })
}

test "a return that's held behind a withdrawal outlasts a restore, unless one is counted since"
    with scenarios {
  with_mistake(() => {
    _ = output_of("withdraw site a1")
    _ = submit_long("site", long_rows("a1,1,main", 1, 1) + long_rows("a1,1,levy", 1, 1))
    backup = ledger_of("site")
    _ = submit_rows(["a1,3,1,1"])
    write_file("site/ledger", backup)
    _ = output_of(restore_command)
    expect held_lines()
      == ["[levy] held: a1 revision 1 has Yes 1, No 1, but revision 2 was withdrawn"]
  })
}
