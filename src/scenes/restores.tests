// Carrying a site on from a backup, with `recover SITE --from-published`.
import io
import server/scenarios {
  CommandResult, check_all_or_nothing, check_concurrent, run_command, write_file,
}
import ./helpers {
  expect_refusal, held_behind, held_lines, house_rows, ledger_of, levy_rows, listed_changes,
  long_rows, mended_totals, output_of, precinct_ids, put_on_ballot, restore_command, short_commands,
  snapshot, submit_long, submit_rows, with_ballot, with_mistake, with_site, write_reports,
}
import ./histories { Bit, Few, History, play, played_elsewhere }
import ./mishaps {
  Damage, back_up_and_correct, carried_on_elsewhere, damage, file_of, put_in_later_ledger,
  stop_before_flip,
}
import ./reader { published_totals, published_votes, read_page }

// What a restore takes from the tree, and what it keeps of the backup.

test "a site goes on from its backup, even if the roots between were pruned" with scenarios {
  with_site(() => {
    backup = back_up_and_correct()
    if each(false, true) { _ = output_of("prune site --keep 1") }
    write_file("site/ledger", backup)
    write_reports("next.csv", ["a2,1,5,6"])
    for command in short_commands + ["watch site"] { expect_refusal(command, restore_command) }

    before = snapshot("site/public")
    expect output_of(restore_command).lines() == [
      "root 3 is published",
      "1 of 4 precincts: Ada 30, Bo 45",
      "change 1: total, root 2: no votes -> Ada",
      "change 2: county Adams, root 2: no votes -> Ada",
      "change 3: district North, root 2: no votes -> Ada",
      "change 36: total, root 3: Ada -> Bo",
      "change 37: county Adams, root 3: Ada -> Bo",
      "change 39: district North, root 3: Ada -> Bo",
    ]

    expect snapshot("site/public") == before
    _ = output_of("ack site 1 2 3 4 5 6 37")
    expect listed_changes("status site").map(line => line.cut(':').0) == ["change 36", "change 39"]
    expect submit_rows(["a1,1,40,30", "a2,1,5,6"]).stdout.lines() == [
      "a1 revision 1: ignored, since a report that's as new or newer is counted",
      "a2 revision 1: counted",
      "change 46: district South, root 4: no votes -> Bo",
      "published root 4: 3 written, 0 salvaged, 5 reused",
    ]
  })
}

test "a restore takes the voters too, and keeps the backup's held reports" with scenarios {
  with_site(() => {
    first = ledger_of("site")
    _ = submit_rows(["a1,1,0,110", "a2,1,0,110", "b1,1,0,110"])
    backup = ledger_of("site")

    // A first restore loses those three, so the correction of a1's voters doesn't release its one.
    _ = submit_rows(["a2,1,0,0"])
    write_file("site/ledger", first)
    _ = output_of(restore_command)
    _ = output_of("register site a1 120")
    _ = output_of("register site b1 105")
    _ = submit_rows(["b2,1,0,110"])

    write_file("site/ledger", backup)
    expect output_of(restore_command).lines() == [
      "root 4 is published",
      "1 of 4 precincts: Ada 0, Bo 0",
      "held: a1 revision 1 has Ada 0, Bo 110, but it was held before a restore, "
        + "and has to be sent again",
      "held: b1 revision 1 has Ada 0, Bo 110, but only 105 are registered",
    ]

    expect submit_rows(["a1,1,0,110"]).exit_code == 0 and published_votes("all") == [0, 110]
  })
}

test "with a ledger that isn't older, a restore is a plain recover" with scenarios {
  with_site(() => {
    _ = back_up_and_correct()
    status = output_of("status site")
    damage(file_of("Adams"), :removed)
    expect output_of(restore_command) == "repaired root 3: 1 written\n" + status
    write_file("site/ledger", carried_on_elsewhere(ledger_of("site"), ["b1,1,0,1"]))
    expect output_of(restore_command).starts_with("published root 4: 3 written")
    io.remove_tree("site/public")
    expect output_of(restore_command).starts_with("published root 4: 8 written")
  })
}

test "whatever the backup's history, a restored site goes on as if its ledger had never been lost" (
  common: History,
  ours: History,
  theirs: History,
) with scenarios {
  with_site(() => {
    backup = played_elsewhere(common + theirs)
    play("site", common + ours)
    for at in 0..=2 * theirs.size { _ = output_of("register site b2 {200 + at}") }
    (lost, before) = (ledger_of("site"), snapshot("site/public"))
    status = output_of("status site")

    write_file("site/ledger", backup)
    expect output_of(restore_command).lines()[..2] == status.lines()[..2]
    expect snapshot("site/public") == before

    write_file("twin/ledger", lost)
    write_reports("next.csv", ["a1,2,7,0", "b2,1,100,100"])
    for folder in ["site", "twin"] { _ = run_command("submit {folder} next.csv") }
    expect io.read("site/public/current.json") == io.read("twin/public/current.json")
  })
}

test "a restore takes the contests that were added since, and lists their leaders" with scenarios {
  with_site(() => {
    _ = put_on_ballot("site", house_rows)
    _ = submit_long("site", long_rows("a1,1,house", 0, 0) + long_rows("b1,1,house", 200, 0))
    backup = ledger_of("site")
    _ = put_on_ballot("site", levy_rows)
    _ = output_of("register site a1 120")
    _ = submit_long("site", long_rows("a1,2,house", 0, 9) + long_rows("a1,1,levy", 110, 0))
    write_file("site/ledger", backup)

    before = snapshot("site/public")
    expect output_of(restore_command).lines() == [
      "root 6 is published",
      "0 of 4 precincts: Ada 0, Bo 0",
      "[house] 1 of 2 precincts: Cy 0, Di 9",
      "[levy] 1 of 2 precincts: Yes 110, No 0",
      "[house] held: b1 revision 1 has Cy 200, Di 0, but only 100 are registered",
      "[house] change 435: total, root 6: no votes -> Di",
      "[house] change 436: county Adams, root 6: no votes -> Di",
      "[house] change 438: district North, root 6: no votes -> Di",
      "[levy] change 439: total, root 6: no votes -> Yes",
      "[levy] change 440: county Adams, root 6: no votes -> Yes",
      "[levy] change 441: district North, root 6: no votes -> Yes",
    ]

    expect snapshot("site/public") == before
    expect run_command("register site a1 100").stderr.contains("[levy] a1 has more")
    expect submit_long("site", long_rows("a2,1,levy", 1, 2)).stdout.lines()[1..] == [
      "[levy] change 469: district South, root 7: no votes -> No",
      "published root 7: 4 written, 0 salvaged, 16 reused",
    ]
  })
}

test "a backup's changes stay with their contest, though another now comes before it"
    with scenarios {
  with_site(() => {
    _ = put_on_ballot("site", levy_rows)
    _ = submit_long("site", long_rows("a1,1,levy", 5, 6))
    (backup, listed) = (ledger_of("site"), output_of("status site").lines()[3..].join("\n"))
    put_in_later_ledger(house_rows + levy_rows, long_rows("a1,1,levy", 5, 6))
    _ = output_of("recover site")
    write_file("site/ledger", backup)
    expect output_of(restore_command).lines()[4..].join("\n") == listed
  })
}

// Withdrawals.

test "a withdrawal outlasts a restore from any backup, and the mistake stays out" with scenarios {
  with_site(() => {
    var backups: List<List<u8>> = [ledger_of("site")]
    _ = put_on_ballot("site", house_rows + levy_rows)
    for revision in [1, 2] {
      rows = long_rows("a1,{revision},main", 5, 6) + long_rows("a1,{revision},levy", 3, 4)
      _ = submit_long("site", rows)
      backups.push(ledger_of("site"))
    }

    _ = output_of("withdraw site a1")
    backups.push(ledger_of("site"))
    _ = submit_rows(["a2,1,2,0"])
    (status, before) = (output_of("status site"), snapshot("site/public"))

    at = each(0..4)
    write_file("site/ledger", backups[at])
    expect output_of(restore_command).lines()[..4] == status.lines()[..4]

    // Only a backup that had counted the mistake can tell it from a real return.
    again = long_rows("a1,2,main", 5, 6) + long_rows("a1,2,levy", 3, 4)
    expect submit_long("site", again).exit_code == if at < 2 { 3 } else { 0 }
    expect submit_long("site", long_rows("a1,1,levy", 3, 4)).exit_code == 3
    expect snapshot("site/public") == before and published_totals() == mended_totals

    expect submit_rows(["a1,3,1,1"]).stdout.ends_with("3 written, 0 salvaged, 17 reused\n")
    expect published_votes("all") == [3, 1]
  })
}

test "a restore from a backup with a withdrawal takes the real return that came since"
    with scenarios {
  with_mistake(() => {
    _ = output_of("withdraw site a1")
    backup = ledger_of("site")
    _ = submit_rows(["a1,3,1,1"])
    write_file("site/ledger", backup)
    expect output_of(restore_command).lines()[1] == "2 of 4 precincts: Ada 3, Bo 1"
  })
}

test "a real return with the withdrawn revision is held after a restore from before the mistake"
    with scenarios {
  with_site(() => {
    backup = ledger_of("site")
    _ = submit_rows(["a1,3,9,8"])
    _ = output_of("withdraw site a1")
    write_file("site/ledger", backup)
    _ = output_of(restore_command)

    expect submit_rows(["a1,3,40,30"])
      == CommandResult { exit_code: 3, stdout: "a1 revision 3: {held_behind}\n" }
    _ = output_of("register site a1 120")
    expect held_lines()
      == ["held: a1 revision 3 has Ada 40, Bo 30, but that revision was withdrawn"]
    expect published_votes("all") == [0, 0]
  })
}

test "a return that's held behind a withdrawal outlasts a restore, unless one is counted since"
    with scenarios {
  with_mistake(() => {
    _ = output_of("withdraw site a1")
    _ = submit_long("site", long_rows("a1,1,main", 1, 1) + long_rows("a1,1,levy", 1, 1))
    backup = ledger_of("site")
    _ = submit_rows(["a1,3,1,1"])
    write_file("site/ledger", backup)
    _ = output_of(restore_command)
    expect held_lines()
      == ["[levy] held: a1 revision 1 has Yes 1, No 1, but revision 2 was withdrawn"]
  })
}

// Refusals.

test "a restore refuses a tree with a missing or damaged file" with scenarios {
  with_site(() => {
    write_file("site/ledger", back_up_and_correct())
    file = file_of(each("all", "Brown", "North", "a1", "b2"))
    damage(file, each(Damage.all))
    expect_refusal(restore_command, "{file} is missing or damaged")
  })
}

test "a restore refuses a tree that has lost a file of an added contest" with scenarios {
  with_site(() => {
    backup = ledger_of("site")
    _ = put_on_ballot("site", levy_rows)
    write_file("site/ledger", backup)
    var file = copy read_page("current.json").contests[0].file
    for _ in 0..each(0..3) { file = read_page(file).parts[0].file }
    damage("site/public/{file}", :removed)
    expect_refusal(restore_command, "{file} is missing or damaged")
  })
}

test "a restore refuses a backup with a contest that's not published so" with scenarios {
  with_ballot(() => {
    for voters in 101..=104 { _ = output_of("register site b2 {voters}") }
    rows: List<Text> = ["bond,all,Yes", "levy,county Adams,Yes"]
    ballot =
      each(copy rows[..1], copy rows[1..], house_rows.map(row => row.replace("North", "South")))
    put_in_later_ledger(ballot, [])
    expect_refusal(restore_command, "it's another election's")
  })
}

// Failures, and other commands at the same time.

test "whatever fails, a restore can be run again, and readers see no change" with scenarios {
  with_site(() => {
    write_file("site/ledger", back_up_and_correct())
    before = snapshot("site/public")
    check_all_or_nothing(restore_command, reads: ["status site"])
    expect snapshot("site/public") == before
  })
}

test "a restore and another command at once act as if one came first" with scenarios {
  with_site(() => {
    write_file("site/ledger", back_up_and_correct())
    write_reports("next.csv", ["a2,1,0,6"])
    other = each("submit site next.csv", "prune site --keep 1", restore_command)
    check_concurrent(restore_command, other, reads: ["status site"])
  })
}

// The numbers of changes of leader.

test "editors aren't shown the numbers of an unpublished root, which a restore gives out again"
    with scenarios {
  with_site(() => {
    _ = submit_rows(["a1,1,40,30"])
    (backup, listed) = (ledger_of("site"), listed_changes("status site"))
    stop_before_flip("a1,2,10,30")
    expect output_of("status site").lines()[0] == "root 3 is saved, but isn't published yet"
    expect listed_changes("status site") == listed and listed.size == 3

    write_file("site/ledger", backup)
    _ = output_of(restore_command)
    _ = submit_rows(["b1,1,0,50"])
    expect listed_changes("status site")[3..] == [
      "change 4: total, root 3: Ada -> Bo",
      "change 5: county Brown, root 3: no votes -> Bo",
      "change 6: district North, root 3: Ada -> Bo",
    ]
  })
}

type Mishap =
  | report(precinct: Few, ada: Bit, is_stopped: Bool)
  | restore(backups_ago: Few)
  | recover

type Mishaps = List<Mishap> where it.size <= 8

test "whatever is stopped or restored, a number that an editor was shown keeps its meaning" (
  mishaps: Mishaps,
) with scenarios {
  with_site(() => {
    var backups: List<List<u8>> = [ledger_of("site")], shown = Map<Text, Text>()
    for revision, mishap in mishaps {
      match mishap {
        :report(at, ada, is_stopped) => {
          row = "{precinct_ids[at]},{revision},{ada * 2},1"
          if is_stopped { stop_before_flip(row) } else { _ = submit_rows([row]) }
        }
        :restore(backups_ago) => {
          backups.truncate(max(backups.size - backups_ago, 1))
          write_file("site/ledger", backups[backups.size - 1])
          _ = output_of(restore_command)
        }
        :recover => _ = output_of("recover site")
      }

      for line in listed_changes("status site") {
        expect shown.get_or_insert(line.cut(':').0, line) == line
      }

      if output_of("status site").contains("is published") { backups.push(ledger_of("site")) }
    }
  })
}
