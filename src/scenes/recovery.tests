// Finishing an interrupted publication, and then repairing a published tree.
import io
import system
import tasks
import server/scenarios {
  power_loss, read_file_bytes, remove_file, run_command, set_disk_fault, start_command, wait,
  write_file,
}
import ./helpers {
  expect_refusal, ledger_of, long_rows, output_of, restore_command, submit_long, submit_rows,
  with_ballot, with_site, with_three_precincts, write_reports,
}
import ./histories { History, play }
import ./mishaps { Damage, back_up_and_correct, damage, file_of, with_flip_blocked }
import ./reader { published_totals, published_votes, roots, votes_below }

test "a full disk leaves the published root whole" with scenarios {
  with_site(() => {
    write_reports("reports.csv", ["a1,1,5,6"])
    set_disk_fault(:full)
    expect run_command("submit site reports.csv").exit_code == 1
    expect published_votes("all") == [0, 0]
    set_disk_fault(:ok)
    _ = output_of("submit site reports.csv")
    expect published_votes("all") == [5, 6]
  })
}

test "recover salvages the files that an interrupted run had finished" with scenarios {
  with_site(() => {
    with_flip_blocked(() => {
      stopped = submit_rows(["a1,1,5,6"])
      expect stopped.exit_code == 1
        and stopped.stderr.contains("root 2 is saved, but isn't published")
      expect output_of("status site").starts_with("root 2 is saved, but isn't published yet\n")
      expect published_votes("all") == [0, 0]
    })

    expect output_of("recover site")
      .starts_with("published root 2: 0 written, 3 salvaged, 5 reused")
    expect published_votes("all") == [5, 6]
  })
}

test "recover salvages an added contest's finished files, its total among them" with scenarios {
  with_ballot(() => {
    with_flip_blocked(() => {
      expect submit_long("site", long_rows("a1,1,house", 5, 6)).exit_code == 1
    })

    expect output_of("recover site")
      .starts_with("published root 3: 0 written, 4 salvaged, 16 reused")
  })
}

test "whatever fails, readers see the old root or the new one, and it stays" with scenarios {
  with_site(() => {
    _ = submit_rows(["a1,1,1,2"])
    write_reports("next.csv", ["a1,2,10,20", "b2,1,30,40"])
    ended = simulate(() => run_command("submit site next.csv"))

    seen = published_votes("all")
    expect seen == [40, 60] or (seen == [1, 2] and ended.exit_code != 0)
    for root in roots() { _ = votes_below(root) }

    // What the ledger took is published by recover, without the reports being sent again.
    was_taken = output_of("status site").starts_with("root 3")
    expect was_taken or seen == [1, 2]
    _ = output_of("recover site")
    power_loss()
    expect published_votes("all") == if was_taken { [40, 60] } else { [1, 2] }
    expect output_of("status site").starts_with("root {if was_taken { 3 } else { 2 }} is published")
  })
}

test "whatever fails, sending the reports again finishes the work once" with scenarios {
  with_site(() => {
    write_reports("reports.csv", ["a1,2,10,20", "b2,1,30,40"])
    _ = simulate(() => run_command("submit site reports.csv"))
    _ = output_of("submit site reports.csv")
    power_loss()
    expect published_votes("all") == [40, 60] and roots().size == 2
    expect io.list_names("site/public/files").size == 8 + 6
  })
}

test "whatever fails, recover rebuilds a site from its ledger alone" with scenarios {
  with_site(() => {
    _ = submit_rows(["a1,2,5,6"])
    root = roots()[1]
    io.remove_tree("site/public")
    expect output_of("status site").starts_with("root 2 is saved, but isn't published yet\n")
    _ = simulate(() => run_command("recover site"))
    _ = output_of("recover site")
    power_loss()
    expect published_votes("all") == [5, 6] and roots() == [root]
  })
}

test "a file that someone removed or damaged is put back before the next root" with scenarios {
  with_site(() => {
    names = io.list_names("site/public/files")
    remove_file("site/public/files/{names[0]}")
    for name in names[1..] { write_file("site/public/files/{name}", "\{\}") }
    expect submit_rows(["a1,1,5,6"]).stdout.ends_with("8 written, 0 salvaged, 0 reused\n")
    expect published_votes("all") == [5, 6]
  })
}

test "recover puts back a county's file, or the root's own" with scenarios {
  with_site(() => {
    _ = back_up_and_correct()
    status = output_of("status site")
    remove_file(file_of(each("Adams", "all")))
    expect output_of("recover site") == "repaired root 3: 1 written\n" + status
    expect published_votes("all") == [30, 45]
    expect output_of("recover site") == status
  })
}

test "recover puts back the files of every contest" with scenarios {
  with_ballot(() => {
    status = output_of("status site")
    for name in io.list_names("site/public/files") { remove_file("site/public/files/{name}") }
    expect output_of("recover site") == "repaired root 2: 20 written\n" + status
    expect published_totals().size == 3
  })
}

test "a site is repaired twice, and its next root reuses the repaired files" with scenarios {
  with_three_precincts(() => {
    _ = back_up_and_correct()
    status = """
      root 3 is published
      1 of 3 precincts: Ada 30, Bo 45
      change 1: total, root 2: no votes -> Ada
      change 2: county Adams, root 2: no votes -> Ada
      change 3: district North, root 2: no votes -> Ada
      change 4: total, root 3: Ada -> Bo
      change 5: county Adams, root 3: Ada -> Bo
      change 6: district North, root 3: Ada -> Bo

      """

    write_file("site/public/files/bcd52cc08b2aed6238e5b3c29d8c37d0.json", "oops\n")
    expect output_of("recover site") == "repaired root 3: 1 written\n" + status
    write_file("site/public/roots/3-d6a7ed114ea6b8dd16f2b34c2290070f.json", "")
    write_file("site/public/files/234e2748c8976fe73c313d3e22dc6736.json", "\{\}\n")
    expect output_of("recover site") == "repaired root 3: 2 written\n" + status
    expect output_of("recover site") == status and output_of(restore_command) == status
    expect submit_rows(["a2,1,5,6"]).stdout.lines() == [
      "a2 revision 1: counted",
      "change 7: district South, root 4: no votes -> Bo",
      "published root 4: 3 written, 0 salvaged, 4 reused",
    ]
  })
}

test "recover fails if a folder is in a file's way" with scenarios {
  with_site(() => {
    file = file_of(each("all", "Adams"))
    remove_file(file)
    write_file("{file}/notes.txt", "not ours")
    expect_refusal("recover site", file)
  })
}

test "whatever fails, a repair that succeeds has put every file back for good" with scenarios {
  with_site(() => {
    _ = back_up_and_correct()
    retained = roots()
    for file in ["all", "Adams", "b2"].map(id => file_of(id)) { damage(file, :overwritten) }
    if simulate(() => run_command("recover site")).exit_code != 0 { _ = output_of("recover site") }
    power_loss()
    expect published_votes("all") == [30, 45] and roots() == retained
  })
}

test "a repair beside a report and a prune leaves a whole tree" with scenarios {
  with_site(() => {
    _ = back_up_and_correct()
    damage(file_of("Brown"), :removed)
    write_reports("next.csv", ["a2,1,0,6"])
    commands = ["recover site", "submit site next.csv", "prune site --keep 1"]
    _ = simulate(only: [], () => tasks.map_index(3, at => run_command(commands[at])))
    expect published_votes("all") == [30, 51]
  })
}

table Place | id: Str {
  total     | "all"
  adams     | "Adams"
  brown     | "Brown"
  north     | "North"
  south     | "South"
  a1        | "a1"
  a2        | "a2"
  b1        | "b1"
  b2        | "b2"
}

test "whichever files are lost, recover and watch write just those of the current root" (
  history: History,
  losses: List<(Place, Damage)>,
  is_watched: Bool,
) with scenarios {
  with_site(() => {
    play("site", history)
    (status, saved, retained) = (output_of("status site"), ledger_of("site"), roots())
    files = Place.all.map(place => file_of(place.id))
    contents = files.map(file => read_file_bytes(file))
    older = io.list_names("site/public/files")
      .map(name => "site/public/files/{name}")
      .filter(file => not files.has(file))
    lost = Map.of(losses, ((place, how)) => (files[Int(place)], how))
    for file, how in lost { damage(file, how) }
    for file in older { io.remove(system.any_path(file)) }

    printed = if is_watched {
      watcher = start_command("watch site")
      wait(2s)
      watcher.stdout()
    } else {
      output_of("recover site")
    }

    repair = "repaired root {retained.size}: {lost.size} written\n"
    expect printed == if lost.is_empty() { status } else { repair + status }
    power_loss()
    expect files.map(file => read_file_bytes(file)) == contents
    expect ledger_of("site") == saved and roots() == retained
    expect older.all(file => read_file_bytes(file) is none)
  })
}
