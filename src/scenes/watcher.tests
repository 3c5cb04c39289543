// Publishing what arrives in the inbox.
import file_details
import io
import sim
import server/scenarios {
  kill, main_host, move_clock, power_loss, read_file, start_command, wait, write_file,
}
import ./helpers {
  files_in, house_rows, long_rows, put_on_ballot, set_up_site, with_no_site, with_site, write_long,
  write_reports,
}
import ./histories { Few }
import ./reader { published_totals, published_votes }

test "watch publishes what's waiting and what arrives, and sets a bad file aside" with scenarios {
  with_site(() => {
    write_reports("site/inbox/first.csv", ["a1,1,1,2"])
    write_reports("site/inbox/bad.csv", ["b1,1,9,9", "z9,1,1,2"])
    watcher = start_command("watch site")
    wait(2s)
    expect published_votes("all") == [1, 2]
    expect watcher.stderr() == "totals: rejected bad.csv: line 3: there's no precinct z9\n"

    for name in ["first.csv", ".hidden.csv", "next.csv.part"] {
      write_reports("site/inbox/{name}", ["a1,2,{name.size},0"])
    }

    wait(2s)
    expect published_votes("all") == [9, 0]
    expect files_in("done") == ["2/first.csv", "3/first.csv"]
    expect files_in("rejected") == ["2/bad.csv"]
    expect files_in("inbox") == [".hidden.csv", "next.csv.part"]
  })
}

test "a watcher that's already running takes reports for a new contest" with scenarios {
  with_site(() => {
    watcher = start_command("watch site")
    write_long("site/inbox/early.csv", long_rows("a1,1,house", 5, 6))
    wait(2s)
    expect watcher.stderr() == "totals: rejected early.csv: line 2: there's no contest house\n"

    _ = put_on_ballot("site", house_rows)
    write_long("site/inbox/next.csv", long_rows("a1,1,house", 5, 6) + long_rows("a1,1,main", 1, 2))
    wait(2s)
    expect published_totals() == ["main [1, 2]", "house [5, 6]"]
    expect files_in("done") == ["3/next.csv"]
  })
}

test "watch leaves an empty file and a folder alone, and takes a name in capitals" with scenarios {
  with_site(() => {
    write_file("site/inbox/empty.csv", "")
    write_reports("site/inbox/folder.csv/a.csv", ["a1,1,1,2"])
    write_reports("site/inbox/B.CSV", ["b1,1,10,20"])
    _ = start_command("watch site")
    wait(1m)
    expect published_votes("all") == [10, 20]
    expect files_in("inbox") == ["empty.csv", "folder.csv/a.csv"] and files_in("rejected") == []
  })
}

test "watch rejects a file that it may not read, and takes the others" with scenarios {
  with_site(() => {
    write_reports("site/inbox/a.csv", ["a1,1,1,2"])
    write_reports("site/inbox/b.csv", ["b1,1,10,20"])
    file_details.chmod("site/inbox/a.csv", 0o200)
    _ = start_command("watch site")
    wait(10s)
    expect published_votes("all") == [10, 20] and files_in("rejected") == ["2/a.csv"]
  })
}

test "watch stops if its inbox is removed" with scenarios {
  with_site(() => {
    watcher = start_command("watch site")
    wait(2s)
    io.remove("site/inbox")
    wait(2s)
    expect watcher.stderr() == "totals: site/inbox: no such file or folder\n"
  })
}

test "whatever fails, no file in the inbox is lost" with scenarios {
  with_site(() => {
    write_reports("site/inbox/a.csv", ["a1,1,1,2"])
    write_reports("site/inbox/b.csv", ["b1,1,10,20"])
    simulate(() => {
      _ = start_command("watch site")
      wait(2s)
    })

    kill()
    expect [[0, 0], [11, 22]].any(votes => votes == published_votes("all"))
    _ = start_command("watch site")
    wait(3s)
    power_loss()
    expect published_votes("all") == [11, 22]

    // A kill between the two files' moves puts them in different roots.
    expect files_in("done").map(path => path.cut('/').1 else "").sorted() == ["a.csv", "b.csv"]
    expect files_in("inbox") == [] and files_in("working") == []
  })
}

test "a second file of the same name doesn't replace the first in done/" with scenarios {
  with_site(() => {
    _ = start_command("watch site")
    for row in ["a1,1,1,2", "b1,1,500,0"] {
      write_reports("site/inbox/report.csv", [row])
      wait(2s)
    }

    expect files_in("done").sorted() == ["2.2/report.csv", "2/report.csv"]
  })
}

test "every file that was sent is kept once, whatever its name and its fate" (
  uploads: List<(Bool, Few, Few)>,
) with scenarios {
  with_site(() => {
    _ = start_command("watch site")
    wait(2s)
    var sent = List<Text>()
    for (is_first_sender, revision, fate) in uploads {
      votes = ["1", "2", "500", "many"][fate]
      contents = "precinct,revision,Ada,Bo\na1,{revision},{votes},0\n"
      write_file("site/inbox/{if is_first_sender { "a" } else { "b" }}.csv", contents)
      sent.push(contents)
      wait(1s)
    }

    kept = ["done", "rejected"].flat_map(shelf => {
      files_in(shelf).filter_map(path => read_file("site/{shelf}/{path}"))
    })

    expect kept.sorted() == sent.sorted()
  })
}

// Uploads that are still under way.

test "watch leaves a file alone until its sender has closed it" with scenarios {
  with_site(() => {
    _ = start_command("watch site")
    wait(2s)
    upload = io.open_to_write("site/inbox/slow.csv")
    upload.add("precinct,revision,Ada,Bo\na1,1,1,2\n")
    wait(1m)
    expect published_votes("all") == [0, 0]

    upload.add("b1,1,10,20\n")
    upload.close()
    wait(2s)
    expect published_votes("all") == [11, 22]
  })
}

test "watch waits for a file that its sender opened again just as it left the inbox"
    with scenarios {
  with_site(() => {
    io.make_folders("site/working")
    upload = io.open_to_write("site/working/slow.csv")
    upload.add("precinct,revision,Ada,Bo\na1,1,1,2\n")
    write_reports("site/inbox/other.csv", ["a2,1,30,0"])
    write_reports("site/inbox/slow.csv", ["b2,1,0,40"])
    _ = start_command("watch site")
    wait(1m)
    expect published_votes("all") == [30, 0]

    upload.add("b1,1,10,20\n")
    upload.close()
    wait(3s)
    expect published_votes("all") == [41, 62]
  })
}

// Uploads by another user.

const owner = 1000
const stranger = 2000

fn switch_user(user: Int) {
  main_host().edit_disk(disk => { disk.user = user })
}

// The site and its commands belong to `owner`, who can't ask Linux who has a stranger's file open.
fn with_owned_site(scene: fn()) {
  with_no_site(() => {
    switch_user(owner)
    set_up_site()
    scene()
  })
}

// Opens the file to write. It belongs to `sender` if it's new.
fn open_as(sender: Int, path: Path) -> io.File {
  switch_user(sender)
  upload = io.open_to_write(path, durable: false)
  switch_user(owner)
  upload
}

// Starts to replace the file, which belongs to `sender` if it's new.
fn start_upload(path: Path, sender: Int, row: Str) -> io.File {
  upload = open_as(sender, path)
  upload.resize(0)
  upload.add("precinct,revision,Ada,Bo\n{row}\n")
  upload
}

// Runs the scene as the site's owner, with a file in the inbox that another user has just written.
fn with_foreign_file(scene: fn()) {
  with_owned_site(() => {
    io.make_folders("site/inbox")
    upload = open_as(stranger, "site/inbox/early.csv")
    upload.add("precinct,revision,Ada,Bo\na1,1,1,2\n")
    upload.close()
    scene()
  })
}

test "watch waits for another user's upload, though it can't see who has it open" with scenarios {
  with_owned_site(() => {
    _ = start_command("watch site")
    wait(2s)

    upload = open_as(stranger, "site/inbox/slow.csv")
    upload.add("precinct,revision,Ada,Bo\na1,1,1,2\n")
    expect io.is_open_for_writing("site/inbox/slow.csv") is none
    wait(1m)
    expect published_votes("all") == [0, 0]

    upload.add("b1,1,10,20\n")
    upload.close()
    wait(2s)
    expect published_votes("all") == [11, 22]
  })
}

test "another user's file that was there before the watcher needs 5 quiet seconds" with scenarios {
  with_foreign_file(() => {
    _ = start_command("watch site")
    wait(4s)
    expect published_votes("all") == [0, 0]
    wait(3s)
    expect published_votes("all") == [1, 2]
  })
}

test "another user's file isn't kept waiting for being dated in the future" with scenarios {
  with_foreign_file(() => {
    move_clock(-1h)
    _ = start_command("watch site")
    wait(4s)
    expect published_votes("all") == [0, 0]
    wait(3s)
    expect published_votes("all") == [1, 2]
  })
}

test "an upload that the watcher can't see into isn't taken at once for having a wrong date"
    with scenarios {
  with_foreign_file(() => {
    upload = start_upload("site/inbox/early.csv", stranger, "a1,1,1,2")
    move_clock(each(-1h, -6s, 6s, 1h))
    _ = start_command("watch site")
    wait(3s)
    upload.add("b1,1,10,20\n")
    upload.close()
    wait(2s)
    expect published_votes("all") == [11, 22]
  })
}

test "whenever a sender starts its next upload under the same name, all of it is counted"
    with scenarios {
  with_owned_site(() => {
    _ = start_command("watch site")
    wait(2500ms)

    sender = each(owner, stranger)
    operation = each(1..=30)
    start_upload("site/inbox/next.csv", sender, "a1,1,1,2").close()
    (_, started) = sim.pause_at_file_operation(
      operation,
      1m,
      () => wait(20s),
      _ => {
        if operation == 30 { expect files_in("inbox") == [] }  // So no moment was left out.
        start_upload("site/inbox/next.csv", sender, "a1,2,3,4")
      },
    )

    upload = take started else panic("the watcher was paused")
    upload.add("b1,1,10,20\n")
    upload.close()
    wait(3s)
    expect published_votes("all") == [13, 24]
  })
}
