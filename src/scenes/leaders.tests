// The editors' list of changes of leader. restores.tests has what a restore does to its numbers.
import io
import server/scenarios {
  check_all_or_nothing, check_concurrent, power_loss, run_command, write_file,
}
import ./helpers {
  failure, ledger_of, listed_changes, output_of, submit_rows, with_site, write_reports,
}
import ./mishaps { carried_on_elsewhere, link_path }
import ./reader { published_votes }

test "a change of leader is listed until it's acknowledged" with scenarios {
  with_site(() => {
    _ = submit_rows(["a1,1,10,5"])
    _ = submit_rows(["a2,1,0,5"])
    expect output_of("ack site 2 3") == ""
    expect output_of("ack site 2") == ""
    expect run_command("ack site 1 7") == failure("there's no change 7")
    expect listed_changes(each("status site", "recover site")) == [
      "change 1: total, root 2: no votes -> Ada",
      "change 4: total, root 3: Ada -> tie (Ada, Bo)",
      "change 5: county Adams, root 3: Ada -> tie (Ada, Bo)",
      "change 6: district South, root 3: no votes -> Bo",
    ]
  })
}

test "an acknowledgment happens completely or not at all" with scenarios {
  with_site(() => {
    _ = submit_rows(["a1,1,10,5"])
    check_all_or_nothing("ack site 1 3", reads: ["status site"])
  })
}

test "an acknowledgment and a report at once act as if one came first" with scenarios {
  with_site(() => {
    _ = submit_rows(["a1,1,10,5"])
    write_reports("next.csv", ["a2,1,0,6"])
    commands = ["ack site 1", "submit site next.csv"]
    first = each(0..2)
    check_concurrent(commands[first], commands[1 - first], reads: ["status site"])
  })
}

test "whatever fails, the changes of leader are listed exactly if readers see them" with scenarios {
  with_site(() => {
    _ = submit_rows(["a1,1,10,5"])
    _ = output_of("ack site 1 2")
    write_reports("next.csv", ["a2,1,0,6"])
    _ = simulate(() => run_command("submit site next.csv"))

    listed = listed_changes("recover site")
    var expected: List<Text> = ["change 3: district North, root 2: no votes -> Ada"]
    if published_votes("all") == [10, 11] {
      expected.append([
        "change 4: total, root 3: Ada -> Bo",
        "change 5: county Adams, root 3: Ada -> Bo",
        "change 6: district South, root 3: no votes -> Bo",
      ])
    }

    expect listed == expected
  })
}

test "whatever fails, status lists just the changes that readers see, and will after a power cut"
    with scenarios {
  with_site(() => {
    _ = submit_rows(["a1,1,40,30"])
    write_reports("next.csv", ["a1,2,10,30"])
    _ = simulate(() => run_command("submit site next.csv"))
    listed = listed_changes("status site")
    power_loss()
    expect listed.size == if published_votes("all") == [10, 30] { 6 } else { 3 }
  })
}

test "a later ledger's changes are listed once readers see them, and earlier ones all along"
    with scenarios {
  with_site(() => {
    _ = submit_rows(["a1,1,40,30"])
    listed = listed_changes("status site")
    has_link = each(true, false)
    rows: List<Text> = if has_link { ["a1,2,1,2", "a1,3,2,1"] } else { ["a1,2,1,2"] }
    write_file("site/ledger", carried_on_elsewhere(ledger_of("site"), rows))
    if not has_link { io.remove(link_path) }
    expect listed_changes("status site") == listed
    expect listed_changes("recover site") == listed_changes("status elsewhere")
  })
}
