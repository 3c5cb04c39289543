// A site whose current.json is missing.
import file_details
import io
import sim
import server/scenarios { write_file }
import ./helpers {
  expect_refusal, ledger_of, output_of, restore_command, short_commands, submit_rows, with_site,
  write_reports,
}
import ./histories { History, play }
import ./mishaps { abandon_root, link_path }
import ./reader { published_votes, read_page, roots }

test "without current.json, a backup isn't published until the link is back" with scenarios {
  with_site(() => {
    _ = submit_rows(["a1,1,40,30", "b1,1,5,5"])
    backup = ledger_of("site")
    _ = submit_rows(["a1,2,10,30"])
    _ = output_of("withdraw site b1")
    root = roots()[3]
    io.remove(link_path)
    write_file("site/ledger", backup)

    write_reports("next.csv", ["a2,1,5,6"])
    for command in [restore_command] + short_commands {
      expect_refusal(
        command,
        "{link_path} is missing, and the ledger is older than site/public/{root}.",
      )
    }

    expect_refusal("watch site", link_path)
    file_details.make_symlink_below(io.Folder.open_to_edit("site/public"), "current.json", root)
    expect output_of(restore_command).starts_with("root 4 is published\n")
    expect published_votes("all") == [10, 30]
  })
}

test "without current.json, the refusal names each root that has the highest number"
    with scenarios {
  with_site(() => {
    backup = ledger_of("site")
    abandon_root("a1,1,5,6")
    _ = submit_rows(["a1,2,7,8"])
    io.remove(link_path)
    write_file("site/ledger", backup)
    expect_refusal("recover site", "than site/public/{roots()[1]} and site/public/{roots()[2]}.")
  })
}

test "status isn't refused for roots that are published beside it, after the link was lost"
    with scenarios {
  with_site(() => {
    io.remove(link_path)
    write_reports("next.csv", ["a1,1,5,6"])
    _ = sim.pause_at_file_operation(
      each(1..=20),
      1m,
      () => output_of("status site"),
      _ => output_of("submit site next.csv"),
    )
  })
}

test "with or without current.json, a backup leads to just what readers saw, or is refused" (
  earlier: History,
  later: History,
  is_pruned: Bool,
  has_link: Bool,
) with scenarios {
  with_site(() => {
    play("site", earlier)
    (backup, backup_root) = (ledger_of("site"), read_page("current.json").changed_in)
    play("site", later)
    if is_pruned { _ = output_of("prune site --keep 1") }
    seen = read_page("current.json")
    if not has_link { io.remove(link_path) }
    write_file("site/ledger", backup)

    write_reports("next.csv", ["b1,1,1,1"])
    if backup_root < seen.changed_in {
      for command in short_commands { expect_refusal(command, "the ledger is older than") }
      if not has_link { return expect_refusal(restore_command, link_path) }
    }

    _ = output_of(restore_command)
    expect read_page("current.json") == seen
  })
}
