// Removing old roots, and the files that only they reach.
import file_details
import io
import tasks
import server/scenarios { main_host, power_loss, read_file_bytes, run_command, write_file }
import ./helpers {
  expect_refusal, failure, output_of, submit_rows, with_ballot, with_site, write_reports,
}
import ./mishaps { abandon_root, damage }
import ./reader { ballot_below, published_votes, read_page, roots, votes_below }

// Publishes roots 2, 3 and 4.
fn publish_three_roots() {
  for row in ["a1,1,1,0", "b2,1,0,2", "a1,2,3,0"] { expect submit_rows([row]).exit_code == 0 }
}

test "prune removes just what no retained root reaches" with scenarios {
  with_site(() => {
    publish_three_roots()
    write_file("site/public/files/index.html", "not ours")
    expect output_of("prune site --keep 9") == "removed 0 roots and 0 files\n"
    expect output_of("prune site --keep 2") == "removed 2 roots and 6 files\n"
    expect roots().map(root => votes_below(root)["all"]) == [[1, 2], [3, 2]]
    expect io.list_names("site/public/files").size == 8 + 3 + 1
    expect run_command("prune site --keep 0").exit_code == 2
  })
}

test "prune spares every contest of a retained root, and removes their older files" with scenarios {
  with_ballot(() => {
    for voters in [101, 102] { _ = output_of("register site a1 {voters}") }
    expect output_of("prune site --keep 2") == "removed 2 roots and 11 files\n"
    for root in roots() { expect ballot_below(root).size == 5 + 3 + 3 }
  })
}

test "prune leaves someone else's file, even if its name is nearly like ours" with scenarios {
  with_site(() => {
    publish_three_roots()
    hash = "0123456789abcdef0123456789abcdef"
    name = each(
      "files/{hash.upper_ascii()}.json",
      "files/{hash}00.json",
      "files/{hash}.json.gz",
      "roots/1-{hash.upper_ascii()}.json",
      "roots/01-{hash}.json",
      "roots/1-final.json",
    )

    write_file("site/public/{name}", "not ours")
    expect output_of("prune site --keep 2") == "removed 2 roots and 6 files\n"
    expect read_file_bytes("site/public/{name}") is not none
  })
}

test "prune takes root 10 to be newer than root 9" with scenarios {
  with_site(() => {
    for revision in 2..=11 { _ = submit_rows(["a1,{revision},{revision},0"]) }
    _ = output_of("prune site --keep 3")
    expect roots().map(root => votes_below(root)["all"][0]).sorted() == [9, 10, 11]
  })
}

test "prune retains the current root, even if a newer one was written and never shown"
    with scenarios {
  with_site(() => {
    _ = submit_rows(["a1,1,1,2"])
    abandon_root("a1,2,5,6")
    expect output_of("prune site --keep 1") == "removed 1 root and 3 files\n"
    expect published_votes("all") == [1, 2]
    expect roots().map(root => votes_below(root)["all"]) == [[1, 2], [5, 6]]
  })
}

test "a root that was never shown doesn't push out one that readers may be on" with scenarios {
  with_site(() => {
    _ = submit_rows(["a1,1,1,2"])
    abandon_root("a1,2,5,6")
    _ = submit_rows(["a1,3,7,8"])
    _ = output_of("prune site --keep 2")
    expect roots().map(root => votes_below(root)["all"]).sorted() == [[1, 2], [5, 6], [7, 8]]
  })
}

test "prune removes nothing if it can't tell which root is current" with scenarios {
  with_site(() => {
    publish_three_roots()
    io.remove("site/public/current.json")
    file_details.make_symlink_below(io.Folder.open_to_edit("site/public"), "current.json", "roots")
    expect run_command("prune site --keep 1")
      == failure("site/public/current.json doesn't lead to a root")
    expect roots().size == 4 and io.list_names("site/public/files").size == 8 + 9
  })
}

test "prune removes nothing if it can't tell what a retained root reaches" with scenarios {
  with_site(() => {
    publish_three_roots()
    county = "site/public/{read_page("current.json").parts[0].file}"
    write_file(county, "\{\}")
    expect run_command("prune site --keep 1") == failure("{county} has been changed")
    expect roots().size == 4 and io.list_names("site/public/files").size == 8 + 9
  })
}

test "prune removes nothing if a retained contest's total or area is damaged" with scenarios {
  with_ballot(() => {
    total = read_page("current.json").contests[1].file
    file = "site/public/{if each(false, true) { read_page(total).parts[0].file } else { total }}"
    damage(file, :overwritten)
    expect_refusal("prune site --keep 1", "{file} has been changed")
  })
}

test "prune makes room for a root that a full disk kept from being published" with scenarios {
  with_site(() => {
    publish_three_roots()
    main_host().edit_disk(disk => { disk.free_bytes = 600 })
    expect submit_rows(["b1,1,10,20"]).stderr.contains("root 5 is saved")
    expect run_command("recover site").exit_code == 1
    expect run_command("prune site --keep 1").stderr == ""
    expect published_votes("all") == [13, 22]
  })
}

test "wherever a report fills the disk, a prune gets the site going again" with scenarios {
  with_site(() => {
    publish_three_roots()
    room = each(0..=12) * 200
    main_host().edit_disk(disk => { disk.free_bytes = room })
    _ = submit_rows(["b1,1,10,20"])
    _ = output_of("prune site --keep 1")
    _ = output_of("submit site reports.csv")
    for root in roots() { _ = votes_below(root) }
    expect published_votes("all") == [13, 22]
  })
}

test "whatever fails during a prune, each root that's left is whole" with scenarios {
  with_site(() => {
    publish_three_roots()
    _ = simulate(() => run_command("prune site --keep 2"))
    for root in roots() { _ = votes_below(root) }

    _ = output_of("prune site --keep 2")
    power_loss()
    expect roots().map(root => votes_below(root)["all"]) == [[1, 2], [3, 2]]
  })
}

test "a prune beside a report never takes the new root's files" with scenarios {
  with_site(() => {
    publish_three_roots()
    write_reports("next.csv", ["b1,1,10,20"])
    commands = ["prune site --keep 1", "submit site next.csv"]
    _ = simulate(only: [], () => tasks.map_index(2, at => output_of(commands[at])))
    for root in roots() { _ = votes_below(root) }
    expect published_votes("all") == [13, 22]
  })
}
