// Editors' commands beside a watcher.
import io
import server/scenarios { run_command, start_command, wait }
import ./helpers { files_in, output_of, precinct_ids, submit_rows, with_site, write_reports }
import ./reader { published_votes }

test "editors can work beside a watcher, but a second watcher is refused" with scenarios {
  with_site(() => {
    _ = submit_rows(["a1,1,1,2"])
    watcher = start_command("watch site")
    wait(2s)
    expect watcher.stdout() == output_of("status site")
    _ = output_of("ack site 1")
    expect run_command("watch site").stderr == "totals: another run is watching site\n"
  })
}

test "withdrawals that are waiting go before the watcher's next batch, with no advice to end a run"
    with scenarios {
  with_site(() => {
    _ = submit_rows(precinct_ids.map(id => "{id},1,9,8"))
    _ = start_command("watch site")
    wait(2s)

    long_run = io.lock("site/")
    editors = precinct_ids.map(id => start_command("withdraw site {id}"))
    wait(12s)
    write_reports("site/inbox/next.csv", ["a1,2,40,30"])
    wait(100ms)
    _ = take long_run
    wait(2s)

    for editor in editors {
      expect editor.exit_code() == 0
      expect editor.stderr() == "totals: still waiting for a turn at site\n"
    }

    expect files_in("done") == ["7/next.csv"] and published_votes("all") == [40, 30]
  })
}

test "an editor's command that's killed or suspended as it waits doesn't stop the inbox"
    with scenarios {
  with_site(() => {
    _ = submit_rows(["a1,1,9,8"])
    _ = start_command("watch site")
    wait(2s)

    long_run = io.lock("site/")
    editor = start_command("withdraw site a1")
    wait(100ms)
    editor.signal(each(:kill, :stop))
    write_reports("site/inbox/next.csv", ["b1,1,40,30"])
    wait(100ms)
    _ = take long_run
    wait(3s)
    expect published_votes("all") == [49, 38]
  })
}

test "a watcher that's killed or suspended as it waits doesn't keep editors out" with scenarios {
  with_site(() => {
    _ = submit_rows(["a1,1,9,8"])
    watcher = start_command("watch site")
    wait(2s)

    long_run = io.lock("site/")
    write_reports("site/inbox/next.csv", ["b1,1,40,30"])
    wait(100ms)
    watcher.signal(each(:kill, :stop))
    _ = take long_run
    _ = output_of("withdraw site a1")
    expect published_votes("all") == [0, 0]
  })
}
