// These tests run the real main on a simulated machine.
import server/scenarios { run_command }
import ./scenes/helpers { snapshot, with_mistake }

test "an option that's given twice is a wrong command line, and changes nothing" with scenarios {
  with_mistake(() => {
    (command, option) = each(
      ("withdraw site a1 --contest house --contest levy", "--contest"),
      ("withdraw site a1 --contest house --contest main", "--contest"),
      ("withdraw --contest=levy site a1 --contest levy", "--contest"),
      ("prune site --keep 3 --keep 1", "--keep"),
    )

    before = snapshot("site")
    ended = run_command(command)
    expect (ended.exit_code, ended.stdout) == (2, "")
    expect ended.stderr.contains("{option} was given twice") and snapshot("site") == before
  })
}
