// scenes/watcher.tests has the watcher's other tests. These are for a sender who is another user.
import system { Disks, FakeDisk }
import unix { FakeWatch }

test "if the system won't say who has a file open, its latest event decides" {
  is_quiet = each(false, true)
  expect is_complete(none, :finished, is_quiet)
  expect not is_complete(none, :under_way, is_quiet)
  expect is_complete(none, :unknown, is_quiet) == is_quiet
}

// Does as the watcher does for this long, and returns the first files that it would read.
fn Inbox.watch_for(edit self, time: Duration) -> List<Text> {
  start = Clock.monotonic()
  while Clock.monotonic() - start < time {
    names = @claim_files()
    if not names.is_empty() { return names }
    @wait()
  }

  []
}

test "an upload whose close was among lost events is taken after 5 quiet seconds"
    with Fs, Disk, Disks, FileInfo, FileControl = FakeDisk.new(), Watch = FakeWatch.new() {
  Fs.user = 1000
  io.make_folders("site")
  var arrivals = Inbox.open("site")

  Fs.user = 2000
  upload = io.open_to_write("site/inbox/slow.csv", durable: false)
  Fs.user = 1000
  upload.add("precinct,revision,Ada,Bo\n")
  expect arrivals.watch_for(1m) == []

  // The system drops the events of the last write and the close, and says that it has lost some.
  upload.add("a1,1,1,2\n")
  upload.close()
  dropped = arrivals.watch.next_skipping(is_unwatched) else panic("there are events")
  expect dropped.any(change => change.kind is :closed_after_write)
  Watch.emit(-1, :events_lost, false, 0, [])

  expect arrivals.watch_for(5s) == []
  expect arrivals.watch_for(1s) == ["slow.csv"]
}
