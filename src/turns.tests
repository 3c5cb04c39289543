// The order of turns, for any timing. scenes/taking_turns.tests runs the real commands.
import system { Disks, FakeDisk }
import tasks
import ./samples { small_ledger }
import ./site { Site }

with Fs, Disk, Disks, FileInfo, FileControl = FakeDisk.new()

// When a run asked for the site, and when it got it.
data Turn { asked: MonotonicTime, began: MonotonicTime }

fn take_turn(target: Site, length: Duration) -> Turn {
  asked = Clock.monotonic()
  var began = asked
  _ = target.change(_ => {
    began = Clock.monotonic()
    _ = tasks.sleep(length)
  })

  Turn { asked, began }
}

// Takes one turn straight after another, as a busy watcher or a script does.
fn take_turns(target: Site, count: Size, length: Duration) -> List<Turn> {
  var turns = List<Turn>()
  for _ in 0..count { turns.push(take_turn(target, length)) }
  turns
}

// Returns how many of the others began while this one was waiting.
fn Turn.passed_by(self, others: [Turn]) -> Size {
  others.count(other => @asked < other.began < @began)
}

type Few = Int where 1 <= it <= 4
data Editor { start: Few, commands: Few, length: Few }
type Editors = List<Editor> where it.size <= 4

test "however runs arrive, a command waits for one new batch at most, and a batch for who's there" (
  editors: Editors,
  batch_length: Few,
) {
  _ = site.create("site", small_ledger())
  (batches, by_editor) = tasks.all(
    () => take_turns(Site.open_to_watch("site"), 6, 10ms * batch_length),
    () => tasks.map(editors, editor => {
      _ = tasks.sleep(7ms * editor.start)
      take_turns(Site.open_to_edit("site"), editor.commands, 10ms * editor.length)
    }),
  )

  for commands in by_editor {
    for command in commands { expect command.passed_by(batches) <= 1 }
    for batch in batches { expect batch.passed_by(commands) <= 1 }
  }
}
