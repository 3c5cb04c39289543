// Brings files of reports into a site, from the command line or from its inbox.
import cli
import io
import tasks
import ./inbox { Inbox }
import ./input { Invalid, ReportParser }
import ./ledger { Delivery }
import ./messages
import ./precincts { Outcome, RootNumber }
import ./problem { Problem }
import ./site { Site }

// `root` is the one that was current once the batch had been taken.
data Receipt { has_held: Bool, root: RootNumber }

// Publishes the reports that `gather` returns as one root, and prints what became of them.
fn publish<E>(target: Site, gather: fn(ReportParser) -> List<Delivery> fails E) -> Receipt {
  var batch = List<Delivery>(), outcomes = List<Outcome>()
  update = target.change((edit election) => {
    batch = gather(ReportParser.new(election))
    outcomes = election.receive(batch)
  })

  // Printing may block, so it waits until the site is unlocked.
  messages.print_batch(batch, outcomes, update)
  Receipt { has_held: outcomes.any(outcome => outcome.is_held), root: update.election.root }
}

// Takes all of the files or none. Returns whether a report was held back.
pub fn submit(target: Site, files: [cli.File]) -> Bool {
  // A file may be a slow pipe, so they're all read before the site is locked.
  contents = files.map(file => io.read(file.path()))
  receipt = publish(target, parser => {
    var batch = List<Delivery>()
    for at, file in files {
      batch.append(parser.parse(contents[at]) catch e { fail e.in_file(file.text()) })
    }

    batch
  })

  receipt.has_held
}

// Publishes what arrives in the inbox. All that came during one publication goes into the next.
pub fn watch(target: Site, edit arrivals: Inbox) {
  while not tasks.is_canceled() {
    names = arrivals.claim_files()
    if not names.is_empty() { take_files(target, arrivals, names) }
    arrivals.wait()
  }
}

fn take_files(target: Site, arrivals: Inbox, names: [Text]) {
  // A file stays in working/ until its batch has been saved and published.
  claim before Inbox.put_away(_, _, _, _) { Site.change returned _ }

  var taken = List<Text>(), rejected = Map<Text, Problem>()
  receipt = publish(target, parser => names.flat_map(name => {
    batch = parser.parse(read_arrival(arrivals, name)) catch Invalid(e) {
      rejected[name] = e.in_file(name)
      return []
    }

    taken.push(name)
    batch
  }))

  for _, reason in rejected { messages.print_rejection(reason) }
  arrivals.put_away(taken, :done, receipt.root)
  arrivals.put_away(rejected.keys(), :rejected, receipt.root)
}

// A failing disk is no fault of the file's, so it stops the run and the file is tried again.
fn read_arrival(arrivals: Inbox, name: Str) -> List<u8> {
  arrivals.read(name) catch e {
    if e.reason is :denied | :link | :not_file | :is_folder | :too_large {
      fail Invalid { message: "{e.reason}" }
    }

    fail e
  }
}
