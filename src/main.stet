// totals COMMAND SITE …
//
// Publishes an election's results as a tree of small files whose totals agree.
import cli
import io
import system
import ./inbox { Inbox }
import ./input { Invalid }
import ./intake
import ./ledger { ContestRevision, Ledger }
import ./messages
import ./precincts { Voters }
import ./problem { Problem }
import ./public { Public }
import ./site { Site }

// A new command can't go round the functions that have the claims.
claim never uses files except [
  files.read,
  io.Folder.open_to_edit,
  io.Folder.open_or_create,
  io.Folder.subfolder,
  io.Folder.lock,
  io.Folder.sync,
  Site.save,
  Public.create,
  Public.publish,
  Public.repair,
  Public.prune,
  Inbox.open,
  Inbox.claim_files,
  Inbox.put_away,
  Inbox.wait,
]

claim never uses Site.save except [Site.change, Site.start_ledger, Site.restore]
claim never uses Public.publish except [Site.publish]
claim never uses Site.publish except [Site.change, Site.recover, Site.prune]
claim never uses Public.repair except [Site.recover]
claim never uses Public.prune except [Site.prune]
claim never uses Ledger.acknowledge except [acknowledge]
claim never uses Ledger.withdraw except [withdraw]

// No report's fate depends on this machine's clock agreeing with a sender's or a disk's.
claim never uses Clock.now

// Publishes an election's results as a tree of small files whose totals agree.
type Command =
  | init(site: cli.File, precincts: cli.File, candidates: Names)  // set up a site
  | contests(site: cli.File, file: cli.File)  // add contests to the ballot
  | submit(site: cli.File, reports: Files)  // publish files of reports
  | watch(site: cli.File)  // recover, then publish what arrives in SITE/inbox
  | status(site: cli.File)  // show the count, and what needs attention
  | ack(site: cli.File, changes: Numbers)  // acknowledge changes of leader
  | register(site: cli.File, precinct: Text, voters: Voters)  // correct the registered voters
  | withdraw(site: cli.File, precinct: Text, Scope)  // withdraw a report that was sent by mistake
  | recover(site: cli.File, Source)  // finish or repair the current root, then show the status
  | prune(site: cli.File, Retention)  // remove old roots and their files

data Scope {
  contest: Text?,  // withdraw it in this contest only
}

data Source {
  from_published: Bool,  // bring a ledger from an older backup up to the published root
}

data Retention {
  keep: RootCount,  // how many of the newest roots to retain
}

Command is cli.Cli
Scope is cli.Cli { contest as "--contest NAME" }
Source is cli.Cli
Retention is cli.Cli

type RootCount = Size where it >= 1
type Names = List<Text> where it.size > 0
type Numbers = List<Int> where it.size > 0
type Files = List<cli.File> where it.size > 0

table Ending | exit_code: u8 {
  done       | 0
  failed     | 1
  held_back  | 3  // 2 is for a wrong command line.
}

fn init(path: Path, list: cli.File, candidates: [Text]) -> Ending {
  if input.candidates_problem(candidates) is some(message) { fail Problem { message } }
  precincts = input.parse_precincts(io.read(list.path())) catch Invalid(e) {
    fail e.in_file(list.text())
  }

  messages.print_roots(site.create(path, Ledger.new(copy candidates, precincts)))
  :done
}

fn add_contests(target: Site, list: cli.File) -> Ending {
  listings = input.parse_contests(io.read(list.path())) catch Invalid(e) {
    fail e.in_file(list.text())
  }

  update = target.change((edit election) => {
    election.add_contests(listings) catch e {
      fail Invalid { message: messages.not_added(e) }.in_file(list.text())
    }
  })

  messages.print_roots(update)
  :done
}

fn status(target: Site) -> Ending {
  messages.print_status(target.status())
  :done
}

fn acknowledge(target: Site, numbers: [Int]) -> Ending {
  update = target.change((edit election) => {
    election.acknowledge(numbers) catch e { fail Problem { message: messages.not_acknowledged(e) } }
  })

  messages.print_roots(update)
  :done
}

fn register(target: Site, id: Str, voters: Voters) -> Ending {
  update = target.change((edit election) => {
    election.set_registered(id, voters) catch e {
      fail Problem { message: messages.not_corrected(id, voters, e) }
    }
  })

  messages.print_roots(update)
  :done
}

fn withdraw(target: Site, id: Str, only: Str?) -> Ending {
  var reports = List<ContestRevision>()
  update = target.change((edit election) => {
    reports = election.withdraw(id, only) catch e {
      fail Problem { message: messages.not_withdrawn(id, e) }
    }
  })

  messages.print_withdrawal(id, reports, update)
  :done
}

fn recover(target: Site) -> Ending {
  messages.print_recovery(target.recover())
  status(target)
}

fn watch(path: Path) -> Ending {
  target = Site.open_to_watch(path)
  _ = recover(target)
  var arrivals = Inbox.open(path)
  intake.watch(target, edit arrivals)
  :done
}

fn prune(target: Site, keep: RootCount) -> Ending {
  (finished, removed) = target.prune(keep)
  messages.print_prune(finished, removed)
  :done
}

fn run(command: Command) -> Ending {
  match command {
    :init(folder, list, candidates) => init(folder.path(), list, candidates)
    :contests(folder, list) => add_contests(Site.open_to_edit(folder.path()), list)
    :submit(folder, files) => {
      if intake.submit(Site.open_to_edit(folder.path()), files) { :held_back } else { :done }
    }
    :watch(folder) => watch(folder.path())
    :status(folder) => status(Site.open_to_read(folder.path()))
    :ack(folder, numbers) => acknowledge(Site.open_to_edit(folder.path()), numbers)
    :register(folder, id, voters) => register(Site.open_to_edit(folder.path()), id, voters)
    :withdraw(folder, id, scope) => withdraw(Site.open_to_edit(folder.path()), id, scope.contest)
    :recover(folder, source) => {
      target = Site.open_to_edit(folder.path())
      if source.from_published { target.restore() }
      recover(target)
    }
    :prune(folder, retention) => prune(Site.open_to_edit(folder.path()), retention.keep)
  }
}

fn main() -> u8 {
  command = cli.read<Command>("totals", reject_repeats: true) catch e { return cli.report(e) }
  ending = run(command) catch e {
    message = match e {
      Problem(problem) => problem.message
      io.Error(cause) => cause.unquoted()
    }

    return io.report(Ending.failed.exit_code, "totals: {system.unquoted_line(message)}")
  }

  ending.exit_code
}
