# totals

Publishes an election's results as thousands of small JSON files whose totals agree. A report
rewrites one precinct, its county, its district and the total. Every other file is reused, and one
link then flips to show readers the whole new tree at once. A site can hold a whole ballot of
contests behind that link. It runs on Linux.

Build it with `stet release -o out/totals`, and put out/ on your PATH.

## Try it

```sh
cat > precincts.csv <<END
precinct,county,district,registered
a1,Adams,North,100
a2,Adams,South,100
b1,Brown,North,100
END

cat > reports.csv <<END
precinct,revision,Ada,Bo
a1,1,40,30
b1,1,90,20
END

totals init site precincts.csv Ada Bo
totals submit site reports.csv  # a1 is published, and b1 is held back
totals status site              # lists b1, and changes of leader 1 to 3
totals ack site 1 2 3
cat site/public/current.json
```

A report gives a precinct's whole count. A correction is a report with a higher revision.

| Command | What it does |
|-|-|
| `init SITE PRECINCTS CANDIDATES...` | Sets up a site, and publishes root 1, with no votes. |
| `contests SITE FILE` | Adds contests in one root, as below. |
| `submit SITE REPORTS...` | Publishes files of reports as one root. A malformed file refuses them all. |
| `watch SITE` | Recovers, and then publishes each `*.csv` that arrives in SITE/inbox. Files end up in SITE/done/ROOT, or in SITE/rejected/ROOT if they're malformed. |
| `status SITE` | Shows each contest's count, the held reports and the unacknowledged changes of leader. A root's changes are listed once it's published. |
| `ack SITE CHANGES...` | Acknowledges changes of leader, by number. |
| `register SITE PRECINCT VOTERS` | Corrects a precinct's registered voters in every contest, and counts in each the newest held report that now fits. |
| `withdraw SITE PRECINCT [--contest NAME]` | Withdraws a precinct's counted report in every contest, or just in that one, as below. |
| `recover SITE` | Finishes an interrupted publication, keeping the files that were finished, or puts back the current root's missing or damaged files. Then it shows the status. |
| `recover SITE --from-published` | Carries the site on from an older backup of its ledger, as below. |
| `prune SITE --keep N` | Retains the newest N roots, and removes what only older ones reach. Keep enough for your slowest reader. |

Commands may run at the same time, and any may be killed. Each one that changes the site first
finishes what an earlier one left. The exit code is 1 for a failure, 2 for a wrong command line,
such as one that has `--contest` or `--keep` twice, and 3 if `submit` held a report back and took
the rest. Every command refuses a ledger that's older than the published root, or that doesn't match
its tree. If current.json is missing, it refuses one that's older than a root in SITE/public/roots,
until the link is put back, as below.

A command that has to wait for the site goes before the watcher's next batch, or the one after it if
the watcher was waiting first. The watcher only waits for the commands that came before it.

## More contests

The contest that `init` made is named `main`. Others can be added at any time, and are never
removed.

```sh
cat > contests.csv <<END
contest,covers,candidate
house,district North,Cy
house,district North,Di
levy,county Adams,Yes
levy,county Adams,No
END

cat > returns.csv <<END
precinct,revision,contest,candidate,votes
a1,1,house,Cy,50
a1,1,house,Di,45
a1,2,main,Ada,41
a1,2,main,Bo,30
END

totals contests site contests.csv
totals submit site returns.csv  # both contests change in one root
```

`covers` is `all`, `county ID` or `district ID`. A contest that's already there, exactly so, is
skipped. A malformed file, an unknown area, the name `main`, or an existing contest with other
candidates or another `covers` refuses the whole file.

`submit` and `watch` take both kinds of report file. In this kind, a file's rows with the same
precinct, revision and contest are one report, which has to give each of that contest's candidates
exactly once. Each contest has its own revisions, held reports and leaders, but a precinct has one
number of voters. A line about an added contest begins with `[NAME] `, and changes of leader share
one numbering.

## Withdrawing a report

```sh
totals withdraw site a1 --contest house  # NAME may also be main
totals withdraw site a1                  # in every contest that counts a report for a1
```

The precinct goes back to not reporting there, and the totals above it lose its votes, all in one
root. Its voters and held reports stay. With no counted report, the command does nothing. An unknown
precinct or contest is refused, and so is a contest that doesn't cover the precinct.

**The real return needs a higher revision than the one that was withdrawn,** so that a late or
repeated file can't bring the mistake back. A report that fits but has no higher revision is held
back, so that someone can ask the county to renumber it. `register` doesn't release it, and `status`
lists it until a higher revision than the withdrawn one is counted. The withdrawn report itself is
ignored if it comes again, or held too if a restore has lost its votes.

## Serving it

Serve SITE/public, with links followed. The rest of SITE is private, and SITE/ledger is the file to
back up.

    current.json -> roots/2-HASH.json    main's total, with links to the counties and districts,
                                         and to the other contests' totals
    files/HASH.json                      such a total, a county or a district with links to its
                                         precincts, or a precinct

A reader fetches current.json once, and follows the `file` of each of its `parts`, which is relative
to SITE/public. Don't cache current.json. Every other file can be cached forever, since its name has
the first half of its SHA-256. Each has `kind`, `id`, `votes`, `leaders`, `registered`, `precincts`,
`reporting`, `parts` and `changed_in`, the number of the root that last changed it. A precinct also
has `county`, `district` and, once it's counted, `revision`. While its report is withdrawn, it has
that number as `withdrawn` instead.

Once there are added contests, current.json also has `contests`, a list of links like those in
`parts`. Each leads to a total that has the contest's name as its `id`, and its `covers`, and on to
just the areas and precincts that it covers. All of those files also have `contest`.

Before each flip, every file of the new tree is written or checked against the disk. On a test
machine with 180,000 precincts, one report took 1.9 s, `status` 0.5 s, and a report for every
precinct about 20 s. With 4,000 precincts and 200 contests, 12 to a precinct, one report took 0.5 s.

## Restoring a backup

1. Stop the watcher.
2. Copy the newest backup to SITE/ledger, and leave SITE/public as it is.
3. Run `totals recover SITE --from-published`. If it's killed, run it again.
4. Start the watcher, and send again any report that was held back or not yet published. Repeat any
   withdrawal that wasn't published.

Each precinct's report or withdrawal, and its voters, are taken from the published tree, so readers
see no change. The backup's held reports and unacknowledged changes stay, and each area whose
leaders differ from the backup's is listed as a change at the published root. Contests that were
added since the backup come from the tree too, and their leaders are listed as changes from no
votes. If the backup is older than the published root, the numbers of changes jump.

**Other changes of leader, acknowledgments and held reports since the backup are lost,** and so is a
root that was saved but not yet published. That root's numbers of changes may be used again, but no
editor has been shown them.

Three kinds of restore can still reuse a number that an editor holds. After one of them, have the
editors run `status` again before they `ack`:

- One from a backup that was made while a root was saved but not published, if an earlier restore
  gave that root up. It brings back that root's changes, under their old numbers.
- One from a backup of the published root, if the site has already been restored at that root from
  an older backup. The numbers go on from the newer backup's, and in time reach that restore's.
- One in an empty folder, as below.

The restore refuses a tree that has a missing or damaged file, or is another election's. If the tree
is gone, put the backup in an empty folder, and `recover` publishes the backup's own root there.
That shows older counts until the later reports and withdrawals are repeated, and reuses numbers of
roots and changes.

### If current.json is missing

`recover` makes the link again, unless SITE/public/roots has a root numbered above the ledger's.
Then every command refuses, and names that root's file. Link to it, and then restore:

```sh
ln -s roots/4-HASH.json site/public/current.json
totals recover site --from-published
```

If a restore has ever given up an unpublished root, the message may name that one's file, or
several. Link to the root that was written last, which `ls -t site/public/roots` lists first.

Without the link, only the roots' numbers are compared. So put it back before you put in a ledger
from another copy of the site, or a backup that was made while a root was saved but not published.

## What's proved

Each rule holds in every contest, and is followed by where its proof stops. These jobs are only
tested, for all of the rules:

- Reading the command line and the CSV files, and handing the ledger just what they say.
- That a command which succeeds has saved its change, and has published it.
- The lines that a command prints, and its exit code.

The rules:

- **Totals agree.** In every tree that's handed over for publishing:
  - A precinct's file gives its counted report, under the right candidates' names, or else no votes
    and any withdrawn revision.
  - A county or a district links to just its precincts' files. Its votes and `reporting` are their
    exact sums.
  - A contest's total links to each of its counties and districts once. Its votes and `reporting`
    are the exact sums of all its precincts' files.
  - The root is `main`'s total, and links to each other contest's, in order.
  - The leaders, the voters and the numbers of precincts are right.

  That the same bytes reach the disk, and that the link leads to that root, is only tested.
- **Contests are added whole, and stay.** A list is added in one root or not at all. The ledger only
  refuses it for the name `main`, an area with no precinct, or two versions of a contest. A new
  contest has just the precincts that it covers, and no reports. No command removes a contest, or
  changes its candidates, its `covers` or its precincts. The wording of `covers` in a file is only
  tested.
- **A precinct has the same voters in every contest.** No command saves a ledger that makes them
  differ. The ledger refuses a correction just if some contest counts more votes there. Otherwise
  the correction reaches all of them in one root.
- **No report goes back.** A counted report only gives way to a higher revision or to `withdraw`. A
  withdrawal only gives way to a higher revision. The exception is a restore, which replaces the
  backup's reports with the published ones. A newer report that fits is always counted. Nothing is
  counted but a report for that precinct, or a held one once the voters are corrected. A saved
  ledger reads back the same if its bytes do. Holding back a report that repeats a counted revision
  with other votes is only tested.
- **No return is lost to a withdrawal.** While a precinct's report is withdrawn, each report in a
  batch that fits is counted or held, unless the ledger knows it to be the withdrawn one, or that
  batch counts one that's as new or newer. That the withdrawn one is ignored is only tested.
- **A withdrawal takes out just the reports that it's asked to,** in one root. Other precincts and
  contests stay as they were, and so do the precinct's voters and held reports. The ledger refuses
  it just for an unknown precinct or contest, or a contest that doesn't cover the precinct. Then, or
  if there's no report, the ledger doesn't change.
- **No precinct counts more votes than it has registered voters.** A precinct that's handed a newer
  report with more holds it back. A held report stays in the ledger until one that's as new or newer
  is counted, and correcting the voters counts the newest that then fits. That each oversized report
  in a batch is handed to its precinct, and so is held and not dropped, is only tested.
- **No ledger takes back a report that readers can see, unless it has withdrawn it,** and none
  undoes a withdrawal. Nothing is published, repaired or pruned, and no change is saved, until the
  ledger has been checked against current.json. It has to give that very root, or else be a later
  ledger that has:
  - each published contest, with the same candidates and `covers`;
  - each published report, counted or withdrawn, or a higher revision in its place;
  - each published withdrawal, or a higher revision in its place.

  If current.json is missing, it's only checked that no root in public/roots has a higher number
  than the ledger's. A precinct whose own file is lost or can't be reached isn't compared, and a
  later ledger's voters never are. Reading the link, the roots' names and the files, telling which
  are lost, comparing the areas and the list of contests, the check before `init` saves a new
  ledger, and accepting every ledger that does match are only tested.
- **`status` never shows an older root than readers see.** It makes that same check, and only calls
  a root published if the link has its name. That it lists just the changes of published roots, even
  across a power cut, is only tested.
- **When `recover` succeeds, each file of the ledger's root has been found right or written.** A
  repair writes no other file, and leaves the link alone.
- **A restore writes only the ledger,** and checks each time that the new ledger gives the published
  root. The command then goes on as plain `recover`, which may publish or repair. A restore keeps
  the backup's contests and unacknowledged changes. It keeps each held report, unless one as new or
  newer has been counted since. It lists just the areas whose leaders differ, under numbers above
  the backup's. That the lost ledger never gave out those numbers is only tested, and so is refusing
  a tree with a lost file.
- **Each change of leader is listed,** in every county, every district and the total, with the right
  root and leaders, and nothing else is. One ledger never gives a number twice. Only an `ack` of
  that number takes a change off its list. That a change is listed just once is only tested.
- **A report or a withdrawal changes only its own part of the tree.** It leaves other precincts as
  they were. A precinct's `changed_in` moves exactly when a report is counted or withdrawn there, or
  its voters change. An unchanged precinct keeps its file's name and bytes, and so does a county or
  a district with no changed precinct. An added contest with no report in the batch keeps all of its
  files. A publication only writes a file that it found missing or different.
- **A prune spares what's retained.** It keeps the current root, the roots with the N - 1 numbers
  before it, and the N highest-numbered roots that it found. Before it removes anything, it reads
  those roots, their contests' totals and their areas. It removes no file that they link to. Old
  roots are removed, and that's synced, before any file is. Parsing the roots' names, the link and
  the files is only tested, and so is leaving other people's files alone.
- **Steps come in a safe order.** A change is saved before it's published, and each of a tree's
  files is found or written before the link flips. A file of reports leaves working/ only after its
  batch's change has succeeded. No command saves the ledger, publishes or prunes by any other route.
  The code that opens the inbox and moves files out of it is only tested. So is what those steps
  leave on the disk after a crash, and that the lock keeps runs apart.

The proofs are about calls that don't panic. They assume that nobody else changes the site, and that
two different files never share the 128 bits of hash in their names. The proof that a file keeps its
bytes also assumes that two maps with the same entries, in the same order, are written alike.

## What's checked as it runs

- A ledger is refused as damaged if its checksum is wrong, it can't be decoded, it counts more votes
  than voters, it has a precinct both counted and withdrawn, or it repeats a contest's name or a
  change's number. One from an earlier release keeps its layout, which may have no checksum, until
  it's next changed. After that those releases can't read it.
- Nothing is published from a ledger that has a precinct's id or a candidate twice in a contest.
  It's proved that the checks in `init` refuse both, and that those in `contests` refuse the second.
- A restore checks that the published contests agree on each precinct's voters.
- A prune checks each root, total and area that it reads against the hash in its name.

## What's only tested

- That a file reachable from a retained root never changes or disappears on the disk itself.
- Salvage, repair and restore. A simulated disk gets kills, power cuts and failures at each file
  operation, and runs several commands at once.
- A whole night on a real disk: test/night.py kills the program again and again while an independent
  reader checks every hash and sum.
- That each contest prints and holds what a site with only its precincts would. test/ballot.py runs
  200 contests on a real disk.
- That ledgers from earlier releases still load, and give the same files.
- The inbox, including uploads that are still under way or whose events were lost, and that every
  file it reads is kept.
- Whose turn it is. test/turns.py withdraws reports beside a watcher that always has a next batch.
- That a prune frees a full disk, and that a site can be rebuilt from its ledger.
