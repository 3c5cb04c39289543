# totals

`totals` publishes an election's results on the night, as small JSON files for a news site's maps
and charts. It's for a graphics desk. Counties send it their precincts' reports, an operator keeps
it running, and editors use it to see where the lead has changed and which reports look wrong.

Each precinct is in one county and one district. Readers always get totals that agree with the
precincts below them, even while reports are arriving or if the program is killed.

It runs on Linux. Build it with `stet release -o out/totals`, and put out/ on your PATH.

## Running a night

First set up a *site*, which is a folder for one election, from a list of precincts and the
candidates' names. Run these examples in order, in an empty folder.

```sh
cat > precincts.csv <<END
precinct,county,district,registered
a1,Adams,North,100
a2,Adams,South,100
b1,Brown,North,100
END

totals init site precincts.csv Ada Bo
```
```text
published root 1: 7 written, 0 salvaged, 0 reused
```

The site keeps all that it knows in a private file, its *ledger*. Each version of the results that
it publishes is a tree of files with a numbered *root*, and site/public/current.json is a link to
the latest. A new root reuses the files that haven't changed, and salvages any that an interrupted
run had finished.

Then submit reports as they come. A report gives a precinct's whole count. A correction is a report
with a higher revision, and the highest counts, whichever arrives first.

```sh
cat > reports.csv <<END
precinct,revision,Ada,Bo
a1,1,40,30
b1,1,90,20
END

totals submit site reports.csv
```
```text
a1 revision 1: counted
b1 revision 1: held back, with more votes than registered voters
change 1: total, root 2: no votes -> Ada
change 2: county Adams, root 2: no votes -> Ada
change 3: district North, root 2: no votes -> Ada
published root 2: 3 written, 0 salvaged, 4 reused
```

Readers now see a1's votes. The report for b1 has 110 votes from 100 voters, so it's held back until
the county corrects it or `register` corrects the voters. Each change of leader stays on the
editors' list until one of them acknowledges it.

```sh
totals ack site 1 2
totals status site
```
```text
root 2 is published
1 of 3 precincts: Ada 40, Bo 30
held: b1 revision 1 has Ada 90, Bo 20, but only 100 are registered
change 3: district North, root 2: no votes -> Ada
```

On a real night, leave `totals watch site` running, and have the counties put their files in
site/inbox. It publishes them as `submit` does, and prints the same lines. Uploading under a name
that begins with a dot, and then renaming the file, is always safe. If the watcher is killed, start
it again, and it finishes what it had begun.

## Commands

| Command | What it does |
|-|-|
| `init SITE PRECINCTS CANDIDATES...` | Sets up a site, and publishes root 1, with no votes. |
| `contests SITE FILE` | Adds contests in one root, as below. |
| `submit SITE REPORTS...` | Publishes files of reports as one root. A malformed file refuses them all. |
| `watch SITE` | Recovers, and then publishes each `*.csv` that arrives in SITE/inbox. Files end up in SITE/done/ROOT, or in SITE/rejected/ROOT if they're malformed. |
| `status SITE` | Shows each contest's count, the held reports and the unacknowledged changes of leader. A root's changes are listed once it's published. |
| `ack SITE CHANGES...` | Acknowledges changes of leader, by number. |
| `register SITE PRECINCT VOTERS` | Corrects a precinct's registered voters in every contest, and counts in each the newest held report that now fits. |
| `withdraw SITE PRECINCT [--contest NAME]` | Withdraws a precinct's counted report in every contest, or just in that one, as below. |
| `recover SITE` | Finishes an interrupted publication, keeping the files that were finished, or puts back the current root's missing or damaged files. Then it shows the status. |
| `recover SITE --from-published` | Carries the site on from an older backup of its ledger, as below. |
| `prune SITE --keep N` | Retains the newest N roots, and removes what only older ones reach. Keep enough for your slowest reader. |

Commands may run at the same time, and any may be killed. Each one that changes the site first
finishes what an earlier one left. The exit code is 1 for a failure, 2 for a wrong command line,
such as one that has `--contest` or `--keep` twice, and 3 if `submit` held a report back and took
the rest. Every command refuses a ledger that's older than the published root, or that doesn't match
its tree. If current.json is missing, it refuses one that's older than a root in SITE/public/roots,
until the link is put back, as below.

A command that has to wait for the site goes before the watcher's next batch, or the one after it if
the watcher was waiting first. The watcher only waits for the commands that came before it.

## More contests

The contest that `init` made is named `main`. Others can be added at any time, and are never
removed.

```sh
cat > contests.csv <<END
contest,covers,candidate
house,district North,Cy
house,district North,Di
levy,county Adams,Yes
levy,county Adams,No
END

cat > returns.csv <<END
precinct,revision,contest,candidate,votes
a1,1,house,Cy,50
a1,1,house,Di,45
a1,2,main,Ada,41
a1,2,main,Bo,30
END

totals contests site contests.csv
totals submit site returns.csv  # both contests change in one root
```

`covers` is `all`, `county ID` or `district ID`. A contest that's already there, exactly so, is
skipped. A malformed file, an unknown area, the name `main`, or an existing contest with other
candidates or another `covers` refuses the whole file.

`submit` and `watch` take both kinds of report file. In this kind, a file's rows with the same
precinct, revision and contest are one report, which has to give each of that contest's candidates
exactly once. Each contest has its own revisions, held reports and leaders, but a precinct has one
number of voters. A line about an added contest begins with `[NAME] `, and changes of leader share
one numbering.

## Withdrawing a report

```sh
totals withdraw site a1 --contest house  # NAME may also be main
totals withdraw site a1                  # in every contest that counts a report for a1
```

The precinct goes back to not reporting there, and the totals above it lose its votes, all in one
root. Its voters and held reports stay. With no counted report, the command does nothing. An unknown
precinct or contest is refused, and so is a contest that doesn't cover the precinct.

**The real return needs a higher revision than the one that was withdrawn,** so that a late or
repeated file can't bring the mistake back. A report that fits but has no higher revision is held
back, so that someone can ask the county to renumber it. `register` doesn't release it, and `status`
lists it until a higher revision than the withdrawn one is counted. The withdrawn report itself is
ignored if it comes again, or held too if a restore has lost its votes.

Two things need care:

- **A repeated `withdraw` takes out a real return that came in between.** The command withdraws
  whichever report is counted, and the county then has to send that one with a higher revision.
- **`register` can publish a held report after a withdrawal,** if it's newer than the withdrawn one
  and now fits. That includes test figures, and no command discards a held report, so look at
  `status` first.

## Serving it

Serve SITE/public, with links followed. The rest of SITE is private, and SITE/ledger is the file to
back up. A copy of a site has to keep current.json as a link, as `cp -a` does, since the commands
fail on a plain file in its place.

    current.json -> roots/2-HASH.json    main's total, with links to the counties and districts,
                                         and to the other contests' totals
    files/HASH.json                      such a total, a county or a district with links to its
                                         precincts, or a precinct

A reader fetches current.json once, and follows the `file` of each of its `parts`, which is relative
to SITE/public. Don't cache current.json. Every other file can be cached forever, since its name has
the first half of its SHA-256. Each has `kind`, `id`, `votes`, `leaders`, `registered`, `precincts`,
`reporting`, `parts` and `changed_in`, the number of the root that last changed it. A precinct also
has `county`, `district` and, once it's counted, `revision`. While its report is withdrawn, it has
that number as `withdrawn` instead.

Once there are added contests, current.json also has `contests`, a list of links like those in
`parts`. Each leads to a total that has the contest's name as its `id`, and its `covers`, and on to
just the areas and precincts that it covers. All of those files also have `contest`.

Before each flip, every file of the new tree is written or checked against the disk. On a test
machine with 180,000 precincts, one report took 1.9 s, `status` 0.5 s, and a report for every
precinct about 20 s. With 4,000 precincts and 200 contests, 12 to a precinct, one report took 0.5 s.

## Restoring a backup

1. Stop the watcher.
2. Copy the newest backup to SITE/ledger, and leave SITE/public as it is.
3. Run `totals recover SITE --from-published`. If it's killed, run it again.
4. Start the watcher, and send again any report that was held back or not yet published. Repeat any
   withdrawal that wasn't published, unless the real return has been counted since.

Each precinct's report or withdrawal, and its voters, are taken from the published tree, so readers
see no change. The backup's held reports and unacknowledged changes stay, and each area whose
leaders differ from the backup's is listed as a change at the published root. Contests that were
added since the backup come from the tree too, and their leaders are listed as changes from no
votes. If the backup is older than the published root, the numbers of changes jump.

**Other changes of leader, acknowledgments and held reports since the backup are lost,** and so is a
root that was saved but not yet published. That root's numbers of changes may be used again, but no
editor has been shown them.

Three kinds of restore can still reuse a number that an editor holds. After one of them, have the
editors run `status` again before they `ack`:

- One from a backup that was made while a root was saved but not published, if an earlier restore
  gave that root up. It brings back that root's changes, under their old numbers.
- One from a backup of the published root, if the site has already been restored at that root from
  an older backup. The numbers go on from the newer backup's, and in time reach that restore's.
- One in an empty folder, as below.

The restore refuses a tree that has a missing or damaged file, or is another election's. If the tree
is gone, put the backup in an empty folder, and `recover` publishes the backup's own root there.
That shows older counts until the later reports and withdrawals are repeated, and reuses numbers of
roots and changes.

### If current.json is missing

`recover` makes the link again, unless SITE/public/roots has a root numbered above the ledger's.
Then every command refuses, and names that root's file. Link to it, and then restore:

```sh
ln -s roots/4-HASH.json site/public/current.json
totals recover site --from-published
```

If a restore has ever given up an unpublished root, the message may name that one's file, or
several. Link to the root that was written last, which `ls -t site/public/roots` lists first.

Without the link, only the roots' numbers are compared. So put it back before you put in a ledger
from another copy of the site, or a backup that was made while a root was saved but not published.

## What's proved

These are proved for every contest. They're about the ledger, the tree that's made from it and the
order of a command's steps. What the disk then holds is only tested.

- **Totals agree.** In each tree that's handed over for publishing, a precinct's file gives its
  counted report. Each county, district and total gives the exact sums of its precincts, and the
  right leaders.
- **No precinct counts more votes than it has voters,** and no command makes its voters differ
  between contests.
- **No report goes back.** A counted report only gives way to a higher revision or to `withdraw`,
  and a withdrawal only to a higher revision. The exception is a restore, which replaces the
  backup's reports with the published ones.
- **A newer report that fits is counted.** While a precinct's report is withdrawn, any other that
  fits is counted or held, unless its batch counts one that's as new or newer. A held report stays
  held until such a one is counted.
- **A report or a withdrawal changes only the precinct and contests that it's for.** An unchanged
  precinct keeps its file, and so does a county or a district with no changed precinct.
- **Contests are added all together or not at all,** and are never removed or redefined.
- **Each change of leader is listed,** and nothing else is. One ledger never gives a number twice,
  and only `ack` takes a change off its list.
- **The ledger is checked against what readers see** before a change is saved, or a root is
  published, repaired, pruned or shown by `status`. It has to give the published root, or be a later
  ledger that has each published contest, and in which no published report or withdrawal goes back.
  Lost files and a later ledger's voters aren't compared. Without current.json, only the roots'
  numbers are.
- **Steps come in a safe order.** A change is saved before it's published. Each of a tree's files is
  found or written before the link flips, or `recover` succeeds.
- **A restore writes only the ledger,** and keeps the backup's contests and unacknowledged changes.
- **A prune spares the current root and the newest N,** and every file that it finds below them.

The proofs are about calls that don't panic. They assume that nobody else changes the site, that two
different files never share the 128 bits of hash in their names, and that equal maps in the same
order are written alike.

## What's only tested

These are tested, and not proved:

- Reading the command line and the CSV files, the lines that a command prints, and its exit code.
- That a command which succeeds has saved and published its change, that the right bytes and link
  reach the disk, and that a file below a retained root never changes or disappears there.
- Kills, power cuts, full or failing disks, and commands that run at once or wait for a turn. A
  simulated disk fails at each file operation, and test/night.py kills the real program while an
  independent reader checks every hash and sum.
- That each oversized or conflicting report in a batch is held and not dropped, and that the
  withdrawn one is ignored.
- Reading back the link, the roots' names and the files, to check a ledger, restore or prune.
- That a ledger with other areas or another order of contests is refused, that every ledger which
  does match is accepted, and the check that `init` makes.
- That a change of leader is listed just once, and only when its root is published, and that a
  restore doesn't reuse a lost ledger's numbers.
- The inbox, including uploads that are still under way.
- That each contest goes as a site with only its precincts would, and that ledgers from earlier
  releases still load and give the same files.

A few things are checked on every run instead. A ledger is refused as damaged if its checksum is
wrong or it breaks its own rules, as by counting more votes than voters. Nothing is published from
one that has a precinct or a candidate twice in a contest. A restore checks that its new ledger
gives the published root, and a prune checks each file that it reads against the hash in its name.

The tests that run whole commands are in src/scenes, by subject, and the scripts in test/ try the
built program on a real disk. Run `stet prove --thorough` and `stet test --thorough --scripts` to
check it all.
