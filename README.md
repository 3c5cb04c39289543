# totals

Publishes an election's results as thousands of small JSON files whose totals agree. A report
rewrites one precinct, its county, its district and the total. Every other file is reused, and one
link then flips to show readers the whole new tree at once. It runs on Linux.

Build it with `stet release -o out/totals`, and put out/ on your PATH.

## Try it

```sh
cat > precincts.csv <<END
precinct,county,district,registered
a1,Adams,North,100
a2,Adams,South,100
b1,Brown,North,100
END

cat > reports.csv <<END
precinct,revision,Ada,Bo
a1,1,40,30
b1,1,90,20
END

totals init site precincts.csv Ada Bo
totals submit site reports.csv  # a1 is published, and b1 is held back
totals status site              # lists b1, and changes of leader 1 to 3
totals ack site 1 2 3
cat site/public/current.json
```

A report gives a precinct's whole count. A correction is a report with a higher revision.

| Command | What it does |
|-|-|
| `init SITE PRECINCTS CANDIDATES...` | Sets up a site, and publishes root 1, with no votes. |
| `submit SITE REPORTS...` | Publishes files of reports as one root. A malformed file refuses them all. |
| `watch SITE` | Recovers, and then publishes each `*.csv` that arrives in SITE/inbox. Files end up in SITE/done/ROOT, or in SITE/rejected/ROOT if they're malformed. |
| `status SITE` | Shows the count, the held reports and the unacknowledged changes of leader. |
| `ack SITE CHANGES...` | Acknowledges changes of leader, by number. |
| `register SITE PRECINCT VOTERS` | Corrects a precinct's registered voters, and releases its held report if that now fits. |
| `recover SITE` | Finishes an interrupted publication, keeping the files that were finished, and shows the status. |
| `prune SITE --keep N` | Retains the newest N roots, and removes what only older ones reach. Keep enough for your slowest reader. |

Commands may run at the same time, and any may be killed. Each one that changes the site first
finishes what an earlier one left. The exit code is 1 for a failure, 2 for a wrong command line, and
3 if `submit` held a report back and took the rest.

## Serving it

Serve SITE/public, with links followed. The rest of SITE is private, and SITE/ledger is the file to
back up.

    current.json -> roots/2-HASH.json    the total, with links to the counties and districts
    files/HASH.json                      a county or a district, with links to its precincts,
                                         or a precinct

A reader fetches current.json once, and follows the `file` of each of its `parts`, which is relative
to SITE/public. Don't cache current.json. Every other file can be cached forever, since its name has
the first half of its SHA-256. Each has `kind`, `id`, `votes`, `leaders`, `registered`, `precincts`,
`reporting`, `parts` and `changed_in`, the number of the root that last changed it. A precinct also
has `county`, `district` and, once it's counted, `revision`.

Before each flip, every file of the new tree is written or checked against the disk. On a test
machine, one report took 0.07 s among 10,000 precincts and 1.8 s among 180,000. A report for every
precinct took 0.5 s and 18 s.

## What's proved

- The votes worked out for a county, a district or the total are exactly the sum of its precincts'
  counted reports. The counties add up to the total, and so do the districts. Copying those numbers
  into the linked files is only tested.
- A counted report is only ever replaced by one with a higher revision, and a newer report that
  fits is always counted. Reading reports from CSV, and keeping the ledger between runs, are only
  tested.
- No precinct counts more votes than it has registered voters.
- An area's leaders are the candidates with the most votes, and nothing but acknowledging its number
  takes a change of leader off the ledger's list. Putting it on the list is only tested.
- Steps come in a safe order: a change is saved before it's published, the step that writes a root's
  files succeeds before the link flips, and a prune removes old roots before their files. What those
  steps do to the disk is only tested.

## What's only tested

- That a file reachable from a retained root never changes or disappears, and that only the affected
  files are rewritten.
- Salvage and recovery. A simulated disk gets kills, power cuts and failures at each file operation,
  and runs several commands at once.
- A whole night on a real disk: test/night.py kills the program again and again while an independent
  reader checks every hash and sum.
- The inbox, including uploads that are still under way.
