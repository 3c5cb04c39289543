# Notes

## Rules that must always hold
Each holds in every contest.

1. From any published root, every area's votes equal the sum of its precincts exactly, and so does
   its number of precincts reporting. Votes in different contests are never added together.
2. A file that a reader can reach from a retained root never changes or disappears.
3. A precinct's count never goes back, whether a report arrives late or another ledger is put in the
   site. A counted report gives way only to a higher revision or to `withdraw`, and a withdrawal
   only to a higher revision. A return that fits isn't lost to a withdrawal: it's counted or listed
   as held, unless it's the withdrawn report again. The limits of this rule are below.
4. No precinct is ever published with more votes than it has registered voters, and every root gives
   it the same voters in all contests.
5. A change of leader is on the editors' list from when its root is published, and not before, until
   one of them acknowledges it, or the ledger that lists it is replaced by a backup.
6. Every root shows all or none of what a command counted or withdrew. A kill or a power cut loses
   no report or withdrawal that was taken, and never shows readers half an update.
7. A report or a withdrawal rewrites only its precinct and the totals above it. It changes no other
   contest's files, apart from the root's own.
8. A contest is never removed.
9. When `recover` succeeds, every file of the current root is there and right.
10. A restore never changes what readers see, and can be run again if it's killed.

Rule 3 has two limits, both for a ledger that's put in from elsewhere. Running `recover` before the
ledger is replaced avoids them.

- **A lost file.** A later ledger can take back a report or a withdrawal whose own file is lost or
  can't be reached, though readers still see it in the totals. With the root's file lost, nothing is
  compared.
- **A lost current.json.** An old backup is still refused, since public/roots has a higher number.
  But a ledger that's no older than the highest root is published even if it doesn't match, and can
  take back what readers have seen. Nothing tells it from the right ledger beside a root that was
  never shown. It would be from another copy of the site, or a backup of a root that was given up.

## Other rules
These are the ones that neither SPEC.md nor README.md gives.

### Input
- A CSV file has to be UTF-8 and end with a line break, since one without may have been cut off.
- Columns go by name, and spaces around a cell are dropped. Names are otherwise compared exactly.
- An unknown precinct or column refuses a file of reports, and an unknown column a list of contests.
  A list of contests may have no rows, and a list of precincts up to 16,384 extra columns.
- Precinct ids are unique across the election, and a contest's name follows the rules for an id. A
  precinct has at most a billion registered voters.
- A candidate can't be named `precinct` or `revision`.
- If `main`'s candidates are named `contest`, `candidate` and `votes`, both kinds of file have the
  same columns. One that reads as reports of `main`, with a column for each candidate, is taken so.

### Reports, voters and withdrawals
- Each held report is kept and listed until its revision or a higher one is counted, and doesn't
  block older ones. If revision 3 is held and a sound 2 then arrives, 2 counts, and 3 stays held.
- If one revision comes twice with different votes, the first sound one stays published, and the
  other is held as a conflict. In one of the watcher's batches, the first is the one whose file's
  name sorts first, and not the one that arrived first. So 10.csv goes before 9.csv.
- An oversized report whose revision is no higher than the counted or withdrawn one is ignored, and
  not held.
- A mistyped revision can't be taken back. Once revision 9999 is counted, a correction needs a
  higher one, even after a withdrawal.
- A withdrawn report is known by its revision and its votes. A lower revision is held even with the
  same votes, and `status` gives the withdrawal as its reason even if the voters are then lowered.
- `withdraw` first finishes an interrupted root, even if it then withdraws nothing or is refused.
- Registered voters can't be set below the votes that are counted in any contest. The refusal has
  `[NAME]` in front if the first such contest is an added one.

### Contests and leaders
- A contest is counted as a site with only its precincts would be. It starts with each precinct's
  current voters, and its files are dated by the root that adds it.
- A contest that's listed again with its candidates in another order has other candidates.
- current.json's `changed_in` is always the number of the root, even if only an added contest has
  changed. That of `main`'s counties and districts says when `main`'s own figures last changed.
- A change of leader is any difference, between one root and the next, in who has the most votes in
  a county, a district or the whole of a contest. The first lead counts, and so does going into or
  out of a tie. A single precinct raises none.
- A change of leader may be acknowledged twice. A number that hasn't been given out is refused,
  unless a restore has jumped over it.

### The watcher, and taking turns
- The watcher leaves alone folders, empty files, names that begin with a dot and files that are open
  for writing. Where Linux won't say if a file is open, it waits for the close or the rename, or for
  5 quiet seconds if it saw no write.
- A file that its sender opened again just as it was taken waits in working/ until it's closed. It
  holds up only a later file of the same name.
- The watcher rejects a link, a pipe, a file that it may not read or one of over 64 MB. It exits if
  the disk fails, and the next one takes up its files. A site has one watcher at a time.
- Every file that the watcher reads is kept. If its name is taken in done/ROOT or rejected/ROOT, it
  goes in ROOT.2, then ROOT.3, and so on.
- A watcher that's started through a link stays with the old site when the link is moved. Files in
  the new site's inbox then wait, with no message, and one in the old inbox can make it exit with 1.
- Commands that are waiting together go in any order. After 10 seconds, a run says once on standard
  error that it's still waiting. One that's suspended as it waits is passed, once the site has stood
  unused for a second.

### Repairing and pruning
- A published file that someone removed or damaged is put back before the next root that needs it.
  Files that only older roots reach aren't repaired. A link in a file's place is replaced, but a
  folder there, or a file that may not be read, stops the command.
- A repair makes no new root. If `recover` or a starting `watch` puts files back, it first prints
  `repaired root 3: N written`, where N includes the root's own file. If it finishes an interrupted
  root, its `published` line counts them instead.
- A root is retained until the operator prunes it. A prune removes nothing if a retained root,
  contest's total or area is damaged.
- A prune knows our files by their names alone. So it removes anyone's file in public/files that's
  named by 32 lowercase hex digits and `.json`, as by its MD5, and leaves files with other names.
- A prune goes by the roots' numbers. A root that was written but never shown, as when a backup is
  restored after a kill, is retained beside the last N that were shown, and not in place of one.
- If the disk is too full to finish a saved root, a prune goes ahead, and then publishes that root.
  So it leaves one more than N.

### Other ledgers
- A ledger that's older than the published root is refused with advice to run
  `recover SITE --from-published`. Given any other ledger, that command acts as plain `recover`.
- A ledger that has the published root's number and another tree is refused, with "doesn't match"
  and nothing changed. So is a later one that:
  - lacks a published contest, has those in another order, or has one with another `covers`, though
    it may have more contests, anywhere in its list;
  - has other candidates, precincts, counties or districts in a contest, or another order of
    candidates, of areas or of an area's precincts;
  - lacks a published report or withdrawal, and has had no higher revision counted there. It may
    have withdrawn that very report, with the same votes, as a kill during `withdraw` leaves it.
- A later ledger's voters aren't compared with the published ones.
- A missing or damaged published file is no mismatch. One that can't be read for another reason,
  such as a failing disk, stops the command.
- Without current.json, a root above the ledger's stops every command even if it was never shown.
  An `init` with no ledger counts as root 1. If no root is above it, `status` takes the ledger's own
  root to be unpublished, and lists the changes of the earlier ones.
- A ledger from an earlier release keeps its layout, which may have no checksum, until it's next
  changed. That release then refuses it as damaged. Until a contest is added or a report is
  withdrawn, a site can go back to that release by restoring a backup from before the upgrade.

### Restores
- A restore drops a report or a withdrawal of the backup's that readers never saw. The next root has
  the number after the published one.
- A restore drops a held report of the backup's if one as new or newer has been counted since. A
  held report that fits the published voters is only counted if it's sent again.
- A tree that lacks or alters one of the backup's contests is refused as another election's, and so
  is one whose contests disagree on a precinct's voters. A refused restore changes nothing.
- The tree only has a withdrawn report's revision. So after a restore from a backup that's older
  than that report, each sound report with that revision is held, even the mistake itself. A backup
  that counts that revision is trusted to have its votes.
- A site with only an older backup, and a lost file too, can't go on in place, since the restore
  refuses and the repair needs the current ledger. The file has to come from a mirror or a cache, or
  else the backup goes in an empty folder.
- A restore's changes of leader get numbers that no other listed change has had, within README.md's
  limits. They jump to nearly the number of areas in all contests times the square of the root's
  number. Restoring a backup of the same root again, with no new root in between, gives an area the
  same number again.
