# Notes

## Open questions
There's one, with a working answer.

1. **Without current.json, should a ledger be refused if it isn't older than the highest root, but
   doesn't match it?** That takes a ledger from another copy of the site, or a backup of a root that
   was saved and then given up in a restore. It's published, as the ticket says, though it can take
   back what readers have seen (rule 13). Nothing tells it from the right ledger beside a root that
   was never shown.

## Rules that must always hold
Each holds in every contest.

1. From any published root, every area's votes equal the sum of its precincts exactly, and so does
   its number of precincts reporting.
2. A file that I can reach from a retained root never changes or disappears.
3. An older report that arrives late never replaces a newer correction. Once a report is withdrawn,
   only a higher revision is counted there, even after a restore. So the withdrawn report never
   counts again, nor does an older one, and a real return with no higher revision has to be
   renumbered by its county.
4. No precinct is ever published with more votes than it has registered voters.
5. A change of leader is on the editors' list from when its root is published, and not before, until
   one of them acknowledges it, or the ledger that lists it is replaced by a backup.
6. A kill or a power cut loses no report or withdrawal that was taken, and never shows readers half
   an update.
7. A report or a withdrawal rewrites only its precinct and the totals above it. It changes no other
   contest's files, apart from the root's own.
8. Whatever ledger is put in a site, no new root takes back a report that readers can see, except by
   a `withdraw` of it or of a higher revision, and none undoes a withdrawal that they can see. So a
   ledger may have withdrawn that very report, with the same votes, as a kill during `withdraw`
   leaves it. The limit is a lost file: a later ledger can take back a report or a withdrawal whose
   own file is lost or can't be reached, though readers still see it in the totals. With the root's
   file lost, nothing is compared. Running `recover` before a ledger is replaced closes the gap.
9. When `recover` succeeds, every file of the current root is there and right.
10. A restore that's killed can be run again, and never changes what readers see.
11. Every root shows all or none of what a command counted or withdrew, and the same voters for a
    precinct in every contest.
12. Votes in different contests are never added together, and a contest is never removed.
13. With or without current.json, an old backup that's put in a site never takes back what readers
    have seen. Without it, a backup is known to be old by a higher number in public/roots.
14. A return that fits, for a precinct whose report is withdrawn, is counted or listed as held,
    unless it's the withdrawn report again.

## Other rules
- A report is newer if the sender's revision number for that precinct and contest is higher,
  whenever it arrives. It gives the precinct's whole count in that contest, and not a difference.
- A held report doesn't block older ones. If revision 3 is held back and a sound revision 2 then
  arrives, 2 replaces the published 1, and 3 stays held.
- If one revision comes twice with different votes, the first sound one stays published. The other
  is held back as a conflict until a higher revision settles it.
- A mistyped revision can't be taken back. Once revision 9999 is counted, a correction needs a
  higher one, even after a withdrawal. If it's held, it stays listed.
- A withdrawal doesn't bring back the report before it, or release a held one.
- A withdrawn report is known by its revision and its votes. A lower revision is held even with the
  same votes, and `status` gives the withdrawal as its reason even if the voters are then lowered.
- `withdraw` first finishes an interrupted root, even if it then withdraws nothing or is refused.
- current.json's `changed_in` is always the number of the root, even if only an added contest has
  changed. That of `main`'s counties and districts says when `main`'s own figures last changed.
- An upgrade keeps the files in SITE/public byte for byte. The private ledger may get a new layout
  when it's next changed, and earlier releases then refuse it as damaged. Until a contest is added
  or a report is withdrawn, a site can go back to one by restoring a backup from before the upgrade.
- A change of leader is any difference, between one root and the next, in who has the most votes in
  a county, a district or the whole of a contest. The first lead counts, and so does going into or
  out of a tie. A single precinct raises none.
- A root is retained until the operator prunes it. Nothing is removed otherwise.
- Counties and districts both divide a site's precincts. A contest covers all of them, one county or
  one district, and is counted as a site with only those precincts would be.
- A contest's name follows the rules for a precinct's id. A contest that's listed again with its
  candidates in another order has other candidates. A list of contests may have no rows, but an
  unknown column refuses it.
- A new contest starts with each precinct's current voters, and its files are dated by its root.
- A CSV file has to be UTF-8 and end with a line break, since one without may have been cut off.
- Columns go by name, and spaces around a cell are dropped. Names are otherwise compared exactly.
- A report with an unknown precinct or column refuses its whole file. A list of precincts may have
  up to 16,384 extra columns.
- If `main`'s candidates are named `contest`, `candidate` and `votes`, both kinds of file have the
  same columns. One that reads as reports of `main`, with a column for each candidate, is taken so.
- Precinct ids are unique across the election. A precinct has at most a billion registered voters.
- A candidate can't be named `precinct` or `revision`.
- Each report that's held back is kept and listed, until its revision or a higher one is counted.
- An oversized report whose revision is no higher than the counted or withdrawn one is ignored, and
  not held.
- Registered voters can't be set below the votes that are counted in any contest. The refusal has
  `[NAME]` in front if the first such contest is an added one.
- A change of leader may be acknowledged twice. A number that hasn't been given out is refused,
  unless a restore has jumped over it.
- The watcher leaves alone folders, empty files, names that begin with a dot and files that are open
  for writing. Where Linux won't say if a file is open, it waits for the close or the rename, or for
  5 quiet seconds if it saw no write. Uploading under a dot name and renaming is always safe.
- A file that its sender opened again just as it was taken waits in working/ until it's closed. It
  holds up only a later file of the same name.
- The watcher rejects a link, a pipe, a file that it may not read or one of over 64 MB, which
  `submit` still takes. It exits if the disk fails, and the next one takes up its files. A site has
  one watcher at a time.
- Commands that are waiting together go in any order. After 10 seconds, a run says once on standard
  error that it's still waiting. One that's suspended as it waits is passed, once the site has stood
  unused for a second.
- Every file that the watcher reads is kept. If its name is taken in done/ROOT or rejected/ROOT, it
  goes in ROOT.2, then ROOT.3, and so on.
- A published file that someone removed or damaged is put back before the next root that needs it.
- `recover`, and `watch` as it starts, put back each missing or damaged file of the current root,
  and make no new root. If there were any, they first print `repaired root 3: N written`, where N
  includes the root's own file. If they finish an interrupted root, its `published` line counts them
  instead.
- Files that only older roots reach aren't repaired. A link in a file's place is replaced, but a
  folder there, or a file that may not be read, stops the command.
- A prune removes nothing if a retained root, contest's total or area is damaged, and never a file
  of someone else's.
- A prune goes by the roots' numbers. A root that was written but never shown, as when a backup is
  restored after a kill, is retained beside the last N that were shown, and not in place of one.
- If the disk is too full to finish a saved root, a prune goes ahead, and then publishes that root.
  So it leaves one more than N.
- A ledger that's older than the published root, as from a backup, is refused, and the refusal names
  `recover SITE --from-published`. Given any other ledger, that acts as plain `recover`.
- Without current.json, a root above the ledger's stops every command even if it was never shown.
  An `init` with no ledger counts as root 1. If no root is above it, `status` takes the ledger's own
  root to be unpublished, and lists the changes of the earlier ones.
- A restore takes each precinct's report or withdrawal and its voters from the published tree,
  even where the backup has one that readers never saw. No public file changes, and the next root
  has the next number. It refuses, with nothing changed, if the tree has a missing or damaged file
  or is another election's, as it is if it lacks or alters one of the backup's contests.
- The tree only has a withdrawn report's revision. So after a restore from a backup that's older
  than that report, each sound report with that revision is held, even the mistake itself. A backup
  that counts that revision is trusted to have its votes.
- A restore takes the contests that were added since the backup from the published tree, and lists
  their leaders as changes from no votes.
- A site with only an older backup, and a lost file too, can't go on in place, since the restore
  refuses and the repair needs the current ledger. The file has to come from a mirror or a cache, or
  else the backup goes in an empty folder, which shows its older counts.
- It keeps the backup's unacknowledged changes, and its held reports unless one as new or newer has
  been counted since. A held report that fits the published voters is counted if it's sent again.
- It lists each area whose leaders differ between the backup and the published root as a change at
  that root, under a number that no other listed change has had, within README.md's limits. Numbers
  jump, to nearly the number of areas in all contests times the square of the root's. Restoring a
  backup of the same root again, with no new root in between, gives an area the same number again.
- Every command refuses, with "doesn't match" and nothing changed, a ledger that has the published
  root's number and another tree. So it does a later one that has other candidates, precincts,
  counties or districts, or a published report that it doesn't count and hasn't withdrawn, or lacks
  a published withdrawal, unless it has had a higher revision counted there. Another order of
  candidates, of areas or of an area's precincts is a mismatch too.
- A later ledger may have more contests than the published root, anywhere in its list. It doesn't
  match if it lacks a published contest, has them in another order, or has one with another `covers`
  or any of the differences above.
- A missing or damaged published file is no mismatch, even if it keeps a later ledger from being
  checked. One that can't be read for another reason, such as a failing disk, stops the command.
