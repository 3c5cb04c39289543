# Notes

## Open questions
SPEC.md is silent on these, so each has a working answer.

1. **What makes a report newer?** The sender's revision number for that precinct, and never the time
   of arrival. A report gives the precinct's whole count, and not a difference.
2. **Does a held report block older ones?** No. If revision 3 is held back and a sound revision 2
   then arrives, 2 replaces the published 1, and 3 stays held. So the published count doesn't depend
   on the order of arrival, and one wild report can't freeze a precinct.
3. **What if one revision comes twice, with different votes?** The first sound one stays published.
   The other is held back as a conflict until a higher revision settles it.
4. **What is a change of leader?** Any difference, between one root and the next, in who has the
   most votes in a county, a district or the whole election. The first lead counts, and so does
   going into or out of a tie. A single precinct raises none.
5. **How long is a root retained?** Until the operator prunes it. Nothing is removed otherwise.
6. **How many contests?** One to a site. Counties and districts both divide its precincts.
7. **How should a site go on from an older backup?** It's refused while a later root is published,
   and no command overrides that. Restoring it to an empty folder works, but publishes its older
   counts until the later reports are sent again, and reuses the numbers of roots and changes. The
   alternative is a command that rebuilds the counts from the published tree.
8. **Should `recover` check a tree that's already published?** It doesn't. It compares only the
   root's number, so a file that someone removed stays missing until the next root, and another
   ledger with the same number isn't noticed. Checking would read every file at each start.
9. **Can a mistyped revision be withdrawn?** No. Once revision 9999 is counted, a correction needs a
   higher one, and if it's held, it stays listed. Withdrawing one would be an exception to rule 3.

## Rules that must always hold
1. From any published root, every area's votes equal the sum of its precincts exactly.
2. A file that I can reach from a retained root never changes or disappears.
3. An older report that arrives late never replaces a newer correction.
4. No precinct is ever published with more votes than it has registered voters.
5. A change of leader stays on the editors' list until one of them acknowledges it.
6. A kill or a power cut loses no report that was taken, and never shows readers half an update.
7. A report rewrites only its precinct and the totals above it.
8. Whatever ledger is put in a site, no new root takes back a report that readers can see.
9. When `recover` succeeds, every file of the current root is there and right.

## Other rules
- A CSV file has to be UTF-8 and end with a line break, since one without may have been cut off.
- Columns go by name, and spaces around a cell are dropped. Names are otherwise compared exactly.
- A report with an unknown precinct or column refuses its whole file. A list of precincts may have
  up to 16,384 extra columns.
- Precinct ids are unique across the election. A precinct has at most a billion registered voters.
- A candidate can't be named `precinct` or `revision`.
- Each report that's held back is kept and listed, until its revision or a higher one is counted.
- An oversized report whose revision is no higher than the counted one is ignored, and not held.
- Registered voters can't be set below the votes that are counted.
- A change of leader may be acknowledged twice. A number that hasn't been given out is refused.
- The watcher leaves alone folders, empty files, names that begin with a dot and files that are open
  for writing. Where Linux won't say if a file is open, it waits for the close or the rename, or for
  5 quiet seconds if it saw no write. Uploading under a dot name and renaming is always safe.
- A file that its sender opened again just as it was taken waits in working/ until it's closed. It
  holds up only a later file of the same name.
- The watcher rejects a link, a pipe, a file that it may not read or one of over 64 MB, which
  `submit` still takes. It exits if the disk fails, and the next one takes up its files. A site has
  one watcher at a time.
- Every file that the watcher reads is kept. If its name is taken in done/ROOT or rejected/ROOT, it
  goes in ROOT.2, then ROOT.3, and so on.
- A published file that someone removed or damaged is put back before the next root that needs it.
- `recover`, and `watch` as it starts, put back each missing or damaged file of the current root, and
  make no new root. If there were any, they first print `repaired root 3: N written`, where N includes
  the root's own file. If they finish an interrupted root, its `published` line counts them instead.
- Files that only older roots reach aren't repaired. A link in a file's place is replaced, but a
  folder there, or a file that may not be read, stops the command.
- A prune removes nothing if a retained root or area is damaged, and never a file of someone else's.
- A prune goes by the roots' numbers. A root that was written but never shown, as when a backup is
  restored after a kill, is retained beside the last N that were shown, and not in place of one.
- If the disk is too full to finish a saved root, a prune goes ahead, and then publishes that root.
  So it leaves one more than N.
- A ledger that's older than the published root, as from a backup, is refused.
- Every command refuses, with "doesn't match" and nothing changed, a ledger that has the published
  root's number and another tree. So it does a later one that has other candidates, precincts,
  counties or districts, or a published report that it neither counts nor has replaced with a higher
  revision. Another order of candidates, of areas or of an area's precincts is a mismatch too.
- A missing or damaged published file is no mismatch. One that can't be read for another reason, such
  as a failing disk, stops the command.
