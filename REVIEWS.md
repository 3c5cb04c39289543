# Reviews

## 2027-01-09, at f16ef4b

The examples use README.md's three precincts, with candidates Ada and Bo. `a1,2,10,30` is a row of
`precinct,revision,Ada,Bo`.

### Bug

**1. If current.json is missing, a restore publishes the backup's old counts, with no warning.**
A copy of the site that skips links lacks just that file.

1. `init`, and submit `a1,1,40,30` and `b1,1,5,5` (root 2). Back up the ledger.
2. Submit the correction `a1,2,10,30` (root 3), and `withdraw site b1` (root 4). The total is now
   Ada 10, Bo 30, with 1 precinct reporting.
3. Remove site/public/current.json, copy the backup to site/ledger, and run
   `totals recover site --from-published`.

*The right answer* is a refusal with nothing changed, or else root 4, which is whole in
public/roots. README.md says that the restore "refuses a tree that has a missing or damaged file",
and it does if root 4's own file is removed instead. SPEC.md says that an older report never
replaces a newer correction, and NOTES.md's rule 3 that a withdrawal holds "even after a restore".

*The program* printed `published root 2` and exited 0. Readers get Ada 45, Bo 35: the correction is
undone, the withdrawn report counts again, and the leader is wrong. The next report makes a second
root 3. `prune --keep 1` in place of the restore also publishes root 2, and then removes root 3.

### For the owner to decide

Each of these was seen. The first four are, or follow from, rules in NOTES.md.

1. **A real return can be dropped after a withdrawal.** Submit `a1,3,9,9`, withdraw it, and submit
   `a1,1,40,30`. That's ignored with exit 0, and `status` doesn't list it. With revision 3 it's
   held, and only a higher revision gets it counted. This is open question 1.
2. **A repeated `withdraw` takes out the real return.** Withdraw a1's revision 1, submit
   `a1,2,40,30`, and withdraw again, as a second editor might, or someone on step 4 of "Restoring a
   backup". Revision 2 goes, and sending it again is ignored with exit 0. The command can't name the
   revision that it means, and can't be undone without a higher revision.
3. **Held test figures outlive a withdrawal.** Submit `a1,1,9,9` and `a1,2,99,9`, which is held.
   Withdraw a1, and run `register site a1 110`. Ada 99, Bo 9 is published, and `register` prints
   only its `published` line. No command discards a held report.
4. **A later ledger from another copy of the site can take back what readers see.** With a1's own
   file lost, `recover` took its revision 2 out of the totals, with exit 0 (rule 8's limit). With no
   file lost, it undid a published `register site a1 50`, since voters aren't compared.
5. **`withdraw site a1 --contest house --contest levy` withdraws only in `levy`,** with exit 0. The
   mistake stays published in `house`. Should that be refused, or do both?
6. **A watcher that's started through a link stays with the old site** when the link is pointed at
   another. Files in the link's inbox then wait, and nothing is printed. If the site's folder itself
   is moved, the watcher exits 1.
7. **A prune removes someone else's file in public/files if its name is 32 hex digits and `.json`,**
   as one named by its MD5 would be. NOTES.md says "never a file of someone else's".

### Tried, with nothing else found

- 300 random nights of 70 commands against a separate model: reports, withdrawals, corrections of
  voters, new contests, prunes and restores. It checked the hashes of every retained root, and the
  current sums, exit codes, numbers of held reports, changes of leader and their numbers.
- CSV with a BOM, CRLF, bare CRs, stray quotes, ragged rows and repeated columns, and from pipes.
  Revisions and votes of 2^63 - 1. Names such as `all`, `-1`, `x/../y`, and with quotes or emoji.
- SIGKILL, SIGTERM and SIGINT during a root of 20,000 files. `recover` salvaged the finished files,
  and no temporary ones were left. A cut ledger, a lost public/, and links for the site and its
  parts.
- The watcher with 20,000 files at once (6 s), odd and non-UTF-8 names, links, a socket, repeats and
  a replaced inbox, and with withdrawals, prunes and `status` running beside it.
- 180,000 precincts with 3,435 added contests, or 557,000 files. A report for everything took 64 s,
  a withdrawal 8 s, a restore 22 s, and acknowledging 17,000 changes 2 s.

Not tried: a full disk, a power cut, and a sender that's another user.

## 2027-01-09, second review, at a0263e7

The code is the same as above, so that review's bug is still open. The examples use the same site.

### Bugs

**1. A busy watcher can keep `withdraw` waiting for minutes.** It depends on timing, so it takes
several tries.

1. `init` a site of 180,000 precincts, the size that README.md gives, with 60 to a county and 414 to
   a district. One report takes about 2 s there.
2. Start the watcher, and rename a file with one new report into the inbox every second. The watcher
   then always has a next batch.
3. Start four `withdraw`s at once, for four counted precincts, as four editors might. Repeat that
   for five minutes.

*The right answer* is that each has its turn within a few batches, or some 10 to 20 s. README.md
says that commands may run at the same time. The mistake stays published for as long as its
withdrawal waits, and this happens when the night is busiest.

*The program* took 97, 12, 57, 29, 34 and 8 s over the last of the four. In the seventh round, one
was still waiting when I killed it after 240 s, and 137 roots had been published ahead of it. A lone
`withdraw` usually took 4 s, but of 65, three took 25, 27 and 180 s. That last one had two files
arriving a second, and saw 84 roots go by. A waiting command's only message advises "end the run
that has it", which is the watcher. No data was lost. With 25,000 precincts and ten files a second,
the waits that I saw were 2 s or less.

**2. After restoring a backup of the published root, numbers of changes are given out again.** A
late `ack` then takes off a change that no editor has seen.

1. `init`, submit `a1,1,40,30` (root 2), and `ack site 1 2 3`. Back up the ledger.
2. Submit `a1,2,10,30`, and kill that before the link flips, as with
   `strace -f -e inject=symlinkat:signal=KILL totals submit …`. `status` says that root 3 is saved,
   and lists changes 4 to 6. Number 5 is county Adams.
3. Follow "Restoring a backup" with that backup.
4. Submit `b1,1,0,50`. The editor from step 2 now runs `ack site 4 5 6`.

*The right answer* is that step 4's changes get new numbers, and stay listed. README.md says of a
restore that "the numbers of changes jump", and only warns of reuse "between two restores at the
same root". With a backup of root 1 instead, they're numbered 21 to 23, and stay.

*The program* numbered them 4 to 6 again, with 5 now for county Brown's first lead. The `ack` exited
0, and left the list empty.

### For the owner to decide

Each of these was seen. The first four are, or follow from, rules in NOTES.md.

1. **A revision that's mistyped too high silences a precinct.** After `a1,11,40,30`, meant as 1, the
   correction `a1,2,10,30` is ignored with exit 0, and `status` doesn't list it. A withdrawal
   doesn't help.
2. **An oversized correction under the counted revision leaves no trace.** After `a1,1,40,30`,
   `a1,1,90,30` is ignored with exit 0, where one that fits is held as a conflict. It's still gone
   after `register site a1 130`.
3. **An older backup and one lost file stop the site.** The restore refuses, and `recover` and
   `submit` both say to run the restore. That's so even for the file of a precinct that has never
   reported, which the backup could give byte for byte.
4. **In one batch of the watcher's, the "first" of two conflicting reports goes by file name.** With
   the watcher busy or stopped, send `a1,1,40,30` as 9.csv, and a second later `a1,1,4,30` as
   10.csv. The later one is published, and the earlier one is held.
5. **A copy of the site that follows links, as by `cp -rL`, can't be used.** `status`, `submit` and
   `recover` say only "current.json: the path or the operation is invalid". Removing that file gets
   it going, but with an older ledger that's the first review's bug.
6. **One sender can hold the site up with oversized reports.** A 5 MB file with 300,000 revisions of
   one precinct, all oversized, took `submit` 94 s, against 0.6 s for 40,000. The watcher takes
   files of up to 64 MB. I wouldn't expect that of a real county.

### Tried, with nothing else found

- About 3,300 runs of the built program with one system call failed or killed by strace: a full
  disk, a quota, EIO and SIGKILL. They covered `submit`, `withdraw`, `register`, `contests`, `ack`,
  `prune`, a repair, a restore and the watcher. Running again always gave the right state. No
  command but the watcher, where I checked just the end state, claimed a false success or broke a
  retained root. If the last sync fails, the message says "isn't published yet" of a root that is.
- A prune after a full disk or a quota, and the order of syncs and renames in a real `submit`.
- Eight senders at once for some 3,000 roots each way: overwriting one name, renaming, hard-linking,
  deleting and opening without blocking. Also a sender with a write lease, as Samba takes, and a
  watcher whose output is full.
- 1,100 candidates in 10,000 precincts (9 s for all reports), 300,000 precincts in one county, and
  3,000 files in one `submit` with 256 descriptors.
- Restores and prunes with candidates such as `__proto__`, `1` and U+FFFF, a revision over 2^53, and
  a hard-linked backup. Sites inside another's inbox/ and public/. Flags in odd places.

Not tried: a real power cut, a disk that's really full, NFS, and a sender that's another user.
