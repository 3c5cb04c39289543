# Reviews

## 2027-01-09, at f16ef4b

The examples use README.md's three precincts, with candidates Ada and Bo. `a1,2,10,30` is a row of
`precinct,revision,Ada,Bo`.

### Bug

**1. If current.json is missing, a restore publishes the backup's old counts, with no warning.**
A copy of the site that skips links lacks just that file.

1. `init`, and submit `a1,1,40,30` and `b1,1,5,5` (root 2). Back up the ledger.
2. Submit the correction `a1,2,10,30` (root 3), and `withdraw site b1` (root 4). The total is now
   Ada 10, Bo 30, with 1 precinct reporting.
3. Remove site/public/current.json, copy the backup to site/ledger, and run
   `totals recover site --from-published`.

*The right answer* is a refusal with nothing changed, or else root 4, which is whole in
public/roots. README.md says that the restore "refuses a tree that has a missing or damaged file",
and it does if root 4's own file is removed instead. SPEC.md says that an older report never
replaces a newer correction, and NOTES.md's rule 3 that a withdrawal holds "even after a restore".

*The program* printed `published root 2` and exited 0. Readers get Ada 45, Bo 35: the correction is
undone, the withdrawn report counts again, and the leader is wrong. The next report makes a second
root 3. `prune --keep 1` in place of the restore also publishes root 2, and then removes root 3.

### For the owner to decide

Each of these was seen. The first four are, or follow from, rules in NOTES.md.

1. **A real return can be dropped after a withdrawal.** Submit `a1,3,9,9`, withdraw it, and submit
   `a1,1,40,30`. That's ignored with exit 0, and `status` doesn't list it. With revision 3 it's
   held, and only a higher revision gets it counted. This is open question 1.
2. **A repeated `withdraw` takes out the real return.** Withdraw a1's revision 1, submit
   `a1,2,40,30`, and withdraw again, as a second editor might, or someone on step 4 of "Restoring a
   backup". Revision 2 goes, and sending it again is ignored with exit 0. The command can't name the
   revision that it means, and can't be undone without a higher revision.
3. **Held test figures outlive a withdrawal.** Submit `a1,1,9,9` and `a1,2,99,9`, which is held.
   Withdraw a1, and run `register site a1 110`. Ada 99, Bo 9 is published, and `register` prints
   only its `published` line. No command discards a held report.
4. **A later ledger from another copy of the site can take back what readers see.** With a1's own
   file lost, `recover` took its revision 2 out of the totals, with exit 0 (rule 8's limit). With no
   file lost, it undid a published `register site a1 50`, since voters aren't compared.
5. **`withdraw site a1 --contest house --contest levy` withdraws only in `levy`,** with exit 0. The
   mistake stays published in `house`. Should that be refused, or do both?
6. **A watcher that's started through a link stays with the old site** when the link is pointed at
   another. Files in the link's inbox then wait, and nothing is printed. If the site's folder itself
   is moved, the watcher exits 1.
7. **A prune removes someone else's file in public/files if its name is 32 hex digits and `.json`,**
   as one named by its MD5 would be. NOTES.md says "never a file of someone else's".

### Tried, with nothing else found

- 300 random nights of 70 commands against a separate model: reports, withdrawals, corrections of
  voters, new contests, prunes and restores. It checked the hashes of every retained root, and the
  current sums, exit codes, numbers of held reports, changes of leader and their numbers.
- CSV with a BOM, CRLF, bare CRs, stray quotes, ragged rows and repeated columns, and from pipes.
  Revisions and votes of 2^63 - 1. Names such as `all`, `-1`, `x/../y`, and with quotes or emoji.
- SIGKILL, SIGTERM and SIGINT during a root of 20,000 files. `recover` salvaged the finished files,
  and no temporary ones were left. A cut ledger, a lost public/, and links for the site and its
  parts.
- The watcher with 20,000 files at once (6 s), odd and non-UTF-8 names, links, a socket, repeats and
  a replaced inbox, and with withdrawals, prunes and `status` running beside it.
- 180,000 precincts with 3,435 added contests, or 557,000 files. A report for everything took 64 s,
  a withdrawal 8 s, a restore 22 s, and acknowledging 17,000 changes 2 s.

Not tried: a full disk, a power cut, and a sender that's another user.
