# Reviews

## 2027-01-07, of commit 6bfcef9
I ran the built program on ext4 and tmpfs, with and without the watcher. I tried saves mixed with
moves, a listed folder that goes and comes back, odd names, dates and import lines, very deep
folders, pipes and sockets in a file's place, a ledger cut short or deleted, and the program piped
into itself. I raced and killed `pick`, and found no bug in it. Renaming 30,000 folders among 100,000
watched references was quick. I didn't try a disk with no birth times, a remount or unreadable files.

Below, paths are in a listed folder, and each case starts afresh and settles for 2 seconds after
linking.

### Bugs, worst first
1. **A file that's overwritten with another reference's is taken for an edit, if the other was edited
   first.** With no watcher, link A to `a.txt` and B to `b.txt`, whose contents differ. Run
   `echo more >> b.txt`, and any time later `cp b.txt a.txt`.
   - Right: A is in doubt. NOTES.md says that she's asked if a file "is overwritten with the contents
     of another reference's file", and she is if `b.txt` wasn't edited.
   - Seen: A is `found`, and "edited in place". It now leads to B's report, and nothing says that its
     own is lost. The watcher does the same if the copy comes straight after the edit.
   - Likewise, unwatched, run `sed -i.bak` on both files and then swap their names. Each reference is
     `found` on the other's document. Limits in README.md says that a file with the contents of
     another reference's is a question there.

2. **The watcher stays blind to a listed folder that was away for a moment.** Start it, and link A to
   `a.txt`. Rename the listed folder, and 2 seconds later rename it back. Wait a minute. Save by
   `echo new > .a.tmp; mv a.txt "version 2"; mv .a.tmp a.txt`, and 2 seconds later `mv a.txt b.txt`.
   - Right: A is at `b.txt`, as it is if a subfolder was away. See rules 1 and 4. NOTES.md counts a
     folder that couldn't be listed as unwatched only "until about a second after the folder can be
     read", and README.md's two blind spots don't include this.
   - Seen: A is `found` at `version 2`, the old version, with no question. With `sed -i` as the save,
     it's missing. Removing the folder and restoring it with `cp -a` also leads to `version 2`.
     Running `where` or `link` in between doesn't help, and `scan` does.

3. **After a folder above the listed one is renamed, the watcher vouches for an unrelated file.** List
   `p/c`, start the watcher, and link A to `p/c/a.txt`. Run
   `mv p p2; mkdir -p p/c; echo unrelated > p/c/a.txt`, and 2 seconds later `sed -i s/a/b/ p2/c/a.txt`.
   - Right: A is in doubt, as it is with no watcher. Nobody saved `p/c/a.txt`. See rule 1.
   - Seen: `where A` prints `p/c/a.txt` and exits with 0. The history says "saved as a new file, seen
     as it happened".

4. **A file whose name is eight digits loses its reference to the next file of its old name.** Watched,
   link A to `in/19210004`. Run `mv in/19210004 done/`, and 5 seconds later
   `echo unrelated > in/19210004`.
   - Right: A is at `done/19210004`, as it is if the name ends in `.jpg`, or else in doubt, as it is
     with no watcher. The file kept its name, so it wasn't named as a backup. See rules 1 and 9.
   - Seen: A is `found` on the unrelated file, "saved as a new file, seen as it happened". The same
     happens if `in/scan` is filed as `done/19210005`, and the next `in/scan` is made.

5. **A copy is taken for a restore though the watcher has just seen the document leave with its
   folder.** Watched, link A to `d/a.txt`. With OUT outside the collection on the same disk, run
   `mv d OUT/d; cp -a OUT/d d`.
   - Right: A is in doubt. NOTES.md says so of a copy that arrives "within a second of its being moved
     out of sight", and it is if only the file is moved and copied back.
   - Seen: A is `found` on the copy, "restored, with the same contents".

6. **An unrelated file is taken for a save if it's touched once it's in place.** Watched, link A to
   `a.txt`. Write other contents to OUT/x, wait 5 seconds, and run `mv OUT/x a.txt; touch a.txt`.
   - Right: A is in doubt, as it is without the `touch`. NOTES.md takes this for a save only if the
     file is renamed "within 2 seconds of being made or written".
   - Seen: A is `found` on that file, "saved as a new file, seen as it happened".

7. **A watched move and save lose a file whose own name is like a draft's.** Link A to `x/TMP.4.txt` or
   `x/#4.txt`, and move it to the existing folder `y`. After 5 seconds, save it there as vim does:
   `mv F F~; echo new > F; rm F~`.
   - Right: A is on the saved file in `y`, as it is with the name `n.txt`. See rules 4 and 6.
   - Seen: A is missing, last at its path in `x`, and nothing is offered.

8. **`import` takes minutes when many references share a large file.** Import 1,500 references to one
   register of 100 MB.
   - Right: seconds. `link` takes 0.14 s for that file, and `relocate` 0.24 s for all the references.
   - Seen: 178 s.

9. **`scan` takes minutes after the copies on offer have moved.** With no watcher, import 20,000
   references to identical 5-byte files in `r`, with 20 more copies in `x`. Remove `r`, run `scan`,
   rename `x` to `y`, and run `scan` again.
   - Right: about the 10 s that another `scan` takes before the rename.
   - Seen: 268 s. With 10,000 references it's 39 s.

### For the owner to decide
These look deliberate, or are named as gaps, and I saw each of them. All could hurt a user.
- **A waiting download takes a filed photograph's reference.** Watched, A is on `inbox/scan.jpg`, and
  the next scan is written to `inbox/scan.jpg.part`. Five seconds later, run
  `mv inbox/scan.jpg pottery/vase.jpg; mv inbox/scan.jpg.part inbox/scan.jpg`. A goes to the next scan
  with no question, though with no watcher she's asked. A claim allows it, and Limits doesn't list it.
- **Anyone's `review` changes what her numbers mean.** She reads `[1] x/b`. A copy `w/b` is made, and a
  script runs `review`. Her `pick B 1` links `w/b`, which she never saw. README.md warns of this.
- **`pick` takes an offer that has been overwritten.** `review` calls `x/a.txt` an identical copy. After
  `cp r/b.txt x/a.txt`, `pick A 1` links it with no warning, though it now holds B's report.
- **A deleted ledger is an empty catalog.** With `saved/ledger` removed, `review` and `scan` print
  nothing and exit with 0, as if all were well, even under a running watcher.
- **Two references can come to share a file with no question.** Unwatched, A and B are on identical
  files `x/a.txt` and `y/a.txt`. Replace A's with a copy of itself, and run `rm -r y; mv x y`. Both are
  "restored" to `y/a.txt`, and B will follow A's edits.
- **A watched edit to an offer can go unnoticed.** If it keeps the size, time and sampled blocks,
  `review` still says "an identical copy". Limits names only unwatched edits.
- **Step 6 of moving to a new server fails on a name with an invalid byte.** outcomes.tsv has a
  replacement mark there, so `import --replace` refuses the whole list.
- **Limits is right that unwatched mixes end on the wrong file.** I saw it for an old version kept as
  `version 2`, an outdated copy put in the document's place, and a last hard link.
