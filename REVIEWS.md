# Reviews
Mended since: in the first review, bug 1 but for its swapped names, bug 4 where the file keeps its
name, the waiting download and the overwritten offer; in the second, bug 1 and the later version that
can't be read.

## 2027-01-07, of commit 6bfcef9
I ran the built program on ext4 and tmpfs, with and without the watcher. I tried saves mixed with
moves, a listed folder that goes and comes back, odd names, dates and import lines, very deep
folders, pipes and sockets in a file's place, a ledger cut short or deleted, and the program piped
into itself. I raced and killed `pick`, and found no bug in it. Renaming 30,000 folders among 100,000
watched references was quick. I didn't try a disk with no birth times, a remount or unreadable files.

Below, paths are in a listed folder, and each case starts afresh and settles for 2 seconds after
linking.

### Bugs, worst first
1. **A file that's overwritten with another reference's is taken for an edit, if the other was edited
   first.** With no watcher, link A to `a.txt` and B to `b.txt`, whose contents differ. Run
   `echo more >> b.txt`, and any time later `cp b.txt a.txt`.
   - Right: A is in doubt. NOTES.md says that she's asked if a file "is overwritten with the contents
     of another reference's file", and she is if `b.txt` wasn't edited.
   - Seen: A is `found`, and "edited in place". It now leads to B's report, and nothing says that its
     own is lost. The watcher does the same if the copy comes straight after the edit.
   - Likewise, unwatched, run `sed -i.bak` on both files and then swap their names. Each reference is
     `found` on the other's document. Limits in README.md says that a file with the contents of
     another reference's is a question there.

2. **The watcher stays blind to a listed folder that was away for a moment.** Start it, and link A to
   `a.txt`. Rename the listed folder, and 2 seconds later rename it back. Wait a minute. Save by
   `echo new > .a.tmp; mv a.txt "version 2"; mv .a.tmp a.txt`, and 2 seconds later `mv a.txt b.txt`.
   - Right: A is at `b.txt`, as it is if a subfolder was away. See rules 1 and 4. NOTES.md counts a
     folder that couldn't be listed as unwatched only "until about a second after the folder can be
     read", and README.md's two blind spots don't include this.
   - Seen: A is `found` at `version 2`, the old version, with no question. With `sed -i` as the save,
     it's missing. Removing the folder and restoring it with `cp -a` also leads to `version 2`.
     Running `where` or `link` in between doesn't help, and `scan` does.

3. **After a folder above the listed one is renamed, the watcher vouches for an unrelated file.** List
   `p/c`, start the watcher, and link A to `p/c/a.txt`. Run
   `mv p p2; mkdir -p p/c; echo unrelated > p/c/a.txt`, and 2 seconds later `sed -i s/a/b/ p2/c/a.txt`.
   - Right: A is in doubt, as it is with no watcher. Nobody saved `p/c/a.txt`. See rule 1.
   - Seen: `where A` prints `p/c/a.txt` and exits with 0. The history says "saved as a new file, seen
     as it happened".

4. **A file whose name is eight digits loses its reference to the next file of its old name.** Watched,
   link A to `in/19210004`. Run `mv in/19210004 done/`, and 5 seconds later
   `echo unrelated > in/19210004`.
   - Right: A is at `done/19210004`, as it is if the name ends in `.jpg`, or else in doubt, as it is
     with no watcher. The file kept its name, so it wasn't named as a backup. See rules 1 and 9.
   - Seen: A is `found` on the unrelated file, "saved as a new file, seen as it happened". The same
     happens if `in/scan` is filed as `done/19210005`, and the next `in/scan` is made.

5. **A copy is taken for a restore though the watcher has just seen the document leave with its
   folder.** Watched, link A to `d/a.txt`. With OUT outside the collection on the same disk, run
   `mv d OUT/d; cp -a OUT/d d`.
   - Right: A is in doubt. NOTES.md says so of a copy that arrives "within a second of its being moved
     out of sight", and it is if only the file is moved and copied back.
   - Seen: A is `found` on the copy, "restored, with the same contents".

6. **An unrelated file is taken for a save if it's touched once it's in place.** Watched, link A to
   `a.txt`. Write other contents to OUT/x, wait 5 seconds, and run `mv OUT/x a.txt; touch a.txt`.
   - Right: A is in doubt, as it is without the `touch`. NOTES.md takes this for a save only if the
     file is renamed "within 2 seconds of being made or written".
   - Seen: A is `found` on that file, "saved as a new file, seen as it happened".

7. **A watched move and save lose a file whose own name is like a draft's.** Link A to `x/TMP.4.txt` or
   `x/#4.txt`, and move it to the existing folder `y`. After 5 seconds, save it there as vim does:
   `mv F F~; echo new > F; rm F~`.
   - Right: A is on the saved file in `y`, as it is with the name `n.txt`. See rules 4 and 6.
   - Seen: A is missing, last at its path in `x`, and nothing is offered.

8. **`import` takes minutes when many references share a large file.** Import 1,500 references to one
   register of 100 MB.
   - Right: seconds. `link` takes 0.14 s for that file, and `relocate` 0.24 s for all the references.
   - Seen: 178 s.

9. **`scan` takes minutes after the copies on offer have moved.** With no watcher, import 20,000
   references to identical 5-byte files in `r`, with 20 more copies in `x`. Remove `r`, run `scan`,
   rename `x` to `y`, and run `scan` again.
   - Right: about the 10 s that another `scan` takes before the rename.
   - Seen: 268 s. With 10,000 references it's 39 s.

### For the owner to decide
These look deliberate, or are named as gaps, and I saw each of them. All could hurt a user.
- **A waiting download takes a filed photograph's reference.** Watched, A is on `inbox/scan.jpg`, and
  the next scan is written to `inbox/scan.jpg.part`. Five seconds later, run
  `mv inbox/scan.jpg pottery/vase.jpg; mv inbox/scan.jpg.part inbox/scan.jpg`. A goes to the next scan
  with no question, though with no watcher she's asked. A claim allows it, and Limits doesn't list it.
- **Anyone's `review` changes what her numbers mean.** She reads `[1] x/b`. A copy `w/b` is made, and a
  script runs `review`. Her `pick B 1` links `w/b`, which she never saw. README.md warns of this.
- **`pick` takes an offer that has been overwritten.** `review` calls `x/a.txt` an identical copy. After
  `cp r/b.txt x/a.txt`, `pick A 1` links it with no warning, though it now holds B's report.
- **A deleted ledger is an empty catalog.** With `saved/ledger` removed, `review` and `scan` print
  nothing and exit with 0, as if all were well, even under a running watcher.
- **Two references can come to share a file with no question.** Unwatched, A and B are on identical
  files `x/a.txt` and `y/a.txt`. Replace A's with a copy of itself, and run `rm -r y; mv x y`. Both are
  "restored" to `y/a.txt`, and B will follow A's edits.
- **A watched edit to an offer can go unnoticed.** If it keeps the size, time and sampled blocks,
  `review` still says "an identical copy". Limits names only unwatched edits.
- **Step 6 of moving to a new server fails on a name with an invalid byte.** outcomes.tsv has a
  replacement mark there, so `import --replace` refuses the whole list.
- **Limits is right that unwatched mixes end on the wrong file.** I saw it for an old version kept as
  `version 2`, an outdated copy put in the document's place, and a last hard link.

## 2027-01-07, second review, of commit 5343139
The code is the same as above, so I looked where that review didn't: files and folders that can't be
read, offers that staff go on editing, a slow `import`, a restored `saved/`, hard links, and saves by
vim, perl, patch and install. Odd folder names, a listed folder that's a symbolic link and a suspended
watcher all worked. With no such disk to hand, I imitated missing birth times and a new device number
by editing the system's answers to the built program. I didn't try a real remount, a network disk or
running out of inotify watches.

Paths and settling are as above. The program ran without root's right to ignore modes wherever those
matter. "The version save" is
`echo new > .a.tmp; mv a.txt "version 2"; mv .a.tmp a.txt`, and 2 seconds later `mv a.txt b.txt`.
A watcher that sees it puts A on `b.txt`.

### Bugs, worst first
1. **An offered file drops out of its question when it's saved, and only old versions are left.**
   Watched or not, link A to `r/a.txt`, copy it to `x/a.txt` and remove it, as a move between disks
   does. `review` offers `x/a.txt`. Then run `sed -i.bak` on that file.
   - Right: `x/a.txt` is still offered. NOTES.md says that a question's candidates "are kept up to
     date", and see rule 4.
   - Seen: the only offer is `[1] x/a.txt.bak`, "an identical copy", and `choose A x/a.txt` is refused.
     Once the backup is removed, the question has no offers at all.
   - It also gets past `relocate`. Link A to `old/a.txt`, and copy `old` to `new`. Remove `old/a.txt`,
     write a later version there, and run `relocate old new --dry-run`, which says `contested`. Rename
     that file to `old/b.txt`, and 2 seconds later save it with `sed -i`. Now `relocate` says `linked`
     and exits with 0. Step 7 in README.md would then remove the only copy of the later version.

2. **An unrelated file is taken for a save if the backup's mode is changed.** With no watcher, link A to
   `a.jpg`, and run `mv a.jpg a.jpg.old`. After 75 seconds, run
   `echo unrelated > a.jpg; chmod -R g+w .`.
   - Right: A is in doubt, as it is without the `chmod`. NOTES.md takes this for a save only if the
     original "was set aside within a minute of the new file's making". See rule 1.
   - Seen: A is `found` on the unrelated file, "saved as a new file, which left the old one as a backup".
   - The other way round, a real `sed -i.bak` becomes a question if the `chmod` comes 75 seconds later.

3. **The watcher stays blind below a folder whose mode was put right.** Link A to `d/s/a.txt`. Run
   `chmod 644 d`, start the watcher, and run `chmod 755 d`. After 30 seconds, do the version save in `d/s`.
   - Right: A is at `d/s/b.txt`. NOTES.md counts it as unwatched only "until about a second after the
     folder can be read". That holds for a folder that had mode 0 when the watcher started.
   - Seen: A is `found` at `d/s/version 2`, the old version, with no question. It's the same if a watched
     `d` is shut, gains the folder `s`, and is opened again, though A is only linked after that.

4. **Saves during an `import` count as unwatched, though the watcher is running.** Give `import` the
   line for A and `a.txt`, and keep its input open for 6 seconds, as reading a large collection would
   keep it busy for hours. After the first 2, do the version save.
   - Right: A is at `b.txt`, as it is if the import ends first, or else she's asked. README.md says to
     keep the watcher running to avoid this, and its two blind spots don't include it.
   - Seen: the import succeeds, and A is `found` at `version 2`. With `sed -i` as the save, A is missing.

5. **A watcher outlives the restoring of `saved/`, and then doesn't hear of new links.** Under a running
   watcher, run `cp -a saved backup; rm -r saved; cp -a backup saved` in CATALOG_HOME, or swap the two
   folders with `mv`. Then link A to `a.txt`, and do the version save.
   - Right: the watcher exits with 1, as NOTES.md says it does "if the whole of saved/ is lost", or it
     goes on working. "Only one watcher can run."
   - Seen: it runs on and says nothing, and a second `watch` starts beside it. With the folders swapped,
     A was `found` at `version 2`. With `rm` and `cp`, I tried a plain `sed -i`, and it was a question.

6. **Renaming a folder over an empty one makes the watcher forget a save elsewhere.** Watched, link A to
   `a.txt`, with folders `e` and `f` beside it. Run `sed -i s/a/b/ a.txt; mv a.txt b.txt; mv -T e f`.
   - Right: A is at `b.txt`, as it is if `f` didn't exist. Nothing overflowed, and it's neither of
     README.md's blind spots. See rules 4 and 6.
   - Seen: the watcher logs "some changes were missed", and A is missing. With the version save and no
     pause in it, A is `found` at `version 2`.

7. **A readable file isn't followed if its old place can't be read.** Watched or not, link A to
   `d/a.txt`, and run `mv d/a.txt e/; chmod 0 d`.
   - Right: A is at `e/a.txt`. Rule 9 gives way where the file can't be read "in its new place", and
     this one can. The watcher even saw the move.
   - Seen: A is `unreadable` at `d/a.txt`, `where` prints no path, and nothing is offered. It's the same
     if A is renamed and someone's private file is moved to its old name.

8. **An unrelated private file that reuses the inode holds up a question.** Watched or not, link A to
   `r/a.txt`, and copy it to `x/a.txt`. Run `rm r/a.txt; (umask 777; echo p > r/private)`, and check with
   `ls -i` that ext4 has reused the number.
   - Right: A is in doubt with `x/a.txt` on offer, as it is when the number isn't reused. SPEC.md says
     that a reused inode proves nothing alone.
   - Seen: each `review` says that A "has changed, and hasn't settled", and offers nothing.
     `choose A x/a.txt` says that it isn't in doubt.

9. **`scan` takes minutes for references to hard links of one file.** Import 2,000 references to 2,000
   hard links of an 11-byte blank form in `d`, such as a tool that removes duplicates leaves. With no
   watcher, run `mv d e` and `scan`.
   - Right: seconds. The `scan` before the move takes 0.1 s.
   - Seen: 92 s. With 1,000 it's 24 s.

10. **A `scan` whose output isn't being read shuts out other commands.** With no watcher, import 2,000
    references and remove their files. Run `catalog scan | { read r rest; catalog where $r; cat; }`.
    - Right: `where` says at once that the reference is missing, and exits with 3.
    - Seen: after 120 s it says "the watcher is busy, or has been suspended", and exits with 1.

11. **Two wrong files on the imitated disk with no birth times.** Both are unwatched, with A on `a.txt`.
    - Run `mv a.txt b.txt; cp b.txt a.txt; echo more >> b.txt`, and give the disk a new device number.
      Right: a question, which NOTES.md promises "if a file elsewhere has the old inode". Seen: A is
      `found` on the outdated copy, "restored, with the same contents".
    - With an unrelated `o.txt` made 2 seconds earlier, run
      `mv a.txt a.txt.old; mv o.txt a.txt; echo x >> a.txt`. Right: a question, since the file wasn't made
      within the save, or else Limits should name this. Seen: A is `found` on the unrelated file.

### For the owner to decide
These look deliberate, and I saw each of them.
- **`relocate` links an outdated copy if the later version can't be read.** After the copy is made,
  someone saves `old/a.txt` with a mode that shuts the tracker out. `list` says `unreadable`, but
  `relocate` says `linked` and exits with 0, even if the watcher saw the save. It counts as "out of
  reach", and step 7 would then remove the later version.
- **`review` doesn't always say that an offer is another reference's file.** After `mv b.txt a.txt`, A is
  offered `a.txt` as just "different contents". `pick A 1` puts A on B's report with no warning.
- **Steady work anywhere holds up every question.** With 200,000 files and a folder being made four times
  a second, a deleted file "hasn't settled" 35 seconds later, and its copy is offered only after the
  work has stopped.
- **The watcher asks about some renumberings that `scan` follows.** Move `1.jpg`, `2.jpg` and `3.jpg` to
  `tmp1`, `tmp2` and `tmp3`, and then each to the next number. Watched, two of the three are questions.
  Unwatched, none is.
