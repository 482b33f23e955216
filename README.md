# Catalog file tracker
Keeps museum catalog references attached to their photographs and reports while staff rename, move
and edit them. It runs on Linux, and only ever reads the collection.

## Running it
`stet release -o out/catalog` builds it. Give it a folder of its own, outside the collection, with a
folders.json that lists the collection's folders by their full paths.

    export CATALOG_HOME=$PWD/tracker
    mkdir -p tracker photos/pottery
    echo "{\"folders\": [\"$PWD/photos\"]}" > tracker/folders.json
    echo "a vase" > photos/pottery/vase.jpg

    catalog watch &
    catalog link 1921.4 photos/pottery/vase.jpg
    mv photos/pottery photos/ceramics
    catalog where 1921.4      # …/photos/ceramics/vase.jpg
    catalog history 1921.4    # linked, and then moved with its folder

| Command | What it does |
|-|-|
| `link REF FILE` | Ties a reference to a file. Changing it later takes `--replace` |
| `import` | Links lines of a reference, a tab and a full path from standard input, all or none. With `--replace`, it changes existing links too |
| `where REF` | Prints the file's path, after checking that the file is there |
| `history REF` | Prints what has been recorded: when, where, and on what evidence |
| `list` | Prints every reference, its state and its last certain path |
| `review` | Prints the doubtful and missing references, and numbers the files that each may be |
| `choose REF FILE` | Settles a doubt with one of those files |
| `pick REF N` | Settles a doubt with the file that `review` numbered N |
| `relocate FROM TO` | Takes the references below a folder to its copy, checking every file. `--dry-run` links nothing |
| `retire REF` | Stops following a reference, and keeps its history |
| `scan` | Checks every link now |
| `watch` | Follows changes until it's stopped, and prints them. Restart it if folders.json changes |

Every command works with or without the watcher, but with it there are far fewer questions. The
exit code is 1 for a failure, 2 for a wrong command line or setup, and 3 if `where`, `review` or
`scan` finds a reference with no certain place, or `relocate` leaves one behind. The links are all
in `saved/ledger` under CATALOG_HOME, which is the file to back up. NOTES.md says when a file is
followed and when the registrar is asked. A question closes by itself only when the file is back
unchanged at its path. An earlier release's ledger opens, but once this one has saved it, earlier
releases call it damaged.

## Answering a question
Run `review` once, and go down it with `pick`.

    $ catalog review
    A is in doubt: the file is gone, and its contents are found elsewhere
      was     /c/r/a.txt (8 bytes, modified …)
      may be  [1] /c/x/a.txt (an identical copy, 8 bytes, modified …)
      may be  [2] /c/y/a.txt (an identical copy, 8 bytes, modified …)
    $ catalog pick A 2
    A	/c/y/a.txt

A number means the file that the latest `review` gave it to, even if other copies have come or gone
since. If that file has been edited, moved, removed or replaced, or the question is newer than the
review, `pick` exits with 1, and you review again. **Each `review` numbers the offers afresh, whoever
runs it,** so go by the latest one. The numbers are in `saved/numbering`, which needs no backup.

## Copies
If a reference's file is gone and a copy is found in another place, the registrar is asked, whatever
the copy's name, times or disk, and whether or not the watcher ran. `review` offers the copy, and
`choose` or `pick` takes it. **So a move between disks is a question too,** for each file that was
moved, and `relocate` answers for a whole folder at once. The same contents in the file's own place
count as a restore, unless she has been asked already.

Some editors save by writing a draft, deleting the document and renaming the draft. The watcher
follows that if the draft takes the name within 2 seconds of its last write. But if a copy of the
document was made or written in another folder in the 2 seconds before the deletion, it may have been
moved to another disk, so she's asked and both files are offered.

While the question is open, whatever takes an offer's place is offered too, so an offer that's saved
stays on offer. A copy may be missed if it's saved before being offered, or is renamed and saved
between two checks. `link --replace` takes a file that isn't offered.

## Moving to a new server
Say that /srv/photos is going to a server that's mounted at /mnt/vault.

1. Copy the folder, with `rsync -aH /srv/photos/ /mnt/vault/photos/` or any other tool.
2. Add /mnt/vault/photos to folders.json, and restart the watcher. Keep /srv/photos listed for now,
   so that what staff have edited since the copy is noticed.
3. If you like, see what would happen: `catalog relocate /srv/photos /mnt/vault/photos --dry-run`.
   That takes as long as the real run, since every copy is read in full.
4. Have staff change to the new folder, and run
   `catalog relocate /srv/photos /mnt/vault/photos > outcomes.tsv`. The watcher and other commands
   carry on meanwhile. All the links are saved together at the end, so if it's stopped, run it again.
5. If it exits with 3, deal with the lines that don't say `linked`, as the table below suggests, and
   run it again. It then covers only what's left. Don't copy the whole folder again, since staff may
   have edited files in their new place.
6. For leftovers that you've looked at and want anyway, keep their lines in outcomes.tsv, delete the
   rest, and run `cut -f 1,3 outcomes.tsv | catalog import --replace`. That links them all or none,
   and giving one reference two different paths is a bad line.
7. Check that `catalog list` shows only retired references below /srv/photos. Take it off
   folders.json, restart the watcher, and remove the folder. Files that no reference has weren't
   checked.

If the whole of the old listed folder is gone, unlisted or out of reach, its files' last records
stand, and the same command works. So if the tracker is moving too, run `catalog scan` before you copy
CATALOG_HOME, and list just the new folder on the new machine.

`relocate` first checks every link, as `scan` does. It then covers each reference below FROM that
isn't retired, or if TO is FROM or inside it, already found below TO. A reference's *counterpart* is
the same path below TO. It prints the reference, the first of these outcomes that applies, and the
counterpart's path, with tabs between. The counts go to standard error.

| Outcome | What it means | What to do |
|-|-|-|
| `absent` | No regular file is there. Symbolic links below TO aren't followed | Copy the file |
| `unreadable` | The counterpart can't be read, or the old file can't be checked though its listed folder can be read | Mend the permissions, and run it again |
| `taken` | Another reference has that file, or one with a different file would go there too | Retire or relink the other, or undo the hard link |
| `differs` | The counterpart doesn't have the recorded contents | First find out which is later, since either may have been edited. Copy the old file again only if that's the later one. To keep the new one, see step 6 |
| `contested` | Its open question has offered a file with other contents, which may be a later version, even if that can't be found any more | Answer with `choose` or `pick` |
| `unsettled` | It would be linked, but it was relinked or retired during the run, or one of its two files changed | Run it again |
| `linked` | The reference is on its counterpart, and any question is closed. A dry run says `would link` | |

TO has to be a folder in the collection, on any disk, and may be a backup folder. FROM is compared
with the paths that `list` prints, by whole folder names, without resolving symbolic links. It exits
with 1 and links nothing if TO won't do, or no reference is covered.

## Backup folders and the trash
A folder below a listed one is *set aside* if its name, in any letter case:
- ends in `~`, `.bak`, `.backup`, `.old` or `.orig`, or
- begins with `.Trash`, or is `#recycle`, `.recycle`, `@Recycle` or `$RECYCLE.BIN`.

If a reference would go to a path with such a folder at any depth, and its recorded path has no
folder of that name, the registrar is asked instead, whether or not the watcher ran. `review` offers
the file there, and any at the old path. She may link or choose a file in such a folder, and it's
then followed as usual.

## Limits
These are the known bugs and gaps, grouped by what the registrar would see.

### A reference is on the wrong file
She isn't asked in any of these cases. The reference's `history` shows where it went, and
`link --replace` puts it right.

**With no watcher,** some changes leave the disk just as a rename, a save or a restore would. Keeping
the watcher running avoids them.
- An editor keeps the old version under an ordinary name, such as `version 2`, or as a hard link, and
  the document is renamed or deleted. The reference follows the old version.
- An editor leaves a backup, the document is moved away or deleted, and a new file takes its name
  within a minute of the save. The reference goes to that file. A `chmod` of the backup starts the
  minute again, and on a disk with no birth times an older file will do if it's edited.
- Two documents are saved with backups, and then swap names. Each reference is on the other's.
- A document is saved and renamed, and a copy of the old version is put in its place. The reference
  goes to the copy. With no birth times, an edit and a remount can do what the save does.
- Two references are on identical files. One file is replaced by a copy, and its folder then takes the
  place of the other's. Both references end up on that one file.

**The watcher can take an unrelated file for a save.** The likeliest is the next scan, waiting under
a draft's name such as `scan.jpg.part`. So file a scan in another folder, under an ordinary name, and
wait a few seconds before its old name is used again. The mistake is made in these cases.
- The draft is renamed straight over the document.
- The document has just been renamed within its folder, and the draft was written in the last 2
  seconds.
- The document has just been given a name like a backup's or a draft's, such as `TMP.4.jpg`. If the
  name is eight digits, such as `19210005`, any new file of the old name passes for its save.
- The document is moved to another disk, the draft was written in the last 2 seconds, and no fresh
  copy is found, so the move passes for a deletion. A copy is missed if it's outside the collection or
  in a folder that can't be read, or was finished over 2 seconds before the deletion, as in a large
  batch. It's also missed if either file is edited around the time of the move, if the copy is taken
  away at once, or if the watcher didn't see it made and that disk's change times are behind.
- A file is moved over the document from outside the collection, and is then touched.
- A folder above a listed one is renamed, and the old path is made again. Stop the watcher first.

**Watched or not,** these go wrong too.
- If the old version is kept under an ordinary name, the reference follows it when the new document
  comes over a second later, or is an older file with an ordinary name.
- A file that's outside the collection, or in a folder that can't be read, counts as gone, so a copy in
  its place passes for a restore. The watcher asks only if the file left without its folder, and the
  copy came within a second.
- When a file is deleted, its reference follows its last hard link, unless that's set aside.
- If a file is overwritten with another reference's, she's asked, even if that one had just been
  edited. But it passes for an edit if either file is edited again before a check, or if the check
  can't see the other's edit: that file can't be read, is in doubt, or was written from another machine.
- A copy in a snapshot or on a cloned disk passes for the original once that's gone, so keep those out
  of the listed folders. With no birth times, so does a copy that keeps its time and gets the freed inode.
- `relocate` can link an outdated copy. It misses an edit in the last few seconds before it saves, and
  takes a file that was moved unseen into an unreadable folder for deleted. So have staff change to the
  new folder first, and open any folder that it can't check before you remove the old one.

### The watcher is blind
What happens in these cases counts as unwatched, so a saved file may go missing, be a question, or
end up wrong as above. The watcher and the commands also have to run under one account.
- It can't see into a listed folder that has been away, even for a moment, or below a folder whose mode
  has been put right. Run `scan` afterward, or else it lasts until the next 10-minute check.
- It doesn't follow the files of an `import` until that has ended. Import while staff aren't working.
- If `saved/` is restored from a backup, it runs on without hearing of new links. Stop it first.
- It misses a save within a second of a move into a brand-new folder.
- When any folder is renamed over an empty one, it forgets what had yet to settle, and logs "some
  changes were missed".

### An answer is stuck or misleading
- `review` may say "the file has moved" of a file that was deleted, or that a file is in the trash
  after that has been emptied. Go by the offers, and `retire` the reference if its file is gone for good.
- `review` doesn't always say that an offer is another reference's file. Look for it in `list`.
- If `saved/ledger` is deleted, the catalog is empty, and `review` and `scan` exit with 0 as if all were
  well. Stop the watcher, and restore the ledger from a backup.
- A moved file is called `unreadable` if its old place can't be read. And a deleted one "hasn't settled"
  for as long as a file that can't be read has its inode. Mend the permissions, or use `link --replace`.
- While folders are being made or files moved several times a second, anywhere in a large collection,
  no question is asked. Run `review` again when it's quiet.
- A file whose own name is like a draft's, such as `TMP.4.txt`, goes missing if it's moved and then
  saved as vim does. Use `link --replace`, and give it an ordinary name.
- An unwatched edit that keeps the size, the time and the first, middle and last 4 KB isn't noticed.
  If that was done to an offer before the question, `review` misdescribes it and `pick` refuses it.
  Use `choose`.
- Step 6 of moving to a new server refuses the whole list if a name has an invalid byte. Leave that
  line out, and use `link --replace` for it.
- Some questions are needless, and `pick` answers them. The watcher asks about files that are renumbered
  by way of names such as `tmp1`. An unwatched save is a question if its backup gets a `chmod` over a
  minute later. So is a save that deletes the document, if a copy was made while the watcher was behind,
  or if there's an older copy and the draft pauses for over 2 seconds or takes over 10. A draft that's
  left alone for a minute no longer counts as one.

### It's slow
With 100,000 references among 200,000 small files, `where` takes about 0.1 s for a file that's in place,
`choose` or `pick` 1 s, and a save that deletes the document 2 s. A check of all the references takes
4 s, and following, asking about or relocating all of them at once about 10 s. A new or edited file is
read in full, and so is an offer that has been renamed or given a new mode.

At that size the watcher rests at about 110 MB. It peaked at 450 MB when every file was moved, and at
790 MB when every reference was in doubt with two offers, and all of those were then deleted.

These cases are much slower.
- `import` reads a file once for each line, so 1,500 references to one file of 100 MB take 3 minutes.
- `scan` takes over 4 minutes if 20,000 references to identical files are in doubt and the copies on
  offer are moved. Answer the questions before moving the copies.
- `scan` takes a minute and a half after a move of 2,000 linked files that are hard links of one.
- With no watcher, a `scan` whose output isn't being read holds up the other commands, which fail after
  2 minutes. Send its output to a file.

## What's proved
The proofs start from what the disk and inotify report, and end at the bytes that are saved or
printed. Finding and reading files is only tested. So is knowing which names are drafts', backups'
and the trash's, and which folders a path has below a listed one. Each part says where else it stops.

**Matching** decides which of the files that were found is the reference's. A file's *place* is its
path, or its name in its folder wherever that folder has gone.
- A reference only ever goes to a file that has the recorded inode, to one in the file's own place,
  or to one that the watcher saw saved. The inode has to have the recorded birth time, or if there's
  none, be on the same disk. So a copy in another place is never followed, within the limits above.
- A file that was swapped in with no draft's name counts as saved only if it's newer than the record,
  and was made or written within 2 seconds of its change time. That stands for the time of the swap,
  but a `touch` afterwards alters it.
- In the file's own place, a different file has to be one that the watcher saw saved, a new one made
  within a minute of the original's becoming its backup, or a restore. A restore has the same
  contents, and neither the files found nor the watcher suggest that the document is elsewhere.
- If a newer file is in its place, a reference doesn't go elsewhere, unless the watcher saw the
  document go. So it doesn't follow a backup, whatever that's called. Unwatched, the same goes for an
  older file there that has been written since, unless it's another reference's. Given birth times,
  both hold if the disk has a new device number. Neither covers a file that went with its folder.
- A folder's inode number alone never takes a reference to another path. That takes the folder's
  birth time, a file with the recorded inode in that folder, or a watched save.
- If all that's found is copies in other places, with other inodes, and the watcher saw none of them
  saved as the document, the registrar is always asked.
- Unwatched, an inode number never carries a reference by itself. It takes the birth time, the
  contents, or the file's own place with the original left as its backup.
- Matching never answers an open question, unless the file's inode and contents are back at its path.
  Nor does it move a reference to a new name of the kind that backups have.
- A reference never goes into a set-aside folder, unless its recorded path has one of that name.
- These are followed, however many copies there are in other places:
  - a move, or a save to a new inode, that the watcher reports;
  - an unwatched move of a file that has a birth time or is unchanged;
  - an unwatched save in the file's place, with its backup beside it;
  - a restore at the file's path, or in its folder if that has a birth time.

  That supposes that no question is open, the file and its contents aren't another reference's, and
  a new name isn't like a backup's. If it would go into a set-aside folder, she's asked, with that as
  the reason. It's not proved of a move or an unwatched save once the disk has a new device number,
  nor of an unwatched case in which a further file has the inode or the old place.

**Other references.** A reference is never followed to a file that the ledger gives to another,
unless they shared it already, or to one that has taken on another's recorded contents. Retired
references and empty contents don't count, and nor does a file that comes back to close its own
question. That goes by the ledger as it was before the check. Within one check, two references are
never followed to the same new contents, unless those are empty, or their records had the same
contents or inode. Only tested are that both edits come to one check, that the offers of a reference
in doubt count too, that she's then asked, and that identical references raise no question.

**Relocating.** Working out FROM and TO, noticing that a file has changed since it was read or that
an old one can't be checked, and printing the lines are only tested. So is that a reference with
nothing in its way does get linked.
- It covers just the references that are described above, after a check of the links has run.
- It puts a reference only on its own counterpart, and only if that has the recorded size and
  SHA-256 of its whole contents. The history then ends with that path and the relocation.
- It links no reference that's retired or contested when it saves, or whose file has been recorded
  anew during the run. It takes no file that the ledger gives to another, unless they share it.
  References that go to one file had the same inode and birth time.
- A question that has offered other contents stays contested until something is added to its history.
  That only closing it does so is only tested, and so is offering what takes an offer's place.
- The links are made in one durable save, which leaves every other link as it was, and comes before
  anything is reported. A dry run never makes that save.

**Answering by number.** Printing each number beside its file is only tested. So is that a `pick`
with nothing in its way succeeds, and that a later question isn't taken for the one she reviewed.
- `review` numbers its offers only after a durable save of them, in their order. The bytes that were
  saved read back as the same offers.
- `pick` links only the saved offer with that number: the same path, inode and birth time, and the
  same size and SHA-256 as it read them. The reference has to be in doubt, with nothing added to its
  history since the review. Every other link is left as it was. Noticing an edit that's made after
  that read is only tested.
- `pick` prints nothing until that link is durably saved. One that fails prints no line and saves
  nothing, unless it's the save itself that fails.

**The watcher** keeps a *trail* for each document, which says where it has gone and whether that's
certain. Only tested are which folders are watched, turning inotify's records into paths, starting a
trail, remembering the name that a document last left, and waiting for files to settle.
- A trail that's certain stays with the same file, or goes to a new one by a save or a swap.
  - A save renames or exchanges a draft into the document's name, or makes a file there once the
    document is named as its own backup.
  - A swap brings in a file from outside, or one written in the last 2 seconds.
  - If the document has gone to a name that isn't its backup's, only a draft that was made before it
    left can take the trail. Unless that name is like a backup's or a draft's, the document has to be
    in the same folder or to have been seen deleted there, and the draft's last write to have been
    heard of in the last 2 seconds. That draft may be an unrelated file. After a deletion, the time
    that the watcher may have been behind is added to that. Leaving it to the file's own times when the
    watcher was late is only tested.
- A trail notes every deletion of its document, and no save is vouched for until those
  have been checked. The check itself, which looks for a fresh copy in another folder, is only tested.
- A draft is a file with a draft's name that was seen to be made, and isn't on a trail. Keeping track
  of drafts through a folder's move is only tested.
- A trail does follow a rename, a folder's move, a draft that's renamed over the document, a waiting
  draft that meets the terms above, and a new document that's made after the old one became its backup.
  The other ways to save are only tested, as are a save just after a swap from outside, and keeping
  the trail until a slow draft is finished.
- A trail never forgets a doubt, a write, or that the file itself was moved out of sight. That doesn't
  cover a file that leaves with its folder. After lost events, no trail is relied on. That a rename
  which may be part of a save is doubted is only tested, and so is reading a written file again.

**The ledger.** That a durable save survives a crash, and that the lock keeps others out, are only
tested.
- `link`, `choose` and `import` confirm nothing until a durable save has succeeded, of a ledger that
  has each reference on the file that she named. `link` and `choose` leave every other link as it
  was. Turning an import's lines into references and paths is only tested.
- The bytes that were saved read back as the same links. A ledger that the disk refuses to read is
  never taken for an empty one, but one that has been deleted is. Refusing a damaged one is only
  tested.
- No save drops a reference or rewrites history. Matching never changes a path without a line in the
  history, or touches a link that has changed since it was checked.
- What matching decides goes into the ledger: the link is on the file that was followed, or for a
  question or a loss, still on its old one. This supposes that a check decides once about each
  reference, and that she hasn't changed the link meanwhile. Which links are checked, and when, is
  only tested.
- `where` prints only the path of a link that's found, and only after opening a file there that has
  the recorded inode, size and times. It exits with 0 just when it has printed one, and always prints
  it if that check passes. What `list`, `review` and `history` print is only tested.

## What's only tested
- src/main.tests runs the program on a simulated machine. It tries a kill, a power cut and a failing
  disk at each step of `link`, `choose`, `pick`, `scan`, `import --replace` and `relocate`, runs
  commands at the same time, and takes away permission to read files, folders and the ledger. It
  changes links and files in the middle of a `relocate`, and offers between a `review` and a `pick`.
  It saves and removes offers, makes reports the same, and files scans under a watcher that's late.
  It deletes documents while drafts wait, with copies of many ages, some of them hard to find.
  It leaves strays in `saved/requests`, and removes that folder under the watcher. It compares random
  renames and saves, watched and not, with a model that allows only the wrong files that Limits lists.
- test/run.sh uses a real disk, with a queue overflow and a killed watcher. test/copies.py makes
  copies there, test/reports.py sets folders aside, test/relocations.py relocates them, test/picks.py
  answers by number, test/mixups.py makes mistakes that look like saves, and test/permissions.sh shuts
  files and folders. test/saves.py tells saves that delete the document from moves to another disk.
  test/large.py is the large collection, test/large_saves.py saves all of one, test/large_relocation.py
  times and kills a large `relocate`, and slow/staff.py reorganizes at random.

At run time, the ledger's checksum is checked on every read, and writing anywhere but `saved/` is
refused.
