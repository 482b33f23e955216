# Catalog file tracker
A museum's catalog points to photographs and condition reports, and staff keep renaming, moving and
editing those files. With this program, the registrar ties each catalog reference to its file once.
The program then watches the collection's folders, and can tell her where any reference's file is
now and how it got there. When it can't be sure which file is the right one, it asks her. It runs on
Linux, and only ever reads the collection.

## Running it
Build it from the top of this project, which takes a few minutes, and put it on your PATH.

    stet release -o out/catalog
    export PATH="$PWD/out:$PATH"

It needs a folder of its own, outside the collection, which CATALOG_HOME names. A file there,
folders.json, lists the collection's folders by their full paths. This sets up a small collection to
try it on.

    cd "$(mktemp -d)"
    mkdir -p tracker photos/pottery
    echo "a vase" > photos/pottery/vase.jpg
    echo "{\"folders\": [\"$PWD/photos\"]}" > tracker/folders.json
    export CATALOG_HOME="$PWD/tracker"

Now start the watcher, link a reference, move its folder, and ask where the file has gone.

    catalog watch > watch.log &
    catalog link 1921.4 photos/pottery/vase.jpg
    mv photos/pottery photos/ceramics
    catalog where 1921.4
    catalog history 1921.4
    kill $!

`where` prints the full path of photos/ceramics/vase.jpg, and `history` shows that the file was
linked and then moved with its folder. The last line stops the watcher, which in real use is left
running.

| Command | What it does |
|-|-|
| `link REF FILE` | Ties a reference to a file. Changing it later takes `--replace` |
| `import` | Links lines of a reference, a tab and a full path from standard input, all or none. With `--replace`, it changes existing links too |
| `where REF` | Prints the file's path, after checking that the file is there |
| `history REF` | Prints what has been recorded: when, where, and on what evidence |
| `list` | Prints every reference, its state and its last certain path |
| `review` | Prints the doubtful and missing references, and numbers the files that each may be |
| `choose REF FILE` | Settles a doubt with one of those files |
| `pick REF N` | Settles a doubt with the file that `review` numbered N |
| `relocate FROM TO` | Takes the references below a folder to its copy, checking every file. `--dry-run` links nothing |
| `retire REF` | Stops following a reference, and keeps its history |
| `scan` | Checks every link now |
| `watch` | Follows changes until it's stopped, and prints them. Restart it if folders.json changes |

Every command works with or without the watcher, but with it there are far fewer questions. NOTES.md
says when a file is followed and when the registrar is asked.

The exit code is 1 for a failure, and 2 for a wrong command line or setup. It's 3 if `where`,
`review` or `scan` finds a reference with no certain place, or if `relocate` leaves one behind.

The links are all in the *ledger*, which is `saved/ledger` under CATALOG_HOME, so that's the file to
back up. An earlier release's ledger opens, but a much older release may call this one's damaged.

## Answering a question
A question stays open until the registrar answers it, or the file is back unchanged at its path. The
files that she may choose from are its *offers*. Run `review` once, and go down it with `pick`.

    $ catalog review
    A is in doubt: the file is gone, and its contents are found elsewhere
      was     /c/r/a.txt (8 bytes, modified …)
      may be  [1] /c/x/a.txt (an identical copy, 8 bytes, modified …)
      may be  [2] /c/y/a.txt (an identical copy, 8 bytes, modified …)
    $ catalog pick A 2
    A	/c/y/a.txt

A number means the file that the latest `review` gave it to, even if other copies have come or gone
since. If that file has been edited, moved, removed or replaced, or the question is newer than the
review, `pick` exits with 1, and you review again. **Each `review` numbers the offers afresh,
whoever runs it,** so go by the latest one. The numbers are in `saved/numbering`, which needs no
backup.

## Copies
If a reference's file is gone and a copy is found in another place, the registrar is asked, whatever
the copy's name, times or disk, and whether or not the watcher ran. `review` offers the copy, and
`choose` or `pick` takes it. **So a move between disks is a question too,** for each file that was
moved, and `relocate` answers for a whole folder at once. The same contents in the file's own place
count as a restore, unless she has been asked already.

Some editors save by writing a draft, deleting the document and renaming the draft. The watcher
follows that if the draft takes the name within 2 seconds of its last write. But if a copy of the
document was made or written in another folder in the 2 seconds before the deletion, it may have
been moved to another disk, so she's asked and both files are offered.

While the question is open, whatever takes an offer's place is offered too, so an offer that's saved
stays on offer. A copy may be missed if it's saved before being offered, or is renamed and saved
between two checks. `link --replace` takes a file that isn't offered.

## Moving to a new server
Say that /srv/photos is going to a server that's mounted at /mnt/vault.

1. Copy the folder, with `rsync -aH /srv/photos/ /mnt/vault/photos/` or any other tool.
2. Add /mnt/vault/photos to folders.json, and restart the watcher. Keep /srv/photos listed for now,
   so that what staff have edited since the copy is noticed.
3. If you like, see what would happen: `catalog relocate /srv/photos /mnt/vault/photos --dry-run`.
   That takes as long as the real run, since every copy is read in full.
4. Have staff change to the new folder, and run
   `catalog relocate /srv/photos /mnt/vault/photos > outcomes.tsv`. The watcher and other commands
   carry on meanwhile. All the links are saved together at the end, so if it's stopped, run it
   again.
5. If it exits with 3, deal with the lines that don't say `linked`, as the table below suggests, and
   run it again. It then covers only what's left. Don't copy the whole folder again, since staff may
   have edited files in their new place.
6. For leftovers that you've looked at and want anyway, keep their lines in outcomes.tsv, delete the
   rest, and run `cut -f 1,3 outcomes.tsv | catalog import --replace`. That links them all or none,
   and giving one reference two different paths is a bad line.
7. Check that `catalog list` shows only retired references below /srv/photos. Take it off
   folders.json, restart the watcher, and remove the folder. Files that no reference has weren't
   checked.

If the whole of the old listed folder is gone, unlisted or out of reach, its files' last records
stand, and the same command works. So if the tracker is moving too, run `catalog scan` before you
copy CATALOG_HOME, and list just the new folder on the new machine.

`relocate` first checks every link, as `scan` does. It then covers each reference below FROM that
isn't retired, or if TO is FROM or inside it, already found below TO. A reference's *counterpart* is
the same path below TO. It prints the reference, the first of these outcomes that applies, and the
counterpart's path, with tabs between. The counts go to standard error.

| Outcome | What it means | What to do |
|-|-|-|
| `absent` | No regular file is there. Symbolic links below TO aren't followed | Copy the file |
| `unreadable` | The counterpart can't be read, or the old file can't be checked though its listed folder can be read | Mend the permissions, and run it again |
| `taken` | Another reference has that file, or one with a different file would go there too | Retire or relink the other, or undo the hard link |
| `differs` | The counterpart doesn't have the recorded contents | First find out which is later, since either may have been edited. Copy the old file again only if that's the later one. To keep the new one, see step 6 |
| `contested` | Its open question has offered a file with other contents, which may be a later version, even if that can't be found any more | Answer with `choose` or `pick` |
| `unsettled` | It would be linked, but it was relinked or retired during the run, or one of its two files changed | Run it again |
| `linked` | The reference is on its counterpart, and any question is closed. A dry run says `would link` | |

TO has to be a folder in the collection, on any disk, and may be a backup folder. FROM is compared
with the paths that `list` prints, by whole folder names, without resolving symbolic links. It exits
with 1 and links nothing if TO won't do, or no reference is covered.

## Backup folders and the trash
A folder below a listed one is *set aside* if its name, in any letter case:
- ends in `~`, `.bak`, `.backup`, `.old` or `.orig`, or
- begins with `.Trash`, or is `#recycle`, `.recycle`, `@Recycle` or `$RECYCLE.BIN`.

If a reference would go to a path with such a folder at any depth, and its recorded path has no
folder of that name, the registrar is asked instead, whether or not the watcher ran. `review` offers
the file there, and any at the old path. She may link or choose a file in such a folder, and it's
then followed as usual.

## Limits
These are the known bugs and gaps, grouped by what the registrar would see.

### A reference is on the wrong file
She isn't asked in any of these cases. The reference's `history` shows where it went, and
`link --replace` puts it right.

**With no watcher,** some changes leave the disk just as a rename, a save or a restore would.
Keeping the watcher running avoids most of them.
- An editor keeps the old version under an ordinary name, such as `version 2`, or as a hard link,
  and the document is renamed or deleted. The reference follows the old version.
- An editor leaves a backup, the document is moved away or deleted, and a new file takes its name
  within a minute of the save. The reference goes to that file. A `chmod` of the backup starts the
  minute again, and on a disk with no birth times an older file will do if it's edited.
- Two documents are saved with backups, and then swap names. Each reference is on the other's.
- A document is saved and renamed, and a copy of the old version is put in its place. The reference
  goes to the copy. With no birth times, an edit and a remount can do what the save does.
- Two references are on identical files. One file is replaced by a copy, and its folder then takes
  the place of the other's. Both references end up on that one file.

**The watcher can take an unrelated file for a save.** The likeliest is the next scan, waiting under
a draft's name such as `scan.jpg.part`. So file a scan in another folder, under an ordinary name,
and wait a few seconds before its old name is used again. The mistake is made in these cases.
- The draft is renamed straight over the document.
- The document has just been renamed within its folder, and the draft was written in the last 2
  seconds.
- The document has just been given a name like a backup's or a draft's, such as `TMP.4.jpg`. If the
  name is eight digits, such as `19210005`, any new file of the old name passes for its save.
- The document is moved to another disk, the draft was written in the last 2 seconds, and no fresh
  copy is found, so the move passes for a deletion. A copy is missed if it's outside the collection
  or in a folder that can't be read, or was finished over 2 seconds before the deletion, as in a
  large batch. It's also missed if either file is edited around the time of the move, if the copy is
  taken away at once, or if the watcher didn't see it made and that disk's change times are behind.
- A file is moved over the document from outside the collection, and is then touched.
- A folder above a listed one is renamed, and the old path is made again. Stop the watcher first.

**Watched or not,** these go wrong too.
- If the old version is kept under an ordinary name, the reference follows it when the new document
  comes over a second later, or is an older file with an ordinary name.
- A file that's outside the collection, or in a folder that can't be read, counts as gone, so a copy
  in its place passes for a restore. The watcher asks only if the file left without its folder, and
  the copy came within a second.
- When a file is deleted, its reference follows its last hard link, unless that's set aside.
- If a file is overwritten with another reference's, she's asked, even if that one had just been
  edited. But it passes for an edit if either file is edited again before a check, or if the check
  can't see the other's edit: that file can't be read, is in doubt, or was written from another
  machine.
- A copy in a snapshot or on a cloned disk passes for the original once that's gone, so keep those
  out of the listed folders. With no birth times, so does a copy that keeps its time and gets the
  freed inode.
- `relocate` can link an outdated copy. It misses an edit in the last few seconds before it saves,
  and takes a file that was moved unseen into an unreadable folder for deleted. So have staff change
  to the new folder first, and open any folder that it can't check before you remove the old one.

### The watcher is blind
What happens in these cases counts as unwatched, so a saved file may go missing, be a question, or
end up wrong as above. The watcher and the commands also have to run under one account.
- It can't see into a listed folder that has been away, even for a moment, or below a folder whose
  mode has been put right. Run `scan` afterward, or else it lasts until the next 10-minute check.
- It doesn't follow the files of an `import` until that has ended. Import while staff aren't
  working.
- If `saved/` is restored from a backup, it runs on without hearing of new links. Stop it first.
- It misses a save within a second of a move into a brand-new folder.
- When any folder is renamed over an empty one, it forgets what had yet to settle, and logs "some
  changes were missed".

### An answer is stuck or misleading
- `review` may say "the file has moved" of a file that was deleted, or that a file is in the trash
  after that has been emptied. Go by the offers, and `retire` the reference if its file is gone for
  good.
- `review` doesn't always say that an offer is another reference's file. Look for it in `list`.
- If `saved/ledger` is deleted, the catalog is empty, and `review` and `scan` exit with 0 as if all
  were well. Stop the watcher, and restore the ledger from a backup.
- A moved file is called `unreadable` if its old place can't be read. And a deleted one "hasn't
  settled" for as long as a file that can't be read has its inode. Mend the permissions, or use
  `link --replace`.
- While folders are being made or files moved several times a second, anywhere in a large
  collection, no question is asked. Run `review` again when it's quiet.
- A file whose own name is like a draft's, such as `TMP.4.txt`, goes missing if it's moved and then
  saved as vim does. Use `link --replace`, and give it an ordinary name.
- An unwatched edit that keeps the size, the time and the first, middle and last 4 KB isn't noticed.
  If that was done to an offer before the question, `review` misdescribes it and `pick` refuses it.
  Use `choose`.
- Step 6 of moving to a new server refuses the whole list if a name has an invalid byte. Leave that
  line out, and use `link --replace` for it.
- Some questions are needless, and `pick` answers them. The watcher asks about files that are
  renumbered by way of names such as `tmp1`. An unwatched save is a question if its backup gets a
  `chmod` over a minute later. So is a save that deletes the document, if a copy was made while the
  watcher was behind, or if there's an older copy and the draft pauses for over 2 seconds or takes
  over 10. A draft that's left alone for a minute no longer counts as one.

### It's slow
With 100,000 references among 200,000 small files, `where` takes about 0.1 s for a file that's in
place, `choose` or `pick` 1 s, and a save that deletes the document 2 s. A check of all the
references takes 4 s, and following, asking about or relocating all of them at once about 10 s. A
new or edited file is read in full, and so is an offer that has been renamed or given a new mode.

At that size the watcher rests at about 110 MB. It peaked at 450 MB when every file was moved, and
at 790 MB when every reference was in doubt with two offers, and all of those were then deleted.

These cases are much slower.
- `import` reads a file once for each line, so 1,500 references to one file of 100 MB take 3
  minutes.
- `scan` takes over 4 minutes if 20,000 references to identical files are in doubt and the copies on
  offer are moved. Answer the questions before moving the copies.
- `scan` takes a minute and a half after a move of 2,000 linked files that are hard links of one.
- With no watcher, a `scan` whose output isn't being read holds up the other commands, which fail
  after 2 minutes. Send its output to a file.

## What's proved
The compiler proves the promises below for every input. The proofs start from what the disk and
inotify report, so finding and reading files is only tested. So is knowing which names are those of
drafts, backups and the trash. The exact terms are in the `claim` lines in src/.

- **A reference isn't followed to a copy in another place.** It goes only to a file that the disk
  reports as the original, to one in the original's place, or to one that the watcher saw saved. If
  only copies elsewhere are found, she's asked. With no watcher, an inode number alone never moves a
  reference. Saves and restores are judged by names, times and contents, and Limits says what can
  pass for one.
- **A reference isn't followed into a backup.** It doesn't enter a set-aside folder unless its path
  had one of that name already, and it doesn't take a new name like a backup's.
- **Plain moves, saves and restores are followed,** however many copies there are elsewhere. That
  covers a move or a save that the watcher vouches for, an unwatched move of a file that has a birth
  time or is unchanged, an unwatched save with its backup beside it, and a restore. The proof
  supposes that no question is open, that no other promise here forbids it, and that nothing else
  suggests where the document is. It doesn't cover a disk that has a new device number.
- **A check never answers a question for her,** unless the file's inode and contents are back at its
  path.
- **A reference isn't followed to another's file,** or to one that has taken on another's recorded
  contents, going by the ledger as it was before the check. Nor does one check follow two references
  that differed to the same new contents. Retired references, empty contents, references that share
  a file and a file that comes back to close its own question don't count. That she's then asked,
  and that two like edits meet in one check, are only tested.
- **The watcher vouches only for the same file, or for one that took its name as a save does,** and
  for nothing once events are lost. It does keep up with a rename, a folder's move, a draft that's
  renamed over the document, and a new document made after the old one became its backup. It doesn't
  vouch for a save that deleted the document until the deletion is marked as checked. That check,
  which looks for a fresh copy, is only tested. So are which folders are watched, reading inotify's
  records, starting to follow a file, and waiting for files to settle.
- **`link`, `import`, `choose` and `pick` report a link only after a durable save** of a ledger that
  has it. That such a save survives a crash, that the lock keeps other commands out, and reading an
  import's lines are only tested.
- **`pick` links only the file that was saved with that number,** with the contents that were
  recorded for it, and `review` gives out numbers only once they're saved. A `pick` that's refused
  saves nothing. Printing each number beside its file is only tested, as is that a good `pick`
  succeeds.
- **`relocate` links a reference only to its counterpart, and only if that has the recorded
  contents.** It takes no other reference's file unless they share it, and links no reference that's
  retired or contested. The links are made in one save before any is reported, and a dry run makes
  none. Working out FROM and TO, noticing changes to files during the run, and that a reference with
  nothing in its way gets linked are only tested.
- **No save drops a reference or rewrites its history,** and a check never changes a path without
  adding to the history. The saved bytes read back as the same links, and a ledger that the disk
  refuses to read is never taken for an empty one. Refusing a damaged ledger is only tested, as is
  which links are checked and when.
- **`where` prints a path only after opening a file there** that has the recorded inode, size and
  times. It exits with 0 just when it has printed one. What `list`, `review` and `history` print is
  only tested.

At run time, the ledger's checksum is checked on every read, and writing anywhere but `saved/` is
refused.

## What's only tested
Everything else is only tested, and `stet test --thorough --scripts` runs the tests.
- The files in src/scenes/ run the program on a simulated machine, and each has one subject. They
  try a kill, a power cut and a failing disk at each step of `link`, `choose`, `pick`, `scan`,
  `import --replace` and `relocate`. They run commands at the same time, take away permissions, and
  change files while a command or the watcher is at work. They also compare random renames and saves
  with a model that allows only wrong files that Limits lists.
- The scripts in test/ run the built program on real disks, with real inotify and the tools that
  staff use. They include a queue overflow, killed commands, and collections of 20,000 references or
  more.
- slow/staff.py reorganizes a real disk at random. It takes a minute or two, and is run by hand.
