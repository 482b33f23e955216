# Notes

## Open questions
- **A save that nobody watched, and that left no backup.** All that can be seen afterward is a new
  file at the old name, just as if the document had been deleted and its name given to another.
  Reports made from one template look alike, so similar contents wouldn't settle it either. The
  registrar is asked, and the new file is offered to her.
- **A lone identical copy.** The spec gives her the choice between two copies, and doesn't say what
  to do with one. It's followed only if it looks like a restore or a move between disks (see below).
  So a reference whose file is gone can go to a byte-for-byte copy that was made for another purpose.
- **An unwatched save combined with a rename** can leave the disk exactly as something else would,
  and then rule 1 or 4 can break. Asking would mean asking about every unwatched rename or backup.
  - If the backup has an ordinary name, such as `version 2`, and the document was also renamed, it
    looks like a plain rename. The reference follows the original, which is the old version.
  - If the document was moved away, and an unrelated file made within a minute of the save took its
    name, that file looks like the saved document.

## What must always hold
1. A reference never slides silently onto the wrong file.
2. A reused inode number never moves a reference by itself.
3. When two files are equally plausible, the registrar chooses. Nothing chooses for her later.
4. After a save, the reference is on the edited document and never on its backup.
5. A link that she was told is confirmed survives any crash, and so does its history.
6. A reference follows its file through renames and folder moves, whether or not they were watched.
7. The collection is only ever read.

## Other rules
Following a file
- A file is the same one if its inode and birth time match. On a disk with no birth times, it takes
  the inode, size, time and contents, or the watcher's having seen what happened.
- A file's *place* is its path, or its name in its folder wherever that folder has gone.
- The watcher takes these for a save: a new file with a draft's name is renamed over the document;
  the document gets a backup's name and a new one is made; or a new file is renamed over it within
  2 seconds of being written. Deleting a file and making another of that name isn't a save.
- Unwatched, a save is recognized if the original is beside the new file as its backup, and was set
  aside within a minute of the new file's making. src/names.stet lists the names of drafts and backups.
- If the file is gone, one with the same contents in its place counts as a restore.
- Failing that, a copy is followed only if it's the only one, is new, has the same name and time, no
  other reference has those contents, and the whole collection could be read.
- Several references may share a file. Symbolic links inside the collection aren't followed.

Asking
- She's asked if a file is renamed like a backup with no new document, or is overwritten with the
  contents of another reference's file.
- A question stays open until she answers, or the file is back unchanged at its path. Its candidates
  are kept up to date, and include at most 20 identical copies. Empty files don't count as copies.
- A missing file is sought again whenever the collection changes. If a file or one of the listed
  folders can't be read at all, its links are left as they are.

Timing
- Nothing is decided until a file has been left alone for a second, or 10 while it has a backup's
  name. History has one step for all that happened in that time, dated when it was noticed, in UTC.
- A command waits up to 15 seconds for files to settle, and up to 2 minutes for a busy watcher.
- The watcher checks every link when it starts, after an overflow, and every 10 minutes, which is how
  it notices mounts and changes made from other machines. Only one watcher can run.

The ledger
- A damaged ledger is reported, and never overwritten. If the watcher can't save, it keeps trying.
- A reference can't be empty, have control characters, or begin or end with a space.
- `where` prints a path's exact bytes. Other commands replace control characters and invalid bytes.
