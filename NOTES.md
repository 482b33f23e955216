# Notes

## What must always hold
1. A reference never slides silently onto the wrong file. It goes to a copy in another place, or into
   a backup folder or the trash, only if the registrar chooses that.
2. A reused inode number never moves a reference by itself.
3. When two files are equally plausible, the registrar chooses. Nothing chooses for her later.
4. After a save, the reference is on the edited document and never on its backup. A watched save that
   deletes the document before it renames the draft raises no question.
5. A reference follows its file through renames and folder moves on its own disk without a question,
   whether or not they were watched, and however many copies the file has elsewhere.
6. An unchanged document that's moved to an ordinary name in another folder of the collection, on any
   disk, never loses its reference to a waiting draft without a question.
7. References with different contents are never later found with the same, unless empty or chosen.
8. A link that any command has printed as made survives any crash, and so does its history. A crash
   leaves all of a `relocate`'s links or none.
9. `relocate` puts a reference only on its own counterpart, only if that has exactly the recorded
   contents, and never if its open question has offered other contents. Every other reference stays
   as `scan` would leave it.
10. `pick` links only the file that `review` last printed with that number, with the contents that it
    described, however the offers have changed since. One that's refused links nothing, and leaves
    the question open.
11. The collection is only ever read.
12. A stray file among the requests, or the loss of their folder, never stops the watcher.

README.md says which folders are backups or the trash, and its Limits say where the program falls
short of these rules. Rules 4 and 5 give way to rule 1 for those folders, and rule 4 gives way to
rule 6. Rule 5 also gives way where a move may have been part of a save, to a question that's open
already, and where the file can't be read in its new place.

## Other rules
Following a file
- A file is the same one if its inode and birth time match. On a disk with no birth times, it takes
  the inode, size, time and contents, or the watcher's having seen what happened.
- A file's *place* is its path, or its name in its folder wherever that folder has gone.
- If the file is gone, one with the same contents in its place counts as a restore. On a disk with
  no birth times it has to be at the same path, since another folder may have reused the inode,
  and it's a question if a file elsewhere has the old inode, since that may be the edited original.
  So it is on any disk if the watcher saw the copy arrive while the document had another name,
  or within a second of its being moved out of sight.
- Several references may share a file. Symbolic links inside the collection aren't followed.

Saves
- The watcher takes these for a save: a new file with a draft's name is renamed over the document;
  the document is named as its own backup and a new one is made; or a new file is renamed over it
  within 2 seconds of being made or written, for which a date in the future doesn't count. Deleting
  a file and making another of that name isn't a save.
- A draft that was waiting when the document left its name is a save too, if the document left for a
  backup's or a draft's name, or stayed in its folder and the draft was written in the last 2 seconds.
  Otherwise she's asked, and both are offered. A file that keeps its name hasn't taken a backup's.
- Unwatched, a save is recognized if the new file was made since the record, and the original is
  beside it as its backup, and became one within a minute of its making. src/names.stet lists the
  names of drafts and backups.
- An unwatched save that leaves no backup is a question, and the new file is offered. It looks just
  as if the document had been deleted and its name given to another.

Saves that delete the document
- A document that the watcher sees deleted has stayed in its folder. The draft has to take the last
  name that it had, other than a backup's or a draft's.
- A deleted document waits up to 10 seconds, while a draft that was waiting has been written in the
  last 2. A slower save is still followed though the document has gone missing, unless it has a copy or
  a hard link, and so has been asked about or followed meanwhile.
- A fresh copy in another folder is a question even if the deletion was under a backup's name. A copy
  is also fresh if it or a folder above it was touched or moved in the 2 seconds before the deletion,
  or before the watcher has looked. If a fresh file has the right size but can't be read, she's asked
  too, and it's offered once it can be.
- A fresh empty file counts as the copy of an empty document, for the sake of rule 6. Empty files
  count as copies nowhere else.

Asking
- She's asked if a file is renamed like a backup with no new document.
- If one check finds that references which differed have the same new contents, she's asked about
  each that changed. One that's in doubt counts with the contents of an offer that's its original or
  has its place. References that share a file raise no question, and nor do those whose last records
  were identical or empty. If a check comes between two like edits, the second is a question.
- She's asked if a renamed file's old name goes to what may be an editor's draft. Watched, that's a
  new file or one named like a draft, or any file if the new name only adds to the old, as `a.txt.1`
  does. Unwatched, it's one that may have been made or written since the record. The file is offered
  where the watcher last saw it. A symbolic link that's left in its place at once is a question too.
- A set-aside folder's name is compared exactly with those in the recorded path, so a move from
  `a.bak` to `a.BAK` is a question. If the recorded path is no longer below a listed folder, all of
  its folders count.
- A question's offers are kept up to date, and include at most 20 identical copies, besides one that
  the document may just have been moved to.
- The place where an offer was last seen counts even after it has stood empty. It stops counting once a
  check has seen the offer renamed, unless the new name may be a backup's or a draft's. An offer that's
  been made unreadable stays as it was, with a warning.
- A missing file is sought again whenever the collection changes. If a file or one of the listed
  folders can't be read at all, its links are left as they are. A file that's moved unwatched into a
  folder that can't be read is missing until it can be, and a copy that can't be read isn't offered.
- What happens below a folder that the watcher couldn't list counts as unwatched, until about a
  second after the folder can be read.
- While a listed folder is out of reach, a link that's under none of the others is left as it is.

Answering by number
- `pick` refuses a file that's no longer offered. A new mode doesn't count as a change, and a new time
  alone counts only on a disk with no birth times. `choose` takes an offer that was edited in place,
  given a birth time.
- Unlike `choose`, a `pick` that's repeated exits with 1, since the reference isn't in doubt.
- `N` is digits alone, and may begin with zeros. However large it is, it's not a wrong command line.
- If `review` can't save its numbers, it says so and prints the offers without them.

Timing
- Nothing is decided until a file has been left alone for a second, or 10 while it has a backup's
  name or one that adds to its old name. History has one step for all that happened in that time,
  dated when it was noticed, in UTC.
- An edit also waits while another reference's file that looks the same has yet to settle.
- A loss, a question, a restore, an unwatched save or one that deleted the document waits for a search
  during which no folder was made or moved, and no existing file was moved.
- A command waits up to 15 seconds for files to settle, and up to 2 minutes for a busy watcher.
- The watcher checks every link when it starts, after an overflow, and every 10 minutes, which is how
  it notices mounts and changes made from other machines. Only one watcher can run.

Relocating a folder
- Symbolic links in `TO` itself are resolved, as they are for `link`. In `FROM`, `.` and `..` are
  worked out from the text alone.
- A reference is also `unsettled` if its counterpart is written to while it's read, or if the first
  check couldn't record a change to its old file, so that `list` calls it unsettled too.
- An old file that's deleted or moved during the run has changed. One whose listed folder goes out of
  reach hasn't. For a reference in doubt, the old file is whatever is at its recorded path, and any
  offered file that is the original or has its place.
- A reference is `unreadable` if its old file can't be opened when the run ends, unless it's `absent`.
  So is one in doubt if an offer below `FROM` can't be, since that may be a later version too.
- A `link` that changes nothing doesn't count as relinking.
- A reference is `taken` or `contested` if that's so when the run starts or when it saves.

Linking
- Repeating a link changes nothing, except that `link --replace` records contents that have changed.
- An import may repeat a line, and the listed and real paths of a file count as one.
- A reference can't be empty, have control characters, or begin or end with a space.

The requests that commands leave for the watcher
- Anything else in saved/requests is left alone. If the folder is lost, it's made again, and the
  commands that were waiting ask again. If it can't be used, the watcher says so and keeps trying.
- The watcher exits with 1 if the whole of saved/ is lost, since its locks are in there.

The ledger
- A damaged ledger is reported, and never overwritten. If a running watcher can't read or save it,
  it keeps trying.
- `where` prints a path's exact bytes. Other commands replace control characters and invalid bytes.
