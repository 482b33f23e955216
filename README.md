# Catalog file tracker
Keeps museum catalog references attached to their photographs and reports while staff rename, move
and edit them. It runs on Linux, and only ever reads the collection.

## Running it
`stet release -o out/catalog` builds it. Give it a folder of its own, outside the collection, with a
folders.json that lists the collection's folders by their full paths.

    export CATALOG_HOME=$PWD/tracker
    mkdir -p tracker photos/pottery
    echo "{\"folders\": [\"$PWD/photos\"]}" > tracker/folders.json
    echo "a vase" > photos/pottery/vase.jpg

    catalog watch &
    catalog link 1921.4 photos/pottery/vase.jpg
    mv photos/pottery photos/ceramics
    catalog where 1921.4      # …/photos/ceramics/vase.jpg
    catalog history 1921.4    # linked, and then moved with its folder

| Command | What it does |
|-|-|
| `link REF FILE` | Ties a reference to a file. Changing it later takes `--replace` |
| `import` | Links lines of a reference, a tab and a full path from standard input, all or none |
| `where REF` | Prints the file's path, after checking that the file is there |
| `history REF` | Prints what has been recorded: when, where, and on what evidence |
| `list` | Prints every reference, its state and its last certain path |
| `review` | Prints the doubtful and missing references, with the files that each may be |
| `choose REF FILE` | Settles a doubt with one of those files |
| `retire REF` | Stops following a reference, and keeps its history |
| `scan` | Checks every link now |
| `watch` | Follows changes until it's stopped, and prints them. Restart it if folders.json changes |

Every command works with or without the watcher, but with it there are far fewer questions. The
exit code is 1 for a failure, 2 for a wrong command line or setup, and 3 if `where`, `review` or
`scan` finds a reference with no certain place. The links are all in `saved/ledger` under
CATALOG_HOME, which is the file to back up. NOTES.md says when a file is followed and when the
registrar is asked.

With 100,000 references among 200,000 small files, `where` takes 0.1 s for a file that's in place,
`choose` 1 s, a check of all of them 4 s, and following or asking about all of them at once 10 s, in
about 500 MB. A new or edited file is read in full.

## Copies
If a reference's file is gone and a copy is found in another place, the registrar is asked, whatever
the copy's name, times or disk, and whether or not the watcher ran. `review` offers the copy, and
`choose` takes it. **So a move between disks is a question too,** for each file that was moved. The
same contents in the file's own place count as a restore, unless she has been asked already.

## Limits
With no watcher, some mixes of a save and a rename leave the disk exactly as something else would.
The reference then ends up on the wrong file, with no question. Keep the watcher running to avoid
these.
- The editor kept the old version under an ordinary name, such as `version 2`, and the document was
  then renamed. That looks like a plain rename, so the reference follows the old version.
- The editor left a backup, the document was moved away, and an unrelated file made within a minute
  of the save took its name. That looks like the save, so the reference goes to the unrelated file.
- The document was saved as a new file and renamed, and a copy of the old version was put in its
  place. That looks like a restore, so the reference goes to the outdated copy.

Watched or not, two kinds of copy are taken for the file itself once it's gone.
- A copy in a snapshot or on a cloned disk, which keeps the inode number and birth time. Keep those
  out of the listed folders.
- On a disk with no birth times, a copy that keeps the file's time and is given its freed inode.

## What's proved
These hold for any evidence that the matching is given. Gathering that evidence from the disk and
from inotify is only tested, and so is knowing which names are backups'.
- Matching only ever puts a reference on a file that has the recorded inode, on one in the file's own
  place, or on one that the watcher saw saved. The inode has to have the recorded birth time, or if
  there's none, be on the same disk. So a copy in another place is never followed, within the limits
  above.
- A folder's inode number alone never takes a reference to another path. That takes the folder's
  birth time, a file with the recorded inode in that folder, or a watched save.
- If all that's found is one or more copies that have neither the file's inode nor its place, and
  the watcher saw none of them saved as the document, she's always asked.
- With no word from the watcher, an inode number never carries a reference by itself. It takes the
  birth time, the contents, or the file's own place with the original left as its backup.
- Matching never answers an open question, unless the file's inode and contents are back at its path.
- Matching never moves a reference to a new name of the kind that backups have, or to a file that the
  evidence says is another reference's.
- A watched save to a new inode goes to the new document. A watched move is followed, and so is an
  unwatched one by inode and birth time, however many copies there are in other places. These hold
  if no question is open, no other reference's file is involved, and the name isn't like a backup's.
  Restores, unwatched saves, and unwatched moves that have no birth time to go by or leave a hard
  link or a newcomer in the old place, are only tested.

And of the ledger:
- None of its operations drops a reference or rewrites history, and a verdict never changes a path
  without an entry for it, or touches a link that has changed since it was examined.
- A link isn't confirmed to the registrar until a durable save of the ledger has succeeded.

## What's only tested
- src/main.tests runs the program on a simulated machine. It tries a kill, a power cut and a failing
  disk at each step of `link`, `choose` and `scan`, runs commands at the same time, and compares
  random reorganizing with a model.
- test/run.sh uses a real disk, with a queue overflow and a killed watcher. test/copies.py makes
  copies there, test/large.py is the large collection, and slow/staff.py reorganizes at random.

At run time, the ledger's checksum is checked on every read, and writing anywhere but `saved/` is
refused.
