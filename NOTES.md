# Notes

## Open questions
- **A save that nobody watched, and that left no backup.** All that can be seen afterward is a new
  file at the old name, just as if the document had been deleted and its name given to another.
  Reports made from one template look alike, so similar contents wouldn't settle it either. The
  registrar is asked, and the new file is offered to her.
- **A lone identical copy.** The spec gives her the choice between two copies, and doesn't say what
  to do with one. It's followed only if it looks like a move between disks (see below).

## What must always hold
1. A reference never slides silently onto the wrong file.
2. A reused inode number never moves a reference by itself.
3. When two files are equally plausible, the registrar chooses. Nothing chooses for her later.
4. After a save, the reference is on the edited document and never on its backup.
5. A link that she was told is confirmed survives any crash, and so does its history.
6. A reference follows its file through renames and folder moves, whether or not they were watched.
7. The collection is only ever read.
