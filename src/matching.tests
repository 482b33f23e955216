import ./samples { edited, file, moved, on_device, without_birth }

const listed: List<Text> = ["/c", "/d", "/e"]

fn report() -> Sighting { file("/c/report.txt", 7, "cracked") }

// A file that was made after the report was last seen.
fn newcomer(path: Str, contents: Str = "mended") -> Sighting { file(path, 8, contents, born: 200) }

// The report, renamed just as a newcomer was made.
fn backup_at(path: Str) -> Sighting {
  var backup = moved(report(), path)
  backup.stamp.changed = newcomer(path).stamp.made()
  backup
}

// A new copy on another disk, with the report's time.
fn copy_at(path: Str, inode: Int = 9) -> Sighting {
  var made = on_device(file(path, inode, "cracked", born: 200), 2)
  made.stamp.modified = report().stamp.modified
  made
}

fn evidence_of(files: [Sighting]) -> Evidence {
  Evidence { leads: files.map(file => Lead { file }) }
}

fn verdict_on(files: [Sighting]) -> Verdict { decide(report(), none, evidence_of(files), listed) }

test "a moved and edited file is followed, and not an exact copy of it" {
  original = edited(moved(report(), "/c/1921/vase.txt"), "mended")
  expect verdict_on([copy_at("/d/report.txt"), original]) == :follow(original, :same_file)
}

test "a file goes with its folder, whatever has taken its old path" {
  original = Sighting { ..report(), path: "/d/report.txt" }
  expect verdict_on([newcomer("/c/report.txt"), original]) == :follow(original, :same_file)
}

test "a save that left a backup goes to the edited document" {
  backup = backup_at(each("/c/report.txt~", "/c/report.bak", "/c/~WRL0001.tmp"))
  saved = newcomer("/c/report.txt")
  expect verdict_on([backup, saved]) == :follow(saved, :backup_left)
}

test "a backup is never followed, even if the document is gone or isn't new" {
  backup = backup_at("/c/report.txt~")
  expect verdict_on([backup]) == :ask(:named_as_backup)
  expect verdict_on([backup, file("/c/report.txt", 8, "older")]) == :ask(:named_as_backup)
}

test "a backup that's named after another document doesn't vouch for the old name" {
  expect verdict_on([backup_at("/c/vase.txt~"), newcomer("/c/report.txt")])
    == :ask(:named_as_backup)
}

test "a file that was made long before or after the backup got its name isn't a save" {
  var backup = backup_at("/c/report.txt~")
  backup.stamp.changed = Moment.from_seconds(each(110, 5000))
  expect verdict_on([backup, newcomer("/c/report.txt")]) == :ask(:named_as_backup)
}

test "a new file at the old name may be a save, and an old one can't be" {
  original = moved(report(), "/c/first draft.txt")
  expect verdict_on([original, newcomer("/c/report.txt")]) == :ask(:name_reused)
  expect verdict_on([original, file("/c/report.txt", 8, "older")]) == :follow(original, :same_file)
}

test "a draft that was begun before the record, and finished after it, may be a save" {
  draft = edited(file("/c/report.txt", 8, "men", born: 90), "mended")
  expect verdict_on([moved(report(), "/c/version 1.txt"), draft]) == :ask(:name_reused)
}

// The file after its folder has been renamed, and its disk has been given another device number.
fn remounted(take earlier: Sighting) -> Sighting {
  earlier.path = names.rebase(earlier.path, "/c", "/d")
  earlier.folder.device = 2
  on_device(earlier, 2)
}

test "an old version isn't followed in a renamed folder on a disk that was mounted again" {
  files = [moved(report(), "/c/version 1.txt"), newcomer("/c/report.txt")]
  expect verdict_on(files.map(earlier => remounted(earlier))) == :ask(:name_reused)
}

test "on a disk that was mounted again, a folder's move is followed and a copy isn't" {
  expect verdict_on([remounted(report())]) == :follow(remounted(report()), :same_file)
  copied = newcomer("/c/report.txt", "cracked")
  expect verdict_on([remounted(copied)]) == :ask(:replaced)
  expect verdict_on([copied, remounted(newcomer("/c/report.txt"))]) == :ask(:replaced)
}

test "a different file at the same path is a question, even with the same inode" {
  expect verdict_on([file("/c/report.txt", each(7, 8), "other", born: 200)]) == :ask(:replaced)
}

test "without birth times, an inode is only a reason to ask" {
  other = without_birth(file("/c/other.txt", 7, "other"))
  expect decide(without_birth(report()), none, evidence_of([other]), listed) == :ask(:inode_alone)
}

test "a restored file keeps its reference" {
  restored = newcomer("/c/report.txt", "cracked")
  expect verdict_on([copy_at("/d/report.txt"), restored])
    == :follow(restored, :same_place_and_contents)
}

test "a copy in the file's place is a question, if an edited file elsewhere has its inode" {
  known = without_birth(report())
  files = [without_birth(newcomer("/c/report.txt", "cracked")), edited(moved(known, "/c/b"), "new")]
  expect decide(known, none, evidence_of(files), listed) == :ask(:inode_alone)
}

test "a file is restored in its moved folder, if a birth time shows that it's the same folder" {
  var known = report()
  var copied = Sighting { ..newcomer("/d/report.txt", "cracked"), folder: known.folder }
  expect verdict_on([copied]) == :follow(copied, :same_place_and_contents)

  // This may be a new folder that was given the inode of a deleted one.
  known.folder.born = none
  copied.folder.born = none
  expect decide(known, none, evidence_of([copied]), listed) == :ask(:copies)
  copied.path = known.path
  expect decide(known, none, evidence_of([copied]), listed)
    == :follow(copied, :same_place_and_contents)
}

test "a copy in another place is a question, even if it's alone and has the same name and time" {
  only = on_device(copy_at("/d/report.txt"), each(1, 2))
  expect verdict_on([only]) == :ask(:copies)
  expect verdict_on([only, copy_at("/e/report.txt", 10)]) == :ask(:copies)
}

test "a copy that's another reference's file is a question like any other" {
  taken = Lead { file: copy_at("/d/report.txt"), is_anothers_file: true }
  expect decide(report(), none, Evidence { leads: [taken] }, listed) == :ask(:copies)
}

test "a duplicate that was there all along, or that has another name or time, is a question" {
  expect verdict_on([file("/d/report.txt", 9, "cracked")]) == :ask(:copies)
  expect verdict_on([copy_at("/d/template.txt")]) == :ask(:copies)
  expect verdict_on([newcomer("/d/report.txt", "cracked")]) == :ask(:copies)
}

test "two names for the file are a question, unless one is the old name" {
  expect verdict_on([moved(report(), "/c/a"), moved(report(), "/c/b")]) == :ask(:several_names)
  expect verdict_on([moved(report(), "/c/a"), report()]) == :follow(report(), :same_file)
}

test "another reference's file or contents are never taken over" {
  taken = Lead { file: copy_at("/c/report.txt"), is_anothers_file: true }
  overwritten = Lead { file: edited(report(), "urn"), has_anothers_contents: true }
  expect decide(report(), none, Evidence { leads: [each(taken, overwritten)] }, listed)
    == :ask(:anothers)
}

test "a question stays open when only one copy is left, until the file itself is back" {
  expect decide(report(), :copies, evidence_of([copy_at("/d/report.txt")]), listed) == :ask(:copies)
  expect decide(report(), :copies, evidence_of([report()]), listed) == :follow(report(), :same_file)
}

expect verdict_on([]) == :missing

fn verdict_with(witness: Witness, files: [Sighting]) -> Verdict {
  decide(report(), none, Evidence { ..evidence_of(files), witness }, listed)
}

test "a watched save goes to the new document, whatever its backup is called" {
  saved = newcomer("/c/report.txt")
  expect verdict_with(:saved(saved.path), [moved(report(), "/c/version 1.txt"), saved])
    == :follow(saved, :watched_save)
}

test "a swap is a save only if the file had just been written" {
  var swapped = newcomer("/c/report.txt")
  expect verdict_with(:swapped(swapped.path), [swapped]) == :follow(swapped, :watched_save)
  swapped.stamp.changed += 10s
  expect verdict_with(:swapped(swapped.path), [swapped]) == :ask(:replaced)
}

test "an old file isn't a save just because it's dated in the future" {
  var swapped = each(newcomer("/c/report.txt"), without_birth(file("/c/report.txt", 8, "older")))
  swapped.stamp.changed = Moment.from_seconds(5000)
  swapped.stamp.modified = Moment.from_seconds(each(5003, 4_000_000_000))
  expect verdict_with(:swapped(swapped.path), [swapped]) == :ask(:replaced)
}

test "a download that's dated in the future is a save if it has only just been made" {
  var swapped = newcomer("/c/report.txt")
  swapped.stamp.modified = Moment.from_seconds(4_000_000_000)
  expect verdict_with(:swapped(swapped.path), [swapped]) == :follow(swapped, :watched_save)
}

test "the watcher can vouch for an edited file that has no birth time" {
  known = without_birth(report())
  now = edited(moved(known, "/c/vase.txt"), "mended")
  expect decide(
    known,
    none,
    Evidence { ..evidence_of([now]), witness: :followed(now.path) },
    listed,
  ) == :follow(now, :watched)
}

test "the watcher isn't believed against the disk" {
  expect verdict_with(:followed("/c/report.txt"), [newcomer("/c/report.txt")]) == :ask(:replaced)
  expect verdict_with(:followed("/c/report.txt~"), [moved(report(), "/c/report.txt~")])
    == :ask(:named_as_backup)
}

test "the original isn't followed once the watcher has seen its name taken" {
  witness: Witness = each(:name_taken, :displaced([]), :saved("/c/report.txt"))
  expect verdict_with(witness, [moved(report(), "/c/version 1.txt")]) == :ask(:name_reused)
}

test "a document that left sight isn't said to have lost its name if nothing took it" {
  expect verdict_with(:displaced([]), [copy_at("/d/report.txt")]) == :ask(:copies)
  expect verdict_with(:displaced([]), []) == :missing
}

test "a restore or a save doesn't take a reference into a backup folder either" {
  files: List<Sighting> = each(
    [newcomer("/c/report.txt", "cracked")],
    [backup_at("/c/report.txt~"), newcomer("/c/report.txt")],
  )

  aside = files.map(found => Sighting { ..found, path: names.rebase(found.path, "/c", "/d/c.bak") })
  expect verdict_on(aside) == :ask(:folder_set_aside)
}

test "a file in the trash that's doubtful anyway keeps its own reason" {
  binned = moved(report(), "/c/.Trash/report.txt")
  expect verdict_on([binned, newcomer("/c/report.txt")]) == :ask(:name_reused)
  overwritten = Lead { file: edited(binned, "urn"), has_anothers_contents: true }
  expect decide(report(), none, Evidence { leads: [overwritten] }, listed) == :ask(:anothers)
}

test "a file stays found in its backup folder when the listed folder gets another path" {
  (known, now) = (moved(report(), "/gone/a.bak/report.txt"), moved(report(), "/c/a.bak/report.txt"))
  expect decide(known, none, evidence_of([now]), listed) == :follow(now, :same_file)
}
