// Paths as text. They're absolute, with links resolved and no slash at the end.

pub fn name_of(path: Str) -> Str {
  (before, after) = path.cut_last('/')
  after else before
}

pub fn folder_of(path: Str) -> Str { path.cut_last('/').0 }

// Returns the rest of `path` if it's strictly below `folder`.
pub fn below(path: Str, folder: Str) -> Str? { (try path.strip_prefix(folder)).strip_prefix("/") }

pub fn is_within(path: Str, folder: Str) -> Bool {
  path == folder or below(path, folder) is not none
}

pub fn join(folder: Str, rest: Str) -> Text {
  if rest.is_empty() { folder } else { "{folder}/{rest}" }
}

// Returns what becomes of `path` when the folder `from` is renamed to `to`.
pub fn rebase(path: Str, from: Str, to: Str) -> Text {
  if is_within(path, from) { "{to}{path[from.size..]}" } else { path }
}

// Works out any `.` and `..` in a full path, from its text alone. The root comes out empty.
pub fn normalized(path: Str) -> Text {
  var result = ""
  for name in path.split('/') {
    if name == ".." {
      result.truncate(folder_of(result).size)
    } else if name is not "" | "." {
      result.add("/{name}")
    }
  }

  result
}

// Which test of a file's name to use:
//
//   To know whether it's            Use
//   any draft or backup at all      is_scratch
//   a document's draft, for a save  is_scratch or adds_suffix_to
//   its draft, for a question       is_suspected_draft_of
//   its backup, found by a search   is_scratch and is_backup_beside
//   its backup, seen being renamed  is_backup_in_any_folder

const backup_endings: List<Text> = ["~", ".bak", ".backup", ".old", ".orig", "_original"]
const draft_endings: List<Text> = [".new", ".part", ".swp", ".temp", ".wbk", "___"]

// Whether editors give such a name to a draft that they're about to swap in, or to the version that
// it replaces.
pub fn is_scratch(path: Str) -> Bool {
  name = name_of(path).lower_ascii()
  backup_endings.any(ending => name.ends_with(ending))
    or draft_endings.any(ending => name.ends_with(ending))
    or name.get(0) is some('.' | '~' | '#')
    or name.starts_with("tmp")
    or name.contains(".tmp")
    or (name.starts_with("sed") and name.size == 9 and not name.has('.'))
    or is_excels(name)
}

// Whether `path` is `document` with a suffix, as a.txt.bak and a.txt.Xq3f are.
pub fn adds_suffix_to(path: Str, document: Str) -> Bool {
  suffix = path.strip_prefix(document) else return false
  suffix.get(0) is some('.' | '~' | '_') and not suffix.has('/')
}

// Returns each path that `path` adds a suffix to.
pub fn stems_of(path: Str) -> List<Text> {
  var stems = List<Text>()
  for end in path.size - name_of(path).size..path.size {
    if path[end] is '.' | '~' | '_' { stems.push(path[..end]) }
  }

  stems
}

// Whether its name or its folder's suggests that `path` is a draft of `document`. It's too loose
// for anything but a reason to ask.
pub fn is_suspected_draft_of(path: Str, document: Str) -> Bool {
  is_scratch(path)
    or path.starts_with(document)
    or (folder_of(path) != folder_of(document) and is_scratch(folder_of(path)))
}

// Whether a file with a scratch name can be the backup of this document and of no other. A search
// has only the names to go by, so it has to be in the document's folder.
pub fn is_backup_beside(backup: Str, document: Str) -> Bool {
  name = name_of(backup).lower_ascii()
  is_words_or_excels = (name.starts_with("~") and name.ends_with(".tmp")) or is_excels(name)
  folder_of(backup) == folder_of(document)
    and (adds_suffix_to(backup, document)
      or backup == "{document.cut_last('.').0}.bak"
      or is_words_or_excels)
}

// Whether a document that was seen to be renamed has become its own backup. It's known to be the
// same file, so it may also be hidden or in another folder.
pub fn is_backup_in_any_folder(backup: Str, document: Str) -> Bool {
  (name, original) = (name_of(backup), "/{name_of(document)}")
  is_scratch(backup)
    and name != name_of(document)
    and (is_backup_beside("/{name}", original)
      or is_backup_beside("/{name.trim_prefix(".")}", original))
}

fn is_excels(name: Str) -> Bool { name.size == 8 and name.parse_digits(16) is not none }

// Returns the document that a backup is named after, as a.txt for a.txt.bak.
pub fn document_of(backup: Str) -> Str? {
  for ending in backup_endings {
    if backup.strip_suffix(ending) is some(document) { return document }
  }

  none
}

const backup_folder_endings: List<Text> = ["~", ".bak", ".backup", ".old", ".orig"]
const recycle_bins: List<Text> = ["#recycle", ".recycle", "@recycle", "$recycle.bin"]

// Whether a folder of this name is a backup or the trash.
pub fn is_set_aside_folder(name: Str) -> Bool {
  lower = name.lower_ascii()
  backup_folder_endings.any(ending => lower.ends_with(ending))
    or lower.starts_with(".trash")
    or recycle_bins.has(lower)
}

// Returns the names of the folders between a file and the one of `tops` that it's below. If it's
// below none, as after folders.json has changed, that's all of its folders.
pub fn folders_above(path: Str, tops: [Text]) -> List<Text> {
  inner = if tops.first_where(top => is_within(path, top)) is some(top) {
    path.trim_prefix(top)
  } else {
    path
  }

  folder_of(inner).split('/').filter(name => not name.is_empty()).map(name => copy name)
}

expect name_of("/c/a b.jpg") == "a b.jpg" and folder_of("/c/a b.jpg") == "/c"
expect below("/c/d/a", "/c") == "d/a"
expect not is_within("/coins/a", "/c")
expect rebase("/c/d/a", "/c/d", "/e") == "/e/a" and rebase("/c/da", "/c/d", "/e") == "/c/da"
expect normalized(each("/c/d", "/c/d/", "//c/./d/.", "/c/e/../d", "/../c/d/e/..")) == "/c/d"
expect normalized(each("/", "/c/..")) == "" and normalized("/c/...") == "/c/..."
expect is_scratch(each("/c/a.txt~", "/c/A.BAK", "/c/~WRL0001.tmp", "/c/.a.txt.x1", "/c/sedA1b2C3"))
expect not is_scratch(each("/c/a.txt", "/.c/a.txt", "/c/sedan.jpg", "/c/old.txt", "/c/1921.4.tif"))
expect stems_of("/c.d/é_1.txt.Xq3f") == ["/c.d/é", "/c.d/é_1", "/c.d/é_1.txt"]
expect document_of("/c/a.jpg_original") == "/c/a.jpg" and document_of("/c/a.jpg") is none
expect is_backup_beside(each("/c/a.txt~", "/c/a.txt.~1~", "/c/a.bak", "/c/~WRL1.tmp"), "/c/a.txt")

expect not is_backup_beside(
  each("/c/b.txt~", "/d/a.txt~", "/c/a.txt2~", "/c/a.txt_/b~"),
  "/c/a.txt",
)

expect is_backup_in_any_folder(each("/d/a.txt~", "/c/.a.txt.old", "/c/~WRL1.tmp"), "/c/a.txt")
expect not is_backup_in_any_folder(each("/c/b.txt~", "/c/TMP.4.txt", "/c/#1 a.txt"), "/c/a.txt")
expect not is_backup_in_any_folder("/d/19210004", "/c/19210004")
expect is_set_aside_folder(each("a~", "a.bak", "a.Backup", "a.OLD", "a.orig", ".bak", "~"))
expect is_set_aside_folder(each(".Trash", ".Trash-1000", ".trashes", "#recycle", "#Recycle"))
expect is_set_aside_folder(each(".recycle", "@Recycle", "$RECYCLE.BIN", "$Recycle.Bin"))
expect not is_set_aside_folder(each("tmp", "20270106", "scans_original", "old", "Trash pit finds"))
expect not is_set_aside_folder(each("~a", "a.bak.d", "gold", "a.Trash", "#recycled", "a#recycle"))
expect folders_above("/c.old/d/e/a~", ["/c", "/c.old"]) == ["d", "e"]
expect folders_above("/c.old/a~", ["/c.old"]).is_empty()
expect folders_above("/c/d/a", ["/e"]) == ["c", "d"]
