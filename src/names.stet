// Paths as text. They're absolute, with links resolved and no slash at the end.

pub fn name_of(path: Str) -> Str {
  (before, after) = path.cut_last('/')
  after else before
}

pub fn folder_of(path: Str) -> Str { path.cut_last('/').0 }

// Returns the rest of `path` if it's strictly below `folder`.
pub fn below(path: Str, folder: Str) -> Str? { (try path.strip_prefix(folder)).strip_prefix("/") }

pub fn is_within(path: Str, folder: Str) -> Bool {
  path == folder or below(path, folder) is not none
}

pub fn join(folder: Str, rest: Str) -> Text {
  if rest.is_empty() { folder } else { "{folder}/{rest}" }
}

// Returns what becomes of `path` when the folder `from` is renamed to `to`.
pub fn rebase(path: Str, from: Str, to: Str) -> Text {
  if is_within(path, from) { "{to}{path[from.size..]}" } else { path }
}

const backup_endings: List<Text> = ["~", ".bak", ".backup", ".old", ".orig", "_original"]
const draft_endings: List<Text> = [".new", ".part", ".swp", ".temp", ".wbk", "___"]

// Whether editors give such a name to a draft that they're about to swap in, or to the version that
// it replaces.
pub fn is_scratch(path: Str) -> Bool {
  name = name_of(path).lower_ascii()
  backup_endings.any(ending => name.ends_with(ending))
    or draft_endings.any(ending => name.ends_with(ending))
    or name.get(0) is some('.' | '~' | '#')
    or name.starts_with("tmp")
    or name.contains(".tmp")
    or (name.starts_with("sed") and name.size == 9 and not name.has('.'))
    or (name.size == 8 and name.parse_digits(16) is not none)  // Excel's
}

// Returns the document that a backup is named after, as a.txt for a.txt.bak.
pub fn document_of(backup: Str) -> Str? {
  for ending in backup_endings {
    if backup.strip_suffix(ending) is some(document) { return document }
  }

  none
}

expect name_of("/c/a b.jpg") == "a b.jpg" and folder_of("/c/a b.jpg") == "/c"
expect below("/c/d/a", "/c") == "d/a"
expect not is_within("/coins/a", "/c")
expect rebase("/c/d/a", "/c/d", "/e") == "/e/a" and rebase("/c/da", "/c/d", "/e") == "/c/da"
expect is_scratch(each("/c/a.txt~", "/c/A.BAK", "/c/~WRL0001.tmp", "/c/.a.txt.x1", "/c/sedA1b2C3"))
expect not is_scratch(each("/c/a.txt", "/.c/a.txt", "/c/sedan.jpg", "/c/old.txt", "/c/1921.4.tif"))
expect document_of("/c/a.jpg_original") == "/c/a.jpg" and document_of("/c/a.jpg") is none
