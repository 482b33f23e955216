// Paths as text. They're absolute, with links resolved and no slash at the end.

pub fn name_of(path: Str) -> Str {
  (before, after) = path.cut_last('/')
  after else before
}

pub fn folder_of(path: Str) -> Str { path.cut_last('/').0 }

// Returns the rest of `path` if it's strictly below `folder`.
pub fn below(path: Str, folder: Str) -> Str? { (try path.strip_prefix(folder)).strip_prefix("/") }

pub fn is_within(path: Str, folder: Str) -> Bool {
  path == folder or below(path, folder) is not none
}

expect name_of("/c/a b.jpg") == "a b.jpg" and folder_of("/c/a b.jpg") == "/c"
expect below("/c/d/a", "/c") == "d/a"
expect not is_within("/coins/a", "/c")
