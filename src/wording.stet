// How links, their history and their questions are put to the registrar.
import printf
import time
import ./ledger { Entry, Event }
import ./matching { Basis, Doubt }

// Staff choose the names, so one may hold a line break or a terminal's escape.
pub fn shown(path: Str) -> Text { printf.replace_control_chars(path) }

pub fn entry_line(entry: Entry) -> Text {
  "{time.format(entry.at.round_down(1ms))}\t{shown(entry.path)}\t{event_text(entry.event)}"
}

fn event_text(event: Event) -> Text {
  match event {
    :linked => "linked by the registrar"
    :chosen => "chosen by the registrar"
    :moved(basis) => "moved or renamed ({basis_text(basis)})"
    :moved_with_folder(basis) => "moved with its folder ({basis_text(basis)})"
    :edited => "edited in place"
    :succeeded(basis) => basis_text(basis)
    :found_again(basis) => "found again ({basis_text(basis)})"
    :went_missing => "went missing"
    :questioned(doubt) => "in doubt: {doubt_text(doubt)}"
    :retired => "retired by the registrar"
  }
}

table basis_text(basis: Basis) -> Str {
  :same_file               => "matched by inode"
  :watched                 => "seen as it happened"
  :watched_save            => "saved as a new file, seen as it happened"
  :backup_left             => "saved as a new file, which left the old one as a backup"
  :same_place_and_contents => "restored, with the same contents"
  :only_copy               => "moved by copying: the only file with the same name, time and contents"
}

pub table doubt_text(doubt: Doubt) -> Str {
  :replaced      => "the file is gone, and a different one has its name"
  :name_reused   => "the file has moved, and another one has taken its name"
  :set_aside     => "the file now has the name of a backup or a draft"
  :several_names => "the file has moved, and has several names"
  :copies        => "the file is gone, and its contents are found elsewhere"
  :inode_alone   => "a different file has its inode number, which may have been reused"
  :anothers      => "the likeliest file belongs to another reference, or has its contents"
}
