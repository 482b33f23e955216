// How links, their history and their questions are put to the registrar.
import printf
import time
import ./ledger { Entry, Event, Link }
import ./matching { Basis, Doubt }
import ./relocation { Item, Obstacle }
import ./sighting { Sighting }

// How a link stands at the moment of asking.
pub table State | word: Str    | phrase: Str                       | needs_attention: Bool {
  found         | "found"      | "is in place"                     | false
  unsettled     | "unsettled"  | "has changed, and hasn't settled" | true
  unreadable    | "unreadable" | "can't be checked"                | true
  missing       | "missing"    | "is missing"                      | true
  in_doubt      | "in doubt"   | "is in doubt"                     | true
  retired       | "retired"    | "is retired"                      | false
}

// Staff choose the names, so one may hold a line break or a terminal's escape.
pub fn shown(path: Str) -> Text { printf.replace_control_chars(path) }

pub fn entry_line(entry: Entry) -> Text {
  "{time_text(entry.at)}\t{shown(entry.path)}\t{event_text(entry.event)}"
}

pub fn question(reference: Str, link: Link, state: State, is_numbered: Bool) -> Text {
  was = "  was     {shown(link.file.path)} ({details(link.file)})"
  :in_doubt(doubt, offers) = link.status else return "{reference} {state.phrase}\n{was}"
  var text = "{reference} {state.phrase}: {doubt_text(doubt)}\n{was}"
  for at, file in offers {
    text.add("\n  may be  ")
    if is_numbered { text.add("[{at + 1}] ") }
    text.add("{shown(file.path)} ({likeness(file, link.file)}, {details(file)})")
  }

  text
}

pub fn outcome_line(reference: Str, item: Item, linked_word: Str) -> Text {
  word = match item.outcome {
    :linked(_) => linked_word
    :left(obstacle) => obstacle.name
  }

  "{reference}\t{word}\t{shown(item.counterpart)}"
}

pub fn outcome_counts(items: Map<Text, Item>, linked_word: Str) -> Text {
  var text = "{items.count((_, item) => item.outcome is :linked(_))} {linked_word}"
  for obstacle in Obstacle.all {
    text.add(", {items.count((_, item) => item.outcome == :left(obstacle))} {obstacle.name}")
  }

  text
}

fn details(file: Sighting) -> Text {
  "{file.stamp.size.with_noun("byte", "bytes")}, modified {time_text(file.stamp.modified)}"
}

fn likeness(file: Sighting, known: Sighting) -> Str {
  match (file.is_same_file(known), file.has_contents_of(known)) {
    (true, true) => "the original"
    (true, false) => "the original with different contents"
    (false, true) => "an identical copy"
    (false, false) => "different contents"
  }
}

fn time_text(moment: Moment) -> Text { time.format(moment.round_down(1ms)) }

fn event_text(event: Event) -> Text {
  match event {
    :linked => "linked by the registrar"
    :chosen => "chosen by the registrar"
    :moved(basis) => "moved or renamed ({basis_text(basis)})"
    :moved_with_folder(basis) => "moved with its folder ({basis_text(basis)})"
    :edited => "edited in place"
    :succeeded(basis) => basis_text(basis)
    :found_again(basis) => "found again ({basis_text(basis)})"
    :went_missing => "went missing"
    :questioned(doubt) => "in doubt: {doubt_text(doubt)}"
    :retired => "retired by the registrar"
    :relocated => "relocated by the registrar"
  }
}

table basis_text(basis: Basis) -> Str {
  :same_file               => "matched by inode"
  :watched                 => "seen as it happened"
  :watched_save            => "saved as a new file, seen as it happened"
  :backup_left             => "saved as a new file, which left the old one as a backup"
  :same_place_and_contents => "restored, with the same contents"
  :only_copy               => "moved by copying: the only file with the same name, time and contents"
}

table doubt_text(doubt: Doubt) -> Str {
  :replaced         => "the file is gone, and a different one has its name"
  :name_reused      => "the file has moved, and another one has taken its name"
  :named_as_backup  => "the file now has the name of a backup or a draft"
  :several_names    => "the file has moved, and has several names"
  :copies           => "the file is gone, and its contents are found elsewhere"
  :inode_alone      => "a different file has its inode number, which may have been reused"
  :anothers         => "the likeliest file belongs to another reference, or has its contents"
  :folder_set_aside => "the file is now in a backup folder or the trash"
}
