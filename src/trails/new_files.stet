// The files that the watcher has lately seen made. Any of them may be an editor's draft.
import ../matching { longest_save, longest_swap }
import ../names
import ../watcher { Heard }

// It's a *draft* if it has a draft's name, and *fresh* if it has just been written.
pub data NewFile { made_in_turn: Int, last_write: Heard }

// Where a file came from when it took a name.
pub type Source =
  | created         // It was made under that name.
  | draft(NewFile)  // It was just made, under a name such as editors use.
  | recent          // It was just made, under some other name.
  | suspect         // It's named like a draft, but wasn't seen to be made just now.
  | outside
  | existing

pub type NewFiles {
  pub readonly by_path: Map<Text, NewFile> = Map(),
  // The scratch name that an ordinary file last took, as when names are swapped.
  parked: Text? = none,
}

pub fn NewFile.age_at(self, now: MonotonicTime) -> Duration { now - @last_write.at }
pub fn NewFile.is_fresh_at(self, now: MonotonicTime) -> Bool { @age_at(now) <= longest_swap }

pub fn NewFiles.new() -> NewFiles { NewFiles {} }

// Says what the file at `from` is, when it takes the name `to`. It mustn't be on a trail.
pub fn NewFiles.source_of(self, from: Str, to: Str, now: MonotonicTime) -> Source {
  if @by_path.get(from) is some(file) {
    if names.is_scratch(from) or names.adds_suffix_to(from, to) { return :draft(file) }
    if file.is_fresh_at(now) { return :recent }
  }

  if names.is_suspected_draft_of(from, to) and @parked != from { :suspect } else { :existing }
}

pub fn NewFiles.note_creation(edit self, path: Str, turn: Int, heard: Heard) {
  @by_path[path] = NewFile { made_in_turn: turn, last_write: heard }
}

pub fn NewFiles.note_write(edit self, path: Str, heard: Heard) {
  if edit @by_path.get(path) is some(file) { file.last_write = heard }
}

// Only a draft that goes to another scratch name is still new.
pub fn NewFiles.note_rename(edit self, from: Str, to: Str, source: Source) {
  @forget(to)
  if @by_path.swap_remove(from) is some(file) and source is :draft(_) and names.is_scratch(to) {
    @by_path[to] = file
  }

  if @parked == from { @parked = none }
  if source is :existing | :recent and names.is_scratch(to) { @parked = to }
}

pub fn NewFiles.rebase(edit self, from: Str, to: Str) {
  for name in @by_path.keys().filter(name => names.is_within(name, from)) {
    @by_path[names.rebase(name, from, to)] = @by_path.swap_remove(name) else panic("it's listed")
  }
}

pub fn NewFiles.forget(edit self, path: Str) { _ = @by_path.swap_remove(path) }

pub fn NewFiles.forget_within(edit self, folder: Str) {
  @by_path.retain((name, _) => not names.is_within(name, folder))
}

pub fn NewFiles.forget_abandoned(edit self, now: MonotonicTime) {
  @by_path.retain((_, file) => file.age_at(now) <= longest_save)
}
