// One document's trail: where the watcher has seen it go, and how sure that is.
import ../matching { Witness, longest_swap }
import ../names
import ../trails { is_fitting_role, may_have_been_saved }
import ../watcher { Heard }
import ./new_files { NewFile, Source }

// How sure it is that the file at the end of a trail is the document, from most sure to least.
pub type Standing =
  | untouched
  | followed    // It's the same file, which has been moved or written to.
  | saved       // An editor put it there.
  | heard_late  // The same if the draft was fresh, but the watcher was too far behind to tell.
  | swapped     // It was just made under an ordinary name, and then took the document's.
  | imported    // It took the document's name from outside the collection.
  | unknown     // The watcher has lost track, and a search has to find the document.
  | doubted     // It may be another file, as when that takes the name but not as a save does.

// Where the trail ends: at a file, or at the path from which that was deleted or moved out of
// sight.
pub type Whereabouts = at(Text) | deleted(Text) | moved_out(Text)

// Whether the document may live on somewhere else, whatever takes its name.
pub type Elsewhere = no_sign | somewhere | last_seen_at(Text)

pub type Trail {
  pub readonly whereabouts: Whereabouts,
  pub readonly standing: Standing = :untouched,
  pub readonly elsewhere: Elsewhere = :no_sign,
  pub readonly is_written: Bool = false,

  // The names that it has left, where an editor may yet put a new one, and when it left the last.
  pub readonly vacated: List<Text> = [],
  pub readonly vacated_in_turn: Int = 0,

  // Those that have yet to be told from a move to another disk.
  pub readonly deletions: List<Deletion> = [],
}

// The document was deleted between these times, and `folder` is where it had its own name.
pub data Deletion { folder: Text, earliest: MonotonicTime, latest: MonotonicTime }

// What a file is to the document, when it takes a name.
pub type Role =
  | bystander            // It has nothing to do with it.
  | successor(Standing)  // It's the document's new version, as surely as this.
  | rival                // There's no telling, so the trail goes to it and is doubted.

pub fn Trail.new(path: Str) -> Trail { Trail { whereabouts: :at(path) } }

fn Whereabouts.last_path(self) -> Str {
  match self {
    :at(path) | :deleted(path) | :moved_out(path) => path
  }
}

pub fn Trail.path(self) -> Str? {
  if @whereabouts is :at(path) { path } else { none }
}

pub fn Trail.is_at(self, path: Str) -> Bool { @whereabouts is :at(now) and now == path }

pub fn Trail.names(self) -> List<Text> {
  if @whereabouts is :at(path) { @vacated + [path] } else { @vacated }
}

pub fn Trail.witness(self) -> Witness {
  match (@standing, @path()) {
    (:untouched | :unknown, _) | (:followed, none) => :nothing
    (:followed, some(path)) => :followed(path)
    (:saved, some(path)) if @deletions.is_empty() => :saved(path)
    (:heard_late | :swapped | :imported, some(path)) if @deletions.is_empty() => :swapped(path)
    else => @witness_of_doubt()
  }
}

fn Trail.witness_of_doubt(self) -> Witness {
  ends: List<Text> = if @whereabouts is :at(path) { [path] } else { [] }
  match @elsewhere {
    :no_sign => :name_taken
    :somewhere => :displaced(ends)
    :last_seen_at(path) => :displaced([path] + ends)
  }
}

fn Trail.has_taken_scratch_name(self) -> Bool {
  @whereabouts is :at(path) and names.is_scratch(path) and not @vacated.is_empty()
}

// A name such as a.txt.1 is followed in the end, but only if nothing takes the old one first.
pub fn Trail.may_be_backup(self) -> Bool {
  @has_taken_scratch_name()
    or (@whereabouts is :at(path)
      and @vacated.last() is some(earlier)
      and path.starts_with(earlier))
}

pub fn Trail.note_write(edit self) {
  @rewrite(:followed)
  @is_written = true
}

pub fn Trail.note_rename(edit self, to: Str, turn: Int) {
  @leave_for(:at(to), turn)
  @vacated.retain(name => name != to)
}

pub fn Trail.note_deletion(edit self, path: Str, turn: Int, heard: Heard) {
  @leave_for(:deleted(path), turn)
  folder = names.folder_of(@vacated.last() else path)
  @deletions.push(Deletion { folder, earliest: heard.at - heard.lag, latest: heard.at })
}

pub fn Trail.note_move_out(edit self, path: Str, turn: Int) {
  @leave_for(:moved_out(path), turn)
  @note_sign(:somewhere)
}

// An editor won't put the new document under the name of a backup, so that one isn't remembered.
fn Trail.leave_for(edit self, take next: Whereabouts, turn: Int) {
  if not @has_taken_scratch_name() {
    @vacated.push(@path() else panic("it was just seen to leave"))
    @vacated_in_turn = turn
  }

  @whereabouts = next
  @lower(:followed)
}

pub fn Trail.rebase(edit self, from: Str, to: Str) {
  @whereabouts = match @whereabouts {
    :at(path) => :at(names.rebase(path, from, to))
    :deleted(path) => :deleted(names.rebase(path, from, to))
    :moved_out(path) => :moved_out(names.rebase(path, from, to))
  }

  if @elsewhere is :last_seen_at(path) { @elsewhere = :last_seen_at(names.rebase(path, from, to)) }
  @deletions = @deletions.map(one => Deletion { ..one, folder: names.rebase(one.folder, from, to) })
  @vacated = @vacated.map(path => names.rebase(path, from, to))
  @lower(:followed)
}

pub fn Trail.lose_sight(edit self) {
  @lower(if @standing is :untouched | :followed { :unknown } else { :doubted })
}

// With no sign that the document was moved to another disk, its deletions were just that.
pub fn Trail.resolve_deletions(edit self, elsewhere: Elsewhere) {
  if elsewhere is :no_sign {
    @deletions = []
  } else {
    @lower(:doubted)
    @note_sign(elsewhere)
  }
}

// Another file has taken the name `path`.
pub fn Trail.meet(edit self, path: Str, source: Source, heard: Heard) {
  // If the trail is drawn from the document to a doubtful file, that's remembered.
  claim if old @standing is not :imported | :doubted and @standing is :doubted {
    if old @whereabouts is :at(earlier) and earlier != path { @elsewhere is not :no_sign }
  }

  match @role_of(path, source, heard) {
    :bystander => @vacated.retain(name => name != path)
    :successor(standing) => @pass_to(path, standing)
    :rival => {
      @note_sign(@sign_against(path, source))
      @pass_to(path, :doubted)
    }
  }
}

fn Trail.role_of(self, path: Str, source: Source, heard: Heard) -> Role {
  claim is_fitting_role(result, self, path, source, heard)

  if not (@is_at(path) or @vacated.has(path)) { return :bystander }
  is_expected = @is_at(path) or @has_become_backup_of(path)
  match source {
    :existing if @is_renamed_from(path) => :bystander
    _ if @standing is :unknown => :rival
    :created if is_expected and not @is_at(path) => :successor(:saved)
    :draft(_) if is_expected => :successor(:saved)
    :draft(draft) if @was_awaited_by(draft, path) => @role_of_waiting(draft, path, heard)
    :recent if is_expected => :successor(:swapped)
    :outside if is_expected => :successor(:imported)
    else => :rival
  }
}

fn Trail.has_become_backup_of(self, path: Str) -> Bool {
  @vacated.last() == path
    and @whereabouts is :at(backup)
    and names.is_backup_in_any_folder(backup, path)
}

// Whether the document is in sight under another name, and one that no backup would have.
fn Trail.is_renamed_from(self, path: Str) -> Bool {
  @whereabouts is :at(now) and now != path and not @may_be_backup()
}

// Whether the draft was there already when the document left `path`.
fn Trail.was_awaited_by(self, draft: NewFile, path: Str) -> Bool {
  @vacated.last() == path and draft.made_in_turn < @vacated_in_turn
}

// An editor writes its draft before it moves the document away, whatever it calls the backup. But
// the next scan may be waiting too, while staff file the last.
fn Trail.role_of_waiting(self, draft: NewFile, path: Str, renamed: Heard) -> Role {
  spec waited = renamed.at - draft.last_write.at
  claim result is :successor(:saved | :heard_late) | :rival
  claim if result is :successor(:saved) and draft.last_write.lag >= 0s {
    may_have_been_saved(self, path, waited, 0s)
  }

  claim (result is not :rival) == may_have_been_saved(self, path, waited, renamed.lag)

  last = @whereabouts.last_path()
  if names.is_scratch(last) and names.name_of(last) != names.name_of(path) {
    return :successor(:saved)
  }

  has_stayed = @whereabouts is not :moved_out(_) and names.folder_of(last) == names.folder_of(path)
  age = draft.age_at(renamed.at)
  least_age = if @whereabouts is :deleted(_) { age - renamed.lag } else { age }
  if not has_stayed or least_age > longest_swap { return :rival }

  // If the watcher was behind, only the file's own times can say how long it waited.
  :successor(if age + draft.last_write.lag <= longest_swap { :saved } else { :heard_late })
}

// What suggests that the document is elsewhere, and isn't the rival that has taken `path`.
fn Trail.sign_against(self, path: Str, source: Source) -> Elsewhere {
  if @whereabouts is :at(now) and now != path { return :last_seen_at(now) }

  // It may have made way for the draft by moving to another disk, which looks like a deletion.
  if source is :draft(draft) and @was_awaited_by(draft, path) { :somewhere } else { :no_sign }
}

fn Trail.pass_to(edit self, path: Str, standing: Standing) {
  @rewrite(standing)
  @whereabouts = :at(path)
  @vacated = []
}

// A standing never gets surer.
pub fn Trail.lower(edit self, standing: Standing) {
  if Int(standing) > Int(@standing) { @standing = standing }
}

// An imported file is judged by its times, so there's no telling once they've been overwritten.
fn Trail.rewrite(edit self, standing: Standing) {
  @lower(if @standing is :imported { :doubted } else { standing })
}

// Takes note of a sign that the document is elsewhere. The first place that's known is kept.
pub fn Trail.note_sign(edit self, take sign: Elsewhere) {
  if @elsewhere is not :last_seen_at(_) and sign is not :no_sign { @elsewhere = sign }
}
