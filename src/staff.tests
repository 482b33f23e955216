// Staff reorganize at random, while a model remembers where each document really is.
import io
import server/scenarios { HostProcess, main_host, read_file, run_command, start_command, wait }

pub type Place = Int where 0 <= it < 6

pub type Editor = in_place | swaps_draft_in | sets_backup_aside | keeps_versions | exchanges

pub type Step =
  | rename(Place, Place)
  | rename_folder(Place)
  | save(Place, Editor)
  | pause
  | check
  | upset(Upset)

// What may leave a reference missing or in doubt, but mustn't leave it wrong.
pub type Upset =
  | overwrite(Place, Place)
  | exchange(Place, Place)
  | duplicate(Place, Place)
  | delete(Place)
  | create(Place)
  | kill_or_start_watcher

// Documents 0 to 2 are linked, each by its number.
pub type Museum {
  documents: List<Int?> = [0, 1, none, 2, 3, none],  // The document in each place.
  saved_unseen: Set<Int> = Set(),                    // Since the last check, and with no watcher.
  folders: List<Text> = ["east", "west"],
  watcher: HostProcess? = none,
  count: Int = 10,
  is_upset: Bool = false,
  has_remade_unlinked: Bool = false,
  last_move: (Place, Place)? = none,

  // Where each linked document was last found, and wherever a watcher may have followed it since.
  own_places: List<Set<Place>> = [Set(), Set(), Set()],
}

pub fn Museum.open() -> Museum {
  var museum = Museum {}
  for folder in museum.folders { act(() => io.make_folders("photos/{folder}")) }
  for place in 0..6 {
    document = museum.documents[place] else continue
    write(museum.path(place), museum.next_version(document))
    wait(1s)
    if document < 3 {
      expect run_command("link {document} {museum.path(place)}").exit_code == 0
    }
  }

  museum.start_watcher()
  museum
}

fn Museum.folder(self, place: Place) -> Path { "photos/{@folders[place / 3]}" }
fn Museum.path(self, place: Place) -> Path { "{@folder(place)}/{place % 3}.jpg" }

fn Museum.next_number(edit self) -> Int {
  @count += 1
  @count
}

fn Museum.next_version(edit self, document: Int) -> Text {
  "document {document}, version {@next_number()}"
}

fn Museum.start_watcher(edit self) {
  @watcher = start_command("watch")
  @check()
}

// Does something to the files, as a member of staff.
pub fn act(action: fn() fails io.Error) {
  main_host().run_function(() => action() catch e { panic("{e}") })
}

// The scene's own `write_file` won't do, since its events can come after those of later changes.
pub fn write(path: Path, contents: Str) {
  act(() => { expect Fs.write(path, contents) is :done })
}

pub fn Museum.take_step(edit self, step: Step) {
  match step {
    :rename(from, to) => if @documents[to] is none { @move(from, to) }
    :rename_folder(place) => {
      before = @folder(place)
      @folders[place / 3] = "wing {@next_number()}"
      act(() => io.rename(before, @folder(place)))
    }
    :save(place, editor) => @save(place, editor)
    :pause => {
      wait(1.1s)
      @last_move = none
    }
    :check => @check()
    :upset(upset) => {
      @is_upset = true
      @upset(upset)
    }
  }

  wait(10ms)
}

fn Museum.move(edit self, from: Place, to: Place) {
  if from == to or @documents[from] is none { return }
  act(() => io.rename(@path(from), @path(to)))
  @note_move(from, to)
  @documents[to] = @documents[from].take()

  // inotify reports a rename that's undone at once just as it does an exchange.
  if @last_move == (to, from) { @is_upset = true }
  @last_move = (from, to)

  // An unlinked file that has just been made anew could be an editor's draft.
  if @documents[to] == 3 and @has_remade_unlinked { @is_upset = true }
}

// A watcher may follow the document itself, or once that's gone, a copy that has restored it.
fn Museum.note_move(edit self, from: Place, to: Place) {
  if @watcher is none { return }
  for document in 0..3 {
    may_be_followed = @documents[from] == document or not @documents.has(document)
    if may_be_followed and @own_places[document].has(from) { @own_places[document].add(to) }
  }
}

fn Museum.save(edit self, place: Place, editor: Editor) {
  // With no watcher, a save that leaves the old inode is only told from a rename by the new file
  // at the recorded name. Other moves can hide that from any program (see NOTES.md).
  if @watcher is none and editor is :keeps_versions { @check() }
  document = @documents[place] else return
  contents = @next_version(document)
  if @watcher is none { @saved_unseen.add(document) }
  version: Path = "{@folder(place)}/version {@next_number()}"
  path = @path(place)
  draft: Path = "{@folder(place)}/.draft"
  match editor {
    :in_place => write(path, contents)
    :swaps_draft_in => act(() => io.save(path, contents))
    :sets_backup_aside => {
      if document == 3 { @has_remade_unlinked = true }
      act(() => io.rename(path, "{path}~"))
      write(path, contents)
    }
    :keeps_versions => {
      write(draft, contents)
      act(() => {
        io.rename(path, version)
        io.rename(draft, path)
      })
    }
    :exchanges => {
      write(draft, contents)
      act(() => {
        _ = io.swap(draft, path)
        io.remove(draft)
      })
    }
  }

  if @watcher is none and editor is :sets_backup_aside | :keeps_versions { @check() }
}

fn Museum.upset(edit self, upset: Upset) {
  match upset {
    :overwrite(from, to) => {
      wait(3s)  // A file that has only just been written would be a save.
      @move(from, to)
    }
    :exchange(first, second) => {
      if first == second or @documents[first] is none or @documents[second] is none { return }
      act(() => { _ = io.swap(@path(first), @path(second)) })
      @note_move(first, second)
      @note_move(second, first)
      @documents.swap(first, second)
    }
    :duplicate(from, to) => {
      if @documents[to] is not none { return }
      write(@path(to), read_file(@path(from).display()) else return)
      @documents[to] = @next_number()
    }
    :delete(place) => {
      act(() => io.remove(@path(place)))
      @documents[place] = none
    }
    :create(place) => {
      if @documents[place] is not none { return }
      document = @next_number()
      write(@path(place), @next_version(document))
      @documents[place] = document
    }
    :kill_or_start_watcher => {
      watcher = @watcher.take() else return @start_watcher()
      @check()
      watcher.signal(:kill)
    }
  }
}

// A reference that's said to be found is on its own document, and with no upset, every one is.
pub fn Museum.check(edit self) {
  listed = run_command("list")
  expect listed.exit_code == 0 and listed.stdout.lines().size == 3
  for document, line in listed.stdout.lines() {
    [_, state, path] = line.split('\t').list()[..] else panic("a line has three columns")
    if state != "found" {
      expect @is_upset and state is "missing" | "in doubt"
      continue
    }

    place = List.filled_by(6, at => at).find_where(at => path == "/here/{@path(at)}")
      else panic("{document} is on the backup {path}")
    own_places = replace(edit @own_places[document], Set.of([place]))
    if @documents[place] == document { continue }

    // A copy may restore a document, but only in its own place, and once the recorded file is gone.
    expect own_places.has(place)
    expect not @documents.has(document) or @saved_unseen.has(document)
    expect read_file(path)?.starts_with("document {document},") == true
    if @documents.find(document) is some(stray) { @documents[stray] = @next_number() }
    @documents[place] = document
  }

  @saved_unseen.clear()
}
