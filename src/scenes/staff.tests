// Staff reorganize at random, while a model remembers where each document really is.
import io
import server/scenarios { HostProcess, main_host, read_file, run_command, start_command, wait }
import ../main { act, write }
import ../sighting { Sighting }
import ../store { Store }

pub type Place = Int where 0 <= it < 6

pub type Editor =
  | in_place
  | swaps_draft_in
  | leaves_backup
  | keeps_versions
  | exchanges
  | deletes_document

pub type Step =
  | rename(Place, Place)
  | rename_folder(Place)
  | save(Place, Editor)
  | pause
  | lunch  // Longer than any save takes.
  | check
  | upset(Upset)

// What may leave a reference missing or in doubt, but mustn't leave it wrong.
pub type Upset =
  | overwrite(Place, Place)
  | exchange(Place, Place)
  | duplicate(Place, Place)
  | delete(Place)
  | create(Place)
  | kill_or_start_watcher

// Where and when a linked document was recorded, and how it has been saved with no watcher since.
type Record { place: Place, at: Moment, saves: List<Save> = [] }

// `old_version` is the name that the file before it was kept under, while that lasts.
type Save { editor: Editor, place: Place, at: Moment, old_version: Text? }

// Documents 0 to 2 are linked, each by its number.
pub type Museum {
  documents: List<Int?> = [0, 1, none, 2, 3, none],  // The document in each place.
  written: Map<Int, Moment> = Map(),                 // When each was last written.
  erased_unseen: Set<Int> = Set(),                   // An unwatched save may have freed its inode.
  records: Map<Int, Record> = Map(),                 // Of the last check, if no watcher ran on.
  pub readonly misled: Set<Int> = Set(),             // Those that have met a limit in README.md.
  folders: List<Text> = ["east", "west"],
  watcher: HostProcess? = none,
  count: Int = 10,
  is_upset: Bool = false,
  has_remade_unlinked: Bool = false,
  versions_kept: Set<(Int, Int)> = Set(),  // Each document that has left one, and in which folder.
  last_move: (Place, Place)? = none,

  // Where each linked document was last found, and wherever a watcher may have followed it since.
  own_places: List<Set<Place>> = [Set(), Set(), Set()],
}

pub fn Museum.open() -> Museum {
  var museum = Museum {}
  for folder in museum.folders { act(() => io.make_folders("photos/{folder}")) }
  for place in 0..6 {
    document = museum.documents[place] else continue
    write(museum.path(place), museum.next_version(document))
    wait(1s)
    if document < 3 {
      expect run_command("link {document} {museum.path(place)}").exit_code == 0
    }
  }

  museum.start_watcher()
  museum
}

fn Museum.folder(self, place: Place) -> Path { "photos/{@folders[place / 3]}" }
fn Museum.path(self, place: Place) -> Path { "{@folder(place)}/{place % 3}.jpg" }

fn Museum.next_number(edit self) -> Int {
  @count += 1
  @count
}

fn Museum.next_version(edit self, document: Int) -> Text {
  @written[document] = Clock.now()
  "document {document}, version {@next_number()}"
}

fn Museum.start_watcher(edit self) {
  @watcher = start_command("watch")
  @check()
}

pub fn Museum.take_step(edit self, step: Step) {
  match step {
    :rename(from, to) => if @documents[to] is none { @move(from, to) }
    :rename_folder(place) => {
      before = @folder(place)
      @folders[place / 3] = "wing {@next_number()}"
      act(() => io.rename(before, @folder(place)))
    }
    :save(place, editor) => @save(place, editor)
    :pause => {
      wait(1.1s)
      @last_move = none
    }
    :lunch => if @watcher is none { wait(2m) }
    :check => @check()
    :upset(upset) => {
      @is_upset = true
      @upset(upset)
    }
  }

  wait(10ms)
}

fn Museum.move(edit self, from: Place, to: Place) {
  if from == to or @documents[from] is none { return }
  act(() => io.rename(@path(from), @path(to)))
  @note_move(from, to)
  @documents[to] = @documents[from].take()

  // inotify reports a rename that's undone at once just as it does an exchange.
  if @last_move == (to, from) { @is_upset = true }
  @last_move = (from, to)

  // An unlinked file that has just been made anew could be an editor's draft.
  if @documents[to] == 3 and @has_remade_unlinked { @is_upset = true }
}

// A watcher may follow the document itself, or once that's gone, a copy that has restored it.
fn Museum.note_move(edit self, from: Place, to: Place) {
  if @watcher is none { return }
  for document in 0..3 {
    may_be_followed = @documents[from] == document or not @documents.has(document)
    if may_be_followed and @own_places[document].has(from) { @own_places[document].add(to) }
  }
}

fn Museum.save(edit self, place: Place, editor: Editor) {
  document = @documents[place] else return
  contents = @next_version(document)
  if @watcher is none and editor is not :in_place | :keeps_versions { @erased_unseen.add(document) }
  version_name = "version {@next_number()}"
  version: Path = "{@folder(place)}/{version_name}"
  path = @path(place)
  draft: Path = "{@folder(place)}/.draft"
  match editor {
    :in_place => write(path, contents)
    :swaps_draft_in => act(() => io.save(path, contents))
    :leaves_backup => {
      if document == 3 { @has_remade_unlinked = true }
      act(() => io.rename(path, "{path}~"))
      write(path, contents)
    }
    :keeps_versions => {
      write(draft, contents)
      act(() => {
        io.rename(path, version)
        io.rename(draft, path)
      })
    }
    :exchanges => {
      write(draft, contents)
      act(() => {
        _ = io.swap(draft, path)
        io.remove(draft)
      })
    }
    :deletes_document => {
      // A version that was left in the other folder may pass for a fresh copy.
      if @versions_kept.has((document, 1 - place / 3)) { @is_upset = true }
      write(draft, contents)
      act(() => {
        io.remove(path)
        io.rename(draft, path)
      })
    }
  }

  if editor is :keeps_versions | :leaves_backup { @versions_kept.add((document, place / 3)) }
  @note_save(document, place, editor, version_name)
}

fn Museum.note_save(edit self, document: Int, place: Place, editor: Editor, version_name: Str) {
  backup_name = "{place % 3}.jpg~"
  old_version: Text? = match editor {
    :keeps_versions => version_name
    :leaves_backup => backup_name
    :in_place | :swaps_draft_in | :exchanges | :deletes_document => none
  }

  for _, edit record in @records {
    for edit save in record.saves {
      if save.place == place and save.old_version == old_version { save.old_version = none }
    }
  }

  if edit @records.get(document) is some(record) {
    record.saves.push(Save { editor, place, at: Clock.now(), old_version })
  }
}

fn Museum.upset(edit self, upset: Upset) {
  match upset {
    :overwrite(from, to) => {
      wait(3s)  // A file that has only just been written would be a save.
      @move(from, to)
    }
    :exchange(first, second) => {
      if first == second or @documents[first] is none or @documents[second] is none { return }
      act(() => { _ = io.swap(@path(first), @path(second)) })
      @note_move(first, second)
      @note_move(second, first)
      @documents.swap(first, second)
    }
    :duplicate(from, to) => {
      if @documents[to] is not none { return }
      write(@path(to), read_file(@path(from).display()) else return)
      copied = @next_number()
      @documents[to] = copied
      @written[copied] = Clock.now()
    }
    :delete(place) => {
      act(() => io.remove(@path(place)))
      @documents[place] = none
    }
    :create(place) => {
      if @documents[place] is not none { return }
      document = @next_number()
      write(@path(place), @next_version(document))
      @documents[place] = document
    }
    :kill_or_start_watcher => {
      watcher = @watcher.take() else return @start_watcher()
      @check()
      watcher.signal(:kill)
    }
  }
}

// A reference that's said to be found is on its own document, and with no upset, every one is.
pub fn Museum.check(edit self) {
  listed = run_command("list")
  expect listed.exit_code == 0 and listed.stdout.lines().size == 3
  var records = Map<Int, Record>()
  for document, line in listed.stdout.lines() {
    [_, state, path] = line.split('\t').list()[..] else panic("a line has three columns")
    if @misled.has(document) { continue }
    if state != "found" {
      expect @is_upset and state is "missing" | "in doubt"
      expect not @has_left_clear_signs(document)
      continue
    }

    if @is_beyond_telling(document, path) {
      @misled.add(document)
      continue
    }

    place = List.filled_by(6, at => at).find_where(at => path == "/here/{@path(at)}")
      else panic("{document} is on the backup {path}")
    if @watcher is none {
      records[document] = Record { place, at: recorded_file(document).seen }
    }

    own_places = replace(edit @own_places[document], Set.of([place]))
    occupant = @documents[place] else panic("{document} is at {path}, which is empty")
    if occupant == document { continue }

    // A copy may restore a document, but only in its own place, and once the recorded file is gone.
    expect own_places.has(place)
    expect not @documents.has(document) or @erased_unseen.has(document)
    expect read_file(path)?.starts_with("document {document},") == true
    if @documents.find(document) is some(stray) { @documents[stray] = @next_number() }
    @documents[place] = document
    @written[document] = @written[occupant]
  }

  @erased_unseen.clear()
  @records = records
}

fn recorded_file(document: Int) -> Sighting {
  main_host().run_function(() => {
    ledger = Store { folder: "home/saved" }.load() catch e { panic("{e}") }
    ledger.links["{document}"].file
  })
}

// Whether it has to be found, though nothing watched: it was only moved and its place is free, or
// it was saved once in its place, with a backup, and no other reference has come to look the same.
fn Museum.has_left_clear_signs(self, document: Int) -> Bool {
  record = @records.get(document) else return false
  occupant = @documents[record.place]
  match record.saves[..] {
    [] => occupant == document or (occupant is none and @documents.has(document))
    [save] => occupant == document
      and is_backup_beside(save, record.place)
      and not @is_copied_over_another(document, record.place)
    else => false
  }
}

// Whether a copy of the document has another linked one's place, or has been given its inode.
fn Museum.is_copied_over_another(self, document: Int, own_place: Place) -> Bool {
  contents = read_file(@path(own_place).display())
  for place in 0..6 {
    if place == own_place or read_file(@path(place).display()) != contents { continue }
    inode = main_host().run_function(() => io.stat(@path(place))?.inode catch e { panic("{e}") })
    for other in 0..3 {
      has_its_inode = inode == recorded_file(other).stamp.identity.inode
      if other != document and (@own_places[other].has(place) or has_its_inode) { return true }
    }
  }

  false
}

// Whether the reference is on the wrong file in one of the first two ways that README.md gives
// under Limits. Both take a save that kept the recorded file, and a move, with no watcher.
fn Museum.is_beyond_telling(self, document: Int, path: Str) -> Bool {
  record = @records.get(document) else return false
  save = record.saves.first() else return false
  occupant = @documents[record.place]
  if occupant == document { return false }

  // Only another reference's file can be known not to be the saved document.
  if save.editor is :keeps_versions and save.old_version is some(name) {
    return path == "/here/{@folder(save.place)}/{name}" and occupant is none | some(0..=2)
  }

  is_backup_beside(save, record.place)
    and path == "/here/{@path(record.place)}"
    and occupant is some(stranger)
    and record.at < @written[stranger]
    and save.at - 1m <= @written[stranger] <= save.at + 1m
}

fn is_backup_beside(save: Save, place: Place) -> Bool {
  save.editor is :leaves_backup and save.place == place and save.old_version is not none
}
