// What the tests in scenes/ share. They run the real main on a simulated machine, whose disk keeps
// no birth times. The scripts in test/ use a real disk.
import file_details
import io
import server/scenarios { HostProcess, main_host, run_command, start_command, wait }
import ./names

// Setting the scene

pub fn with_museum(scene: fn()) {
  scenarios.run(
    main,
    autostart: false,
    settings: ["CATALOG_HOME=home"],
    files: [
      ("home/folders.json", `{"folders": ["/here/photos", "/here/reports"]}`),
      ("photos/pottery/vase.jpg", "a vase"),
      ("photos/pottery/urn.jpg", "an urn"),
      ("reports/vase.txt", "cracked"),
      ("elsewhere.txt", "not the museum's"),
    ],
    scene,
  )
}

pub fn link_all() {
  for link in ["V photos/pottery/vase.jpg", "U photos/pottery/urn.jpg", "R reports/vase.txt"] {
    _ = run_ok("link {link}")
  }

  wait(2s)
}

pub fn start_watcher() -> HostProcess {
  watcher = start_command("watch")
  wait(2s)
  watcher
}

// Leaves the report with two copies and no original.
pub fn put_report_in_doubt() {
  link_all()
  for name in ["one", "two"] { write("reports/{name}.txt", "cracked") }
  move("reports/vase.txt", "shredded.txt")
  expect run_command("scan").exit_code == 3
}

// What staff do

// Does something to the files, as a member of staff.
pub fn act(action: fn() fails io.Error) {
  main_host().run_function(() => action() catch e { panic("{e}") })
}

// The scene's own `write_file` won't do, since its events can come after those of later changes.
pub fn write(path: Path, contents: Str) {
  act(() => { expect Fs.write(path, contents) is :done })
}

pub fn save(path: Path, contents: Str) { act(() => io.save(path, contents)) }
pub fn move(from: Path, to: Path) { act(() => io.rename(from, to)) }
pub fn delete(path: Path) { act(() => io.remove(path)) }
pub fn make_folders(path: Path) { act(() => io.make_folders(path)) }

pub fn exchange(first: Path, second: Path) {
  act(() => { _ = io.swap(first, second) })
}

pub fn hard_link(from: Path, at: Path) { act(() => file_details.make_hard_link(from, at)) }
pub fn symlink(target: Path, at: Path) { act(() => file_details.make_symlink(target, at)) }

pub type Writing = in_place | swapped_in | with_backup

pub fn rewrite(path: Path, contents: Str, writing: Writing) {
  if writing is :with_backup { move(path, "{path}~") }
  if writing is :swapped_in { save(path, contents) } else { write(path, contents) }
}

pub fn set_mode(path: Path, mode: Int) { act(() => file_details.chmod(path, mode)) }
pub fn forbid(path: Path) { set_mode(path, 0) }
pub fn allow(path: Path) { set_mode(path, 0o755) }

pub fn fill_disk() { main_host().edit_disk(disk => disk.free_bytes = 0) }
pub fn free_disk() { main_host().edit_disk(disk => disk.free_bytes = 1_000_000) }

// What the registrar is told

pub fn run_ok(arguments: Str) -> Text {
  result = run_command(arguments)
  expect result.exit_code == 0 and result.stderr == ""
  result.stdout
}

pub fn place_of(reference: Str) -> Text { run_ok("where {reference}").trim().trim_prefix("/here/") }

pub fn state_of(reference: Str) -> Text {
  line = run_command("list").stdout.lines().first_where(line => line.starts_with("{reference}\t"))
  copy (line?.split('\t').get(1) else panic("{reference} is listed"))
}

pub fn events_of(reference: Str) -> List<Text> {
  run_ok("history {reference}").lines().map(line => copy names.name_of(line.replace("\t", "/")))
}
