// The folder where commands leave requests for the watcher.
import file_details
import io
import server/scenarios { start_command, wait }
import ../main {
  act, allow, delete, forbid, make_folders, move, place_of, run_ok, save, set_mode, start_watcher,
  symlink, with_museum, write,
}

type Stray = text | binary | unreadable | folder | pipe | symlink

type Mishap =
  | stray(Stray, is_named_as_request: Bool)
  | folder_removed
  | folder_is_a_file_for_a_while
  | folder_is_shut_for_a_while(can_be_read: Bool)

fn requests() -> Path { "home/saved/requests" }

fn leave_stray(stray: Stray, path: Path) {
  match stray {
    :text | :unreadable => write(path, "a note")
    :binary => act(() => io.save(path, [0xff, 0xfe]))
    :folder => make_folders("{path}/thumbnails")
    :pipe => act(() => file_details.make_pipe(path, 0o644))
    :symlink => symlink("/here/reports", path)
  }

  if stray is :unreadable { forbid(path) }
}

fn befall(mishap: Mishap, number: Int) {
  match mishap {
    :stray(stray, is_named_as_request) => {
      name = if is_named_as_request { number.zero_pad(32) } else { "stray {number}" }
      leave_stray(stray, "{requests()}/{name}")
    }
    :folder_removed => act(() => io.remove_tree(requests()))
    :folder_is_a_file_for_a_while => {
      act(() => io.rename(requests(), "lost {number}", durable: false))
      write(requests(), "in the way")
      wait(1s)
      delete(requests())
    }
    :folder_is_shut_for_a_while(can_be_read) => {
      write("{requests()}/{number.zero_pad(32)}", "")
      set_mode(requests(), if can_be_read { 0o500 } else { 0 })
      wait(1s)
      allow(requests())
    }
  }
}

test "whatever befalls the requests, the watcher goes on and answers" (
  first: Mishap,
  later: [Mishap; 3],
) with scenarios {
  with_museum(() => {
    make_folders(requests())
    befall(first, later.size)
    watcher = start_watcher()
    for number, mishap in later {
      befall(mishap, number)
      wait(1s)
      _ = run_ok("link R{number} reports/vase.txt")
      save("reports/vase.txt", "version {number}")
      expect watcher.exit_code() is none and place_of("R{number}") == "reports/vase.txt"
    }
  })
}

test "requests that are lost with their folder are made again" with scenarios {
  with_museum(() => {
    watcher = start_watcher()
    watcher.signal(:stop)
    linkers = ["A", "B"].map(reference => start_command("link {reference} reports/vase.txt"))
    wait(1s)
    act(() => {
      expect io.list_names(requests()).size == 2
      io.rename(requests(), "lost", durable: false)
      if each(false, true) { io.make_folders(requests(), durable: false) }
    })

    watcher.signal(:cont)
    for linker in linkers {
      expect linker.wait_for_exit(10s) == 0 and linker.stderr() == ""
    }

    save("reports/vase.txt", "mended")
    for reference in ["A", "B"] { expect place_of(reference) == "reports/vase.txt" }
  })
}

test "a watcher stops if all of saved is lost, since its locks are" with scenarios {
  with_museum(() => {
    watcher = start_watcher()
    move("home/saved", "lost")
    expect watcher.wait_for_exit(10s) == 1
  })
}
