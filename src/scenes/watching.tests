// The watcher at work: taking up links, keeping up with a busy collection, and stopping.
import io
import tasks
import server/scenarios { run_command, wait }
import ../collection { Collection }
import ../ledger { Reference }
import ../main {
  act, events_of, fill_disk, free_disk, link_all, move, place_of, run_ok, save, set_mode,
  start_watcher, with_museum, write,
}
import ../store { Store }

// Does what a link command has done if it's killed just after its save.
fn link_without_telling(reference: Reference, path: Str) {
  act(() => {
    {
      opened = Collection.new(["/here/reports"]).open(path) else panic("the scene has it")
      file = opened.read()
      _ = Store.open("home/saved").change((edit saved) => saved.link(reference, file, Clock.now()))
    } catch e {
      panic("{e}")
    }
  })
}

test "the watcher follows saves, edits and moves, which a scan alone couldn't" with scenarios {
  with_museum(() => {
    watcher = start_watcher()
    link_all()
    save("reports/vase.txt", "mended")
    write("photos/pottery/vase.jpg", "a retouched vase")
    move("photos/pottery", "reports/ceramics")
    expect place_of("R") == "reports/vase.txt" and place_of("V") == "reports/ceramics/vase.jpg"
    expect events_of("R")[1..] == ["saved as a new file, seen as it happened"]
    expect events_of("V")[1..] == ["moved with its folder (seen as it happened)", "edited in place"]
    expect watcher.stdout().lines().size == 4
  })
}

test "a save right after the link is seen" with scenarios {
  with_museum(() => {
    _ = start_watcher()
    _ = run_ok("link R reports/vase.txt")
    save("reports/vase.txt", "mended")
    expect place_of("R") == "reports/vase.txt"
  })
}

test "the watcher's regular check takes up a link that it wasn't told of" with scenarios {
  with_museum(() => {
    _ = start_watcher()
    link_without_telling("R", "/here/reports/vase.txt")
    wait(11m)
    save("reports/vase.txt", "mended")
    expect place_of("R") == "reports/vase.txt"
  })
}

test "any full check reads the ledger, and one that can't doesn't end the watcher" with scenarios {
  set_time_limit(120s)
  with_museum(() => {
    watcher = start_watcher()
    link_without_telling("R", "/here/reports/vase.txt")
    is_asked = each(false, true)
    for mode in [0, 0o644] {
      set_mode("home/saved/ledger", mode)
      if is_asked { _ = run_command("scan") } else { wait(10.1m) }
    }

    save("reports/vase.txt", "mended")
    expect watcher.exit_code() is none and place_of("R") == "reports/vase.txt"
  })
}

test "a file that never settles doesn't hold up the others" with scenarios {
  with_museum(() => {
    link_all()
    watcher = start_watcher()
    move("photos/pottery/vase.jpg", "photos/amphora.jpg")
    for count in 0..10 {
      write("reports/vase.txt", "draft {count}")
      wait(300ms)
    }

    expect watcher.stdout().starts_with("V\t") and watcher.stdout().lines().size == 1
  })
}

test "a stream of new files doesn't hold up a question" with scenarios {
  with_museum(() => {
    link_all()
    watcher = start_watcher()
    move("photos/pottery/urn.jpg", "photos/pottery/vase.jpg")
    for _ in 0..300 {
      act(() => io.save("reports/upload.txt", "more", durable: false))
      wait(10ms)
    }

    expect watcher.stdout().count("in doubt") == 1
  })
}

test "whatever becomes of a file is recorded while others are being saved" with scenarios {
  set_time_limit(120s)
  with_museum(() => {
    link_all()
    watcher = start_watcher()
    move("reports/vase.txt", "shredded.txt")
    (newcomer, news): (Path, Str) =
      each(("outside.txt", "went missing"), ("reports/copy.txt", "in doubt"))

    write(newcomer, "cracked")
    drafts: List<Path> = each([], ["photos/.draft"], ["photos/.draft", "reports/upload.part"])
    names_in_turn: List<Path> = drafts + ["reports/upload"]
    for _ in 0..300 {
      write(names_in_turn[0], "more")
      for at, draft in drafts {
        act(() => io.rename(draft, names_in_turn[at + 1], durable: false))
      }

      wait(10ms)
    }

    expect watcher.stdout().count(news) == 1
  })
}

test "the watcher notices a missing file's return" with scenarios {
  with_museum(() => {
    link_all()
    watcher = start_watcher()
    move("photos/pottery", "on loan")
    wait(3s)
    move("on loan", "photos/returned")
    wait(3s)
    expect watcher.stdout().count("went missing") == 2
      and watcher.stdout().count("found again") == 2
  })
}

test "a watcher that's stopped records the save that it has just seen" with scenarios {
  with_museum(() => {
    link_all()
    watcher = start_watcher()
    expect run_command("watch").stderr == "catalog: a watcher is running already\n"
    save("reports/vase.txt", "mended")
    watcher.signal(:term)
    expect watcher.wait_for_exit(10s) == 0
    expect place_of("R") == "reports/vase.txt"
  })
}

test "a watcher with a full disk keeps what it has seen until it can be saved" with scenarios {
  with_museum(() => {
    link_all()
    watcher = start_watcher()
    save("reports/vase.txt", "mended")
    fill_disk()
    wait(5s)
    expect watcher.stderr().contains("the ledger wasn't saved")
    free_disk()
    expect place_of("R") == "reports/vase.txt"
  })
}

test "links made at once beside a busy watcher are all kept" with scenarios {
  with_museum(() => {
    link_all()
    _ = start_watcher()
    move("photos/pottery", "photos/ceramics")
    wait(each(0s, 1s, 1.2s))
    _ = tasks.map(["A", "B", "C"], reference => run_ok("link {reference} reports/vase.txt"))
    save("reports/vase.txt", "mended")
    for reference in ["A", "B", "C", "R"] { expect place_of(reference) == "reports/vase.txt" }
    expect place_of("V") == "photos/ceramics/vase.jpg"
  })
}
