// Links that only an earlier release would have followed to where they are.
import server/scenarios
import ../collection { Collection }
import ../ledger { Finding }
import ../main {
  act, delete, events_of, link_all, make_folders, move, place_of, run_ok, start_watcher,
  with_museum, write,
}
import ../matching
import ../store { Store }

// Saves a move that only an earlier release would have followed.
fn record_move(reference: Str, path: Str, basis: matching.Basis) {
  opened = Collection.new(["/here/photos"]).open(path) else panic("the file has been put there")
  verdict: matching.Verdict = :follow(opened.read(), basis)
  _ = Store.open("home/saved").change((edit saved) => {
    examined = saved.links[reference]
    saved.apply(Finding { reference, examined, verdict, offers: [] }, Clock.now())
  })
}

test "a link that was moved by copying keeps its file and its history" with scenarios {
  with_museum(() => {
    link_all()
    write("photos/vase.jpg", "a vase")
    delete("photos/pottery/vase.jpg")
    act(() => record_move("V", "/here/photos/vase.jpg", :only_copy) catch e { panic("{e}") })
    expect run_ok("scan") == "" and place_of("V") == "photos/vase.jpg"
    expect events_of("V") == [
      "linked by the registrar",
      "moved by copying: the only file with the same name, time and contents",
    ]
  })
}

test "a link that was followed into a backup folder stays found, and goes with it" with scenarios {
  with_museum(() => {
    _ = run_ok("link V photos/pottery/vase.jpg")
    move("photos/pottery", "photos/pottery.bak")
    act(() => record_move("V", "/here/photos/pottery.bak/vase.jpg", :same_file) catch e {
      panic("{e}")
    })

    if each(false, true) { _ = start_watcher() }
    expect run_ok("scan") == "" and place_of("V") == "photos/pottery.bak/vase.jpg"
    expect events_of("V") == ["linked by the registrar", "moved with its folder (matched by inode)"]
    make_folders("photos/archive")
    move("photos/pottery.bak", "photos/archive/pottery.bak")
    expect place_of("V") == "photos/archive/pottery.bak/vase.jpg"
  })
}
