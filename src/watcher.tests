import file_details
import system { Disks, FakeDisk }
import unix { FakeWatch }

fn disk() -> FakeDisk {
  var made = FakeDisk.new()
  for path in ["c/pottery/greek/vase", "c/urn", "d/jug", "d/roman/lamp", "outside/box/coin"] {
    made.files[path] = []
  }

  made
}

with Fs, Disk, Disks, FileInfo, FileControl = disk(), Watch = FakeWatch.new()

fn start() -> Watcher { Watcher.start(Collection.new(["/here/c", "/here/d"])) }

test "what happens in a renamed folder is reported under its new name" {
  var watcher = start()
  io.rename("c/pottery", "d/ceramics")
  io.rename("d/ceramics/greek/vase", "c/vase")
  expect watcher.next() == [
    :folder_moved("/here/c/pottery", "/here/d/ceramics"),
    :moved("/here/d/ceramics/greek/vase", "/here/c/vase"),
  ]
}

test "a folder is watched from when it arrives until it leaves" {
  var watcher = start()
  io.rename("outside/box", "c/box")
  expect watcher.next() == [:folder_arrived("/here/c/box")]
  io.rename("c/box/coin", "outside/coin")
  io.rename("c/box", "outside/box")
  io.rename("outside/coin", "outside/box/coin")
  expect watcher.next() == [:left("/here/c/box/coin"), :folder_left("/here/c/box")]
}

test "a folder that's renamed before its creation has been read is watched" {
  var watcher = start()
  io.make_folders("c/new/inner")
  io.rename("c/new", "c/newer")
  _ = watcher.next()
  io.rename("c/urn", "c/newer/inner/urn")
  expect watcher.next() == [:moved("/here/c/urn", "/here/c/newer/inner/urn")]
}

test "a folder that can't be listed is watched once it can" {
  Fs.denied = ["c/pottery"]
  var watcher = start()
  expect watcher.is_watching("/here/c") and not watcher.is_watching("/here/c/pottery")
  Fs.denied = []
  file_details.chmod("c/pottery", 0o755)
  expect watcher.next() == [:folder_arrived("/here/c/pottery")]
  expect watcher.is_watching("/here/c/pottery/greek")
}

test "an exchange isn't taken for two moves" {
  var watcher = start()
  _ = io.swap("c/urn", "d/jug")
  expect watcher.next() == [:exchanged("/here/c/urn", "/here/d/jug")]
}

// Reports a change in /here/c that the disk hasn't made.
fn Watcher.report(self, kind: unix.ChangeKind, name: Str, move_id: Int = 0) {
  Watch.emit(@ids["/here/c"], kind, false, move_id, name)
}

test "a move is seen whole though another file is written between its halves" {
  var watcher = start()
  watcher.report(:moved_away, "urn", 1)
  watcher.report(:written, "film")
  watcher.report(:moved_here, "urn~", 1)
  expect watcher.next() == [:moved("/here/c/urn", "/here/c/urn~"), :written("/here/c/film")]
}

type Deed = rename | exchange | take_out | bring_in

test "someone else's writes never change what staff are seen to do" (
  deeds: List<(Deed, [Bool; 4])>,
) {
  var watcher = start(), expected = List<Happening>()
  for number, (deed, has_write_after) in deeds {
    (first, second, id) = ("{number}a", "{number}b", 2 * number + 1)
    (from, to) = ("/here/c/{first}", "/here/c/{second}")
    records: List<(unix.ChangeKind, Text, Int)> = [
      (:moved_away, first, id),
      (:moved_here, second, id),
      (:moved_away, second, id + 1),
      (:moved_here, first, id + 1),
    ]

    (begin, end, happening): (Int, Int, Happening) = match deed {
      :rename => (0, 2, :moved(from, to))
      :exchange => (0, 4, :exchanged(from, to))
      :take_out => (0, 1, :left(from))
      :bring_in => (1, 2, :arrived(to))
    }

    expected.push(happening)
    for at, (kind, name, move_id) in records[begin..end] {
      watcher.report(kind, name, move_id)
      if not has_write_after[at] { continue }
      watcher.report(:written, "film")
      expected.push(:written("/here/c/film"))
    }
  }

  expect watcher.next() == expected
}

test "an overflow, the loss of a top and an exchange of folders all mean starting again" {
  var watcher = start()
  match each(0..3) {
    0 => Watch.emit(1, :events_lost, false, 0, [])
    1 => io.rename("d", "e")
    else => _ = io.swap("c/pottery/greek", "d/roman")
  }

  expect watcher.next() == [:lost]
}

test "running out of watches is a failure" {
  Fs.max_watches = 2
  expect start() fails error.Error { .. }
}
