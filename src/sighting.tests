import ./samples { edited, file, moved, on_device, without_birth }

fn vase() -> Sighting { file("/c/vase.jpg", 7, "vase") }

test "a birth time identifies a file through a move and an edit" {
  expect edited(moved(vase(), "/c/urn.jpg"), "retouched").is_same_file(vase())
}

test "a reused inode isn't the same file, even with the same name and contents" {
  reused = file("/c/vase.jpg", 7, "vase", born: 200)
  expect not reused.is_same_file(vase())
  expect not without_birth(reused).is_same_file(without_birth(vase()))
}

test "without a birth time, only an intact file is recognized" {
  known = without_birth(vase())
  expect moved(known, "/c/urn.jpg").is_same_file(known)
  expect not edited(known, "retouched").is_same_file(known)
}

test "a new device number needs the same path or the same contents" {
  remounted = on_device(vase(), 2)
  expect edited(remounted, "retouched").is_same_file(vase())
  expect moved(remounted, "/c/urn.jpg").is_same_file(vase())
  expect not edited(moved(remounted, "/c/urn.jpg"), "retouched").is_same_file(vase())
}

test "a file made at the moment of a sighting is neither older nor newer" {
  tie = file("/c/other.jpg", 8, "other", born: 100)
  expect not tie.is_newer_than(vase()) and not tie.predates(vase())
  expect file("/c/other.jpg", 8, "other", born: 101).is_newer_than(vase())
  expect file("/c/other.jpg", 8, "other", born: 98).predates(vase())
}

test "a file's place moves with its folder" {
  newcomer = file("/c/vase.jpg", 8, "other")
  expect Sighting { ..newcomer, path: "/pottery/vase.jpg" }.has_place_of(vase())
  expect not moved(newcomer, "/pottery/vase.jpg").has_place_of(vase())
}
