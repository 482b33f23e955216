import ./tracker { unchecked_save }

// Each case is a list of happenings, such as "new t, mv t a", for a document that starts at /a.
fn happening_of(step: Str) -> Happening {
  match step.split(' ').list()[..] {
    ["new", name] => :created("/{name}")
    ["write", name] => :written("/{name}")
    ["rm", name] => :removed("/{name}")
    ["import", name] => :arrived("/{name}")
    ["mv", from, to] => :moved("/{from}", "/{to}")
    ["exchange", first, second] => :exchanged("/{first}", "/{second}")
    ["mvdir", from, to] => :folder_moved("/{from}", "/{to}")
    else => panic("there's no such step: {step}")
  }
}

fn trails_after(steps: Str, start: Str = "/a") -> Trails {
  var trails = Trails.new()
  trails.begin("R", start)
  trails.begin("other", "/linked")
  for step in steps.split(',') {
    _ = trails.note(happening_of(step.trim()), Heard { at: Clock.monotonic() })
  }

  trails
}

// Supposes that no deletion was a move to another disk.
fn after(steps: Str, start: Str = "/a") -> Witness {
  var trails = trails_after(steps, start)
  if unchecked_save(trails, "R") is not none { trails.resolve_deletions("R", :no_sign) }
  trails.witness("R")
}

test "renames and folder moves are followed" {
  expect after("mv a b, mv b c, write c") == :followed("/c")
  expect after("mv a a.tmp, mv a.tmp b") == :followed("/b")
  expect after("mv a b, mv c a") == :followed("/b")
  expect after("mvdir d e, mv e/a e/b, mvdir e f/e", start: "/d/a") == :followed("/f/e/b")
  expect after("mvdir d e", start: "/dd/a") == :nothing
}

test "each way that editors save is recognized" {
  steps = each(
    "new .t, write .t, mv .t a",
    "new .t, mv .t .u, mv .u a",
    "new a.Xq3f, mv a.Xq3f a",
    "mv a a~, new a, write a, rm a~",
    "new ~WRD1.tmp, mv a ~WRL1.tmp, mv ~WRD1.tmp a, rm ~WRL1.tmp",
    "new .t, mv a version1, mv .t a",
    "new .t, mv a a~, rm a~, mv .t a",
    "new .t, rm a, mv .t a",
    "new a~, new .t, mv .t a",
    "new .t, exchange .t a, rm .t",
    "new .t, exchange a .t",
    "mv a a~, new a, mv a a~, new a",
  )

  expect after(steps) == :saved("/a")
}

test "a save and a move can come in either order" {
  expect after("new .t, mv .t a, mv a b") == :saved("/b")
  expect after("mv a b, mv b b~, new b") == :saved("/b")
  expect after("new d/.t, mvdir d e, mv e/.t e/a", start: "/d/a") == :saved("/e/a")
  expect after("new d/.t, rm d/a, mvdir d e, mv e/.t e/a", start: "/d/a") == :saved("/e/a")
}

test "a file with no draft's name has to be judged by its times" {
  expect after(each("new b, mv b a", "import a", "mv a a~, import a")) == :swapped("/a")
}

test "a file that merely takes the name isn't a save" {
  steps = each(
    "mv b a",
    "rm a, new a",
    "mv b a, new .t, mv .t a",
    "import a, write a",
    "mv linked linked~, new linked, mv linked a",
  )

  expect after(steps) == :name_taken
}

test "if the document had gone on to another name by then, that's told too" {
  steps = each(
    "mv a b, new a",
    "mv a b, new .t, mv .t a",
    "mv a a~, mv b a",
    "new b, exchange b a",
    "new d/a, mv a b, mv d/a a",
    "new .t, mv .t a, mv a b, import a",
  )

  document = if steps.has('~') { "/a~" } else { "/b" }
  expect after(steps)
    == :displaced(if steps.contains("exchange") { [document] } else { [document, "/a"] })
}

test "a waiting draft isn't a save if the document has left its folder" {
  expect after("new .t, mv a versions/1, mv .t a") == :displaced(["/versions/1", "/a"])
  expect after("new .t, mv a a~, mv a~ filed/b, mv .t a") == :displaced(["/filed/b", "/a"])
  expect after("new .t, mv a filed/b, rm filed/b, mv .t a") == :name_taken
}

test "a save that deleted the document isn't vouched for unchecked, whatever follows it" {
  deletion = each("rm d/a", "mv d/a d/a~, rm d/a~", "mv d/a f/a~, rm f/a~")
  later = each("write e/a", "new .t, mv .t e/a", "mv e/a e/a~, new e/a")
  var trails = trails_after("new .t, {deletion}, mv .t d/a, mvdir d e, {later}", start: "/d/a")
  expect trails.witness("R") == :name_taken
  expect unchecked_save(trails, "R")?.deletions.map(one => copy one.folder) == ["/e"]
  trails.resolve_deletions("R", :last_seen_at("/filed/b"))
  expect trails.witness("R") == :displaced(["/filed/b", "/e/a"])
}

test "swapping two documents' names isn't a save" {
  expect after("new b, mv b t.tmp, mv a b, mv t.tmp a") == :followed("/b")
  expect after("exchange a b") == :nothing
  expect after("exchange a b, new .t, mv {each("a", "b")} v1, mv .t {each("a", "b")}")
    is :displaced(_)
}

test "a draft that was abandoned long ago is just another file" {
  var trails = Trails.new()
  trails.begin("R", "/a")
  _ = trails.note(:created("/.t"), Heard { at: Clock.monotonic() })
  trails.forget_abandoned_drafts(Clock.monotonic() + 2m)
  expect trails.note(:moved("/.t", "/a"), Heard { at: Clock.monotonic() }) == ["R"]
  expect trails.witness("R") == :name_taken
}

test "a later save doesn't cover up an overwrite by a file from a few seconds before" {
  var trails = Trails.new()
  trails.begin("R", "/a")
  _ = trails.note(:created("/b"), Heard { at: Clock.monotonic() })
  for step in ["mv b a", "mv a a~", "new a"] {
    _ = trails.note(happening_of(step), Heard { at: Clock.monotonic() + 3s })
  }

  expect trails.witness("R") == :name_taken
}
