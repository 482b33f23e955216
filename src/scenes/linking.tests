// Linking, importing and retiring references, and the setup that those need.
import server/scenarios { CommandResult, check_all_or_nothing, check_concurrent, run_command }
import ../main {
  allow, events_of, link_all, move, place_of, put_report_in_doubt, run_ok, set_mode, start_watcher,
  with_museum, write,
}

test "a linked reference is found" with scenarios {
  with_museum(() => {
    expect run_ok("link V photos/pottery/vase.jpg") == "V\t/here/photos/pottery/vase.jpg\n"
    expect place_of("V") == "photos/pottery/vase.jpg"
    expect events_of("V") == ["linked by the registrar"]
  })
}

test "a link can be repeated, but only --replace changes it" with scenarios {
  with_museum(() => {
    for _ in 0..2 { _ = run_ok("link V photos/pottery/vase.jpg") }
    expect run_command("link V photos/pottery/urn.jpg").exit_code == 1
    expect place_of("V") == "photos/pottery/vase.jpg"
    _ = run_ok("link V photos/pottery/urn.jpg --replace")
    expect place_of("V") == "photos/pottery/urn.jpg" and events_of("V").size == 2
  })
}

test "what can't be linked or found is refused" with scenarios {
  with_museum(() => {
    for path in ["elsewhere.txt", "photos/pottery", "photos", "photos/none.jpg"] {
      expect run_command("link V {path}").exit_code == 1
    }

    expect run_command("link ' V' reports/vase.txt").exit_code == 2
    expect run_command("where V")
      == CommandResult { exit_code: 1, stderr: "catalog: \"V\" has never been linked\n" }
  })
}

test "folders that are relative, overlap or hold the ledger are refused" with scenarios {
  with_museum(() => {
    for folders in ["", `"photos"`, `"/here/photos", "/here/photos/pottery"`, `"/here"`] {
      write("home/folders.json", "\{\"folders\": [{folders}]}")
      expect run_command("where V").exit_code == 2
    }
  })
}

test "a crash loses no confirmed link" with scenarios {
  with_museum(() => {
    _ = run_ok("link V photos/pottery/vase.jpg")
    check_all_or_nothing("link R reports/vase.txt", reads: ["where V", "where R"])
  })
}

test "two links at once act as if one came after the other" with scenarios {
  with_museum(() => {
    check_concurrent(
      "link V photos/pottery/vase.jpg",
      "link {each("V", "R")} reports/vase.txt",
      reads: ["where V", "where R"],
    )
  })
}

test "a ledger that can't be read or written is left as it is" with scenarios {
  with_museum(() => {
    link_all()
    private: Path = each("home/saved/ledger", "home/saved")
    set_mode(private, each(0, 0o300, 0o500))
    expect run_command("link W reports/vase.txt") is CommandResult { exit_code: 1, stdout: "", .. }
    allow(private)
    expect run_ok("list").lines().size == 3
  })
}

test "a retired reference keeps its history, and can be linked again" with scenarios {
  with_museum(() => {
    link_all()
    _ = run_ok("retire U")
    move("photos/pottery/urn.jpg", "sold.jpg")
    expect run_ok("list") == """
      V\tfound\t/here/photos/pottery/vase.jpg
      U\tretired\t/here/photos/pottery/urn.jpg
      R\tfound\t/here/reports/vase.txt

      """
    expect run_ok("scan") == "" and run_command("retire X").exit_code == 1
    _ = run_ok("link U reports/vase.txt")
    expect events_of("U").size == 3
  })
}

test "an import links every line, or none" with scenarios {
  with_museum(() => {
    good = "V\t/here/photos/pottery/vase.jpg\r\n\nR\t/here/reports/vase.txt\n"
    for bad in [
      "U",
      "\t/here/reports/vase.txt",
      "U\treports/vase.txt",
      "U\t/here/reports/../elsewhere.txt",
      "U\t/here/reports//vase.txt",
      "U\t/here/reports/",
      "V\t/here/reports/vase.txt",
    ] {
      expect run_command("import", input: good + bad).exit_code == 1 and run_ok("list") == ""
    }

    expect run_command("import", input: good) == CommandResult { stdout: "2 links are saved\n" }
    expect place_of("V") == "photos/pottery/vase.jpg" and place_of("R") == "reports/vase.txt"
  })
}

test "import --replace changes links as link --replace does, or changes none" with scenarios {
  with_museum(() => {
    put_report_in_doubt()
    if each(false, true) { _ = start_watcher() }
    good = "V\t/here/reports/one.txt\nR\t/here/reports/two.txt\nU\t/here/photos/pottery/urn.jpg\n"
    before = run_ok("list")
    expect run_command("import", input: good).exit_code == 1
    for bad in ["N\t/here/reports/none.txt", "V\t/here/reports/two.txt"] {
      refused = run_command("import --replace", input: good + bad)
      expect refused.exit_code == 1 and refused.stderr.starts_with("catalog: line 4: ")
      expect run_ok("list") == before
    }

    expect run_command("import --replace", input: good + good).exit_code == 0
    expect events_of("V").size == 2 and events_of("U").size == 1
    expect events_of("R").last() == "chosen by the registrar"
    expect place_of("V") == "reports/one.txt" and place_of("R") == "reports/two.txt"
  })
}

test "a crash leaves all of an import's replacements, or none" with scenarios {
  with_museum(() => {
    link_all()
    swapped = "V\t/here/photos/pottery/urn.jpg\nU\t/here/photos/pottery/vase.jpg\n"
    check_all_or_nothing("import --replace", input: swapped, reads: ["where V", "where U"])
  })
}
