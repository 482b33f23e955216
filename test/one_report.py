#!/usr/bin/env python3
# What the registrar is told about one report on a real disk, down to the wording and exit codes.
import signal, time
from museum import Museum, play_all, watched_save

save = "echo new > a.tmp; rm a.txt; mv a.tmp a.txt"


class OneReport(Museum):
    """A is linked to a.txt, and there's a folder d."""

    pause = 3

    def prepare(self):
        self.list_folders(self.top)
        self.step("mkdir d; echo cracked > a.txt")
        self.start_with_links({"A": "a.txt"})
        time.sleep(self.pause)

    def expect_history(self, reference, *events):
        """The events are those that have come since the link."""
        history = self.events(reference)
        assert history == ["linked by the registrar", *events], history

    def expect_unplaced(self, state):
        assert self.run("where A", code=3) == ""
        assert self.complaints.startswith(f"A is {state};"), self.complaints


def two_references_share_the_saved_file(museum):
    museum.run("link C a.txt")
    time.sleep(museum.pause)
    museum.step(save)
    for reference in "AC":
        museum.expect_at(reference, "a.txt")
        museum.expect_history(reference, watched_save)
    museum.step("echo next > a.tmp; cp a.txt d/v.txt; rm a.txt; mv a.tmp a.txt")
    for reference in "AC":
        museum.expect_question(reference, "a.txt", "d/v.txt", was="a.txt")
    museum.run("pick A 2")
    museum.expect_at("A", "d/v.txt")
    museum.expect_question("C", "a.txt", "d/v.txt", was="a.txt")


def stop_watcher_just_after_the_save(museum, stop):
    museum.shell(save)
    museum.watcher.send_signal(stop)
    assert museum.watcher.wait() == 0
    museum.expect_at("A", "a.txt")
    museum.expect_history("A", watched_save)


def watcher_is_interrupted(museum):
    stop_watcher_just_after_the_save(museum, signal.SIGINT)


def watchers_terminal_is_closed(museum):
    stop_watcher_just_after_the_save(museum, signal.SIGHUP)


def document_is_deleted_under_an_ordinary_name(museum):
    museum.step("echo new > a.tmp; mv a.txt old.txt; rm old.txt; mv a.tmp a.txt")
    museum.expect_question("A", "a.txt", was="a.txt")


def save_is_abandoned_and_the_document_restored(museum):
    museum.shell("echo new > a.tmp; rm a.txt; rm a.tmp; sleep 5")
    museum.expect_unplaced("missing")
    museum.step("echo cracked > a.txt")
    museum.expect_at("A", "a.txt")
    museum.expect_history("A", "went missing", "restored, with the same contents")


def only_hard_links_are_left(museum):
    museum.step("ln a.txt d/x.txt; ln a.txt d/y.txt; rm a.txt")
    question = museum.expect_question("A", "d/x.txt", "d/y.txt", was="a.txt")
    assert question.reason == "the file has moved, and has several names", question
    assert question.likenesses == ["the original", "the original"], question
    museum.run("scan", code=3)
    assert museum.complaints == "1 reference has no certain place\n", museum.complaints
    museum.step("rm d/x.txt")
    museum.expect_question("A", "d/y.txt", was="a.txt")


def report_is_named_as_a_backup_and_retired(museum):
    museum.shell("mv a.txt a.txt.bak; sleep 12")
    reason = "the file now has the name of a backup or a draft"
    assert museum.expect_question("A", "a.txt.bak", was="a.txt").reason == reason
    for _ in range(2):
        assert museum.run("retire A") == "A is retired\n"
    museum.expect_history("A", f"in doubt: {reason}", "retired by the registrar")
    assert museum.run("review") == ""
    museum.run("pick A 1", code=1)
    museum.expect_unplaced("retired")


def imports_are_counted_or_refused(museum):
    assert museum.import_links({}) == "0 links are saved\n"
    assert museum.import_links({"C": "a.txt"}) == "1 link is saved\n"
    path, invalid = museum.full("a.txt"), "\udcff"  # That's sent as the byte 0xFF.
    assert museum.run("import", code=1, input=f"D\t{path}\n\n{invalid}\t{path}\n") == ""
    assert "line 3" in museum.complaints, museum.complaints
    assert museum.run("list") == "A\tfound\ta.txt\nC\tfound\ta.txt\n"


def home_is_not_set(museum):
    del museum.env["CATALOG_HOME"]
    assert museum.run("list", code=2) == ""
    assert "CATALOG_HOME" in museum.complaints, museum.complaints


either = [only_hard_links_are_left, report_is_named_as_a_backup_and_retired]
watched = [two_references_share_the_saved_file, watcher_is_interrupted, watchers_terminal_is_closed]
watched += [document_is_deleted_under_an_ordinary_name, save_is_abandoned_and_the_document_restored]
unwatched = [imports_are_counted_or_refused, home_is_not_set]
play_all(OneReport, either + watched, either + unwatched)
