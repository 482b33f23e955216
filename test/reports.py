#!/usr/bin/env python3
# What can befall a folder of reports, and its watcher, on a real disk.
import time
from museum import Museum, play_all, watched_save

set_aside = "the file is now in a backup folder or the trash"
remove_requests = 'rm -r "$CATALOG_HOME/saved/requests"'
add_binary_file = r'printf "\377\376" > "$CATALOG_HOME/saved/requests/.DS_Store"'
add_folder = 'mkdir -p "$CATALOG_HOME/saved/requests/@eaDir"'


class ReportsFolder(Museum):
    """Starts with A linked to reports/a.txt, and B to reports/b.txt."""

    def prepare(self):
        self.step("echo unrelated > other.txt")
        self.step("mkdir reports; echo cracked > reports/a.txt; echo faded > reports/b.txt")
        self.start_with_links({"A": "reports/a.txt", "B": "reports/b.txt"})
        time.sleep(self.pause)


def edited_copy_takes_the_folders_name(museum):
    museum.step("cp -r reports work; echo mended >> work/a.txt")
    museum.step("mv reports reports.bak; mv work reports")
    for reference, name in [("A", "a.txt"), ("B", "b.txt")]:
        was = f"reports/{name}"
        question = museum.expect_question(reference, f"reports.bak/{name}", was, was=was)
        assert question.reason == set_aside
    museum.run("choose A reports/a.txt")
    museum.expect_at("A", "reports/a.txt")
    museum.expect_question("B", "reports.bak/b.txt", "reports/b.txt", was="reports/b.txt")


def folder_is_set_aside_and_brought_back(museum):
    museum.step("mv reports reports.OLD")
    museum.run("scan", code=3)
    reference, question = next(iter(museum.review().items()))
    assert (reference, question.state, question.reason) == ("A", "is in doubt", set_aside)
    museum.step("mv reports.OLD reports")
    for reference, name in [("A", "a.txt"), ("B", "b.txt")]:
        museum.expect_at(reference, f"reports/{name}")
        assert "reports.OLD" not in museum.run(f"history {reference}")


def file_is_trashed_and_written_anew(museum):
    museum.step("mkdir -p .Trash-1000/files; mv reports/a.txt .Trash-1000/files/; sleep 3")
    museum.step("echo mended > reports/a.txt")
    museum.expect_question("A", ".Trash-1000/files/a.txt", "reports/a.txt", was="reports/a.txt")
    museum.expect_at("B", "reports/b.txt")


def file_is_chosen_in_the_bin(museum):
    binned = "#recycle/2027/reports"
    museum.step("mkdir -p '#recycle/2027'; mv reports '#recycle/2027/'")
    museum.expect_question("A", f"{binned}/a.txt", was="reports/a.txt")
    museum.expect_question("B", f"{binned}/b.txt", was="reports/b.txt")
    museum.run(f"choose A {binned}/a.txt")
    museum.step(f"cd '{binned}'; mv a.txt c.txt")
    museum.expect_at("A", f"{binned}/c.txt")
    museum.step(f"mkdir x.bak; mv '{binned}/c.txt' x.bak/")
    museum.expect_question("A", "x.bak/c.txt", was=f"{binned}/c.txt")


def folder_gets_ordinary_names(museum):
    folder = "reports-2026"
    museum.step(f"mv reports {folder}; mkdir reports; echo new > reports/a.txt")
    museum.expect_at("A", f"{folder}/a.txt")
    for name in ["tmp", "20270106", "scans_original", "old", "Trash pit finds"]:
        museum.step(f"mv '{folder}' '{name}'")
        museum.expect_at("A", f"{name}/a.txt")
        assert museum.run("review") == ""
        folder = name


def old_file_takes_a_saved_reports_name(museum):
    museum.step("mv reports/a.txt reports/a.txt~; echo mended > reports/a.txt")
    museum.step("mv reports/a.txt reports/c.txt; mv other.txt reports/a.txt")
    museum.expect_question("A", "reports/a.txt", "reports/a.txt~", was="reports/a.txt")


def expect_save_to_be_seen(museum):
    museum.step("sed -i s/cracked/mended/ reports/a.txt")
    museum.run("scan")
    assert museum.watcher.poll() is None
    museum.expect_at("A", "reports/a.txt")
    assert museum.events("A")[-1] == watched_save


def requests_are_removed(museum):
    museum.step(remove_requests)
    expect_save_to_be_seen(museum)


def binary_file_is_among_the_requests(museum):
    museum.step(add_binary_file)
    expect_save_to_be_seen(museum)


def folder_is_among_the_requests(museum):
    museum.step(add_folder)
    expect_save_to_be_seen(museum)


def watcher_starts_with_strays(museum):
    museum.step(f"{add_folder}; {add_binary_file}")
    museum.start_watcher()
    museum.run("scan")
    expect_save_to_be_seen(museum)


either = [edited_copy_takes_the_folders_name, folder_is_set_aside_and_brought_back]
either += [file_is_trashed_and_written_anew, file_is_chosen_in_the_bin, folder_gets_ordinary_names]
watched = [requests_are_removed, binary_file_is_among_the_requests, folder_is_among_the_requests]
unwatched = [old_file_takes_a_saved_reports_name, watcher_starts_with_strays]
play_all(ReportsFolder, either + watched, either + unwatched)
