#!/usr/bin/env python3
# Staff's mistakes that look like edits and saves, on a real disk.
import time
from museum import Museum, play_all, program


class TwoReports(Museum):
    """A is linked to a.txt, and B to b.txt."""

    def prepare(self):
        self.list_folders(self.top)
        self.step("echo cracked > a.txt; echo faded > b.txt")
        self.start_with_links({"A": "a.txt", "B": "b.txt"})
        time.sleep(self.pause)


def edited_report_is_copied_over_another(museum):
    museum.step("echo more >> b.txt; cp b.txt a.txt")
    museum.expect_question("A", "a.txt", was="a.txt")
    if not museum.is_watched:
        museum.expect_question("B", "b.txt", was="b.txt")
    museum.run("choose B b.txt")
    museum.step("true")
    museum.expect_question("A", "a.txt", was="a.txt")
    museum.expect_at("B", "b.txt")


def identical_reports_get_the_same_line(museum):
    museum.step("cp a.txt b.txt")
    museum.run("link B b.txt --replace")
    museum.step("echo more >> a.txt; echo more >> b.txt")
    assert museum.run("review") == ""


def references_share_a_file_that_was_edited_between_their_links(museum):
    museum.step(f"echo more >> a.txt; '{program}' link C a.txt > /dev/null; echo more >> a.txt")
    assert museum.run("review") == ""


def edited_report_is_moved_over_another(museum):
    museum.step("echo more >> b.txt; mv b.txt a.txt")
    museum.expect_question("A", "a.txt", was="a.txt")
    museum.expect_at("B", "a.txt")


def overwritten_report_has_a_backup(museum):
    museum.step("echo more >> b.txt; cp --backup b.txt a.txt")
    museum.expect_question("A", "a.txt", "a.txt~", was="a.txt")


def file_scan(museum, pause, filed):
    museum.step("mkdir inbox pottery; echo 'a vase' > inbox/scan.jpg")
    museum.run("link S inbox/scan.jpg")
    museum.step(
        f"sleep 2; echo 'an urn' > inbox/scan.jpg.part; sleep {pause};"
        f" mv inbox/scan.jpg {filed}; mv inbox/scan.jpg.part inbox/scan.jpg"
    )
    museum.expect_question("S", *sorted(["inbox/scan.jpg", filed]), was="inbox/scan.jpg")


def scan_is_filed_while_the_next_waits(museum):
    file_scan(museum, 5, "pottery/vase.jpg")


def scan_is_filed_just_as_the_next_is_written(museum):
    file_scan(museum, 0, "pottery/vase.jpg")


def scan_is_filed_in_its_own_folder(museum):
    file_scan(museum, 5, "inbox/vase.jpg")


def editors_saves_are_followed(museum):
    for number, save in enumerate([
        "echo $n > .a.tmp; mv a.txt 'version 2'; mv .a.tmp a.txt",
        "echo $n > a.txt.part; sleep 5; mv a.txt.part a.txt",
        "echo $n > a.txt.part; sleep 5; mv a.txt a.txt~; mv a.txt.part a.txt",
        "echo $n > '~WRD0000.tmp'; sleep 5; mv a.txt '~WRL0001.tmp'; mv '~WRD0000.tmp' a.txt;"
        " rm '~WRL0001.tmp'",
    ]):
        museum.step(f"n={number}; {save}")
        museum.expect_at("A", "a.txt")
        assert museum.run("history A").count("saved as a new file") == number + 1


cases = [edited_report_is_copied_over_another, identical_reports_get_the_same_line]
cases += [references_share_a_file_that_was_edited_between_their_links]
cases += [edited_report_is_moved_over_another, overwritten_report_has_a_backup]
watched = [scan_is_filed_while_the_next_waits, scan_is_filed_just_as_the_next_is_written]
watched += [scan_is_filed_in_its_own_folder, editors_saves_are_followed]
play_all(TwoReports, cases + watched, cases)
