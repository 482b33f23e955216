#!/usr/bin/env python3
# Relocating a folder that has been copied, on a real disk.
import os
from museum import Museum, play_all


class Move(Museum):
    """Lists old and new. A is linked to old/r/a.txt, and B to old/r/b.txt."""

    def prepare(self):
        self.step("mkdir -p old/r new; echo cracked > old/r/a.txt; echo faded > old/r/b.txt")
        self.list_folders(f"{self.top}/old", f"{self.top}/new")
        self.start_with_links({"A": "old/r/a.txt", "B": "old/r/b.txt"})

    def copy(self):
        self.step("cp -r old/r new/r")

    def relist(self, *folders):
        self.list_folders(*folders)
        if self.is_watched:
            self.watcher.terminate()
            self.watcher.wait()
            self.start_watcher()

    def expect_outcomes(self, arguments="old/r new/r", **outcomes):
        """Each reference's file is named after its first letter."""
        code = 0 if set(outcomes.values()) <= {"linked", "would link"} else 3
        to = arguments.split()[1]
        lines = [f"{name}\t{word}\t{to}/{name[0].lower()}.txt" for name, word in outcomes.items()]
        printed = self.run(f"relocate {arguments}", code)
        assert printed.splitlines() == lines, printed

    def states(self):
        return [line.split("\t")[1] for line in self.run("list").splitlines()]


def old_folder_is_removed(museum):
    museum.copy()
    museum.step("rm -r old/r")
    museum.expect_outcomes("old/r new/r --dry-run", A="would link", B="would link")
    assert museum.states() == ["in doubt", "in doubt"]
    museum.expect_outcomes(A="linked", B="linked")
    assert museum.run("review") == ""
    assert museum.run("history A").endswith("\tnew/r/a.txt\trelocated by the registrar\n")
    assert museum.run("relocate old/r new/r", code=1) == ""
    museum.step("sed -i.bak s/cracked/mended/ new/r/a.txt")
    museum.expect_at("A", "new/r/a.txt")


def old_file_is_edited_after_the_copy(museum):
    museum.copy()
    museum.step("mkdir old/r2; echo chipped > old/r2/c.txt")
    museum.run("link C old/r2/c.txt")
    museum.step("cp -r old/r2 new/r2")
    museum.run("link R old/r/b.txt")
    museum.run("retire R")
    museum.step("echo mended >> old/r/a.txt")
    museum.expect_outcomes("old/r/ new/r", A="differs", B="linked")
    museum.expect_at("A", "old/r/a.txt")
    museum.step("cp old/r/a.txt new/r/a.txt")
    museum.expect_outcomes(A="linked")
    museum.step("rm -r old/r")
    museum.expect_at("A", "new/r/a.txt")
    museum.expect_at("B", "new/r/b.txt")
    museum.expect_at("C", "old/r2/c.txt")


def expect_forms_to_keep_their_names(museum, lose_old_folder):
    paths = {"A": "r/a.txt", "B": "r/b.txt"}
    forms = {f"F{n}": f"r/forms/{n}.txt" for n in range(31)}
    museum.step("mkdir old/r/forms; touch old/r/forms/0.txt")
    museum.step("for n in $(seq 30); do echo blank > old/r/forms/$n.txt; done")
    old_paths = {name: f"old/{path}" for name, path in forms.items()}
    museum.import_links(old_paths)
    museum.copy()
    lose_old_folder()
    for command, word in [("relocate old/r new/r", "linked"), ("list", "found")]:
        lines = [f"{name}\t{word}\tnew/{path}" for name, path in (paths | forms).items()]
        assert museum.run(command).splitlines() == lines


def old_folder_is_unlisted(museum):
    expect_forms_to_keep_their_names(museum, lambda: museum.relist(f"{museum.top}/new"))


def old_folder_is_out_of_reach(museum):
    expect_forms_to_keep_their_names(museum, lambda: museum.step("mv old away"))


def listed_folder_is_removed(museum):
    museum.copy()
    museum.step("rm -r old")
    museum.expect_outcomes(A="linked", B="linked")


def copy_is_damaged_or_a_symbolic_link(museum):
    museum.step("head -c 1000000 /dev/zero > old/r/a.txt")
    museum.run("scan")
    museum.copy()
    museum.step("printf x | dd of=new/r/a.txt bs=1 seek=100000 conv=notrunc status=none")
    museum.step('touch -r old/r/a.txt new/r/a.txt; ln -sf "$PWD/old/r/b.txt" new/r/b.txt')
    histories = [museum.run(f"history {reference}") for reference in "AB"]
    museum.expect_outcomes(A="differs", B="absent")
    museum.import_links({"A": "new/r/a.txt", "B": "new/r/none.txt"}, "--replace", code=1)
    assert [museum.run(f"history {reference}") for reference in "AB"] == histories
    museum.import_links({"A": "new/r/a.txt"}, "--replace")
    museum.expect_at("A", "new/r/a.txt")


def old_file_is_saved_with_no_backup(museum):
    museum.copy()
    museum.step("sed -i s/cracked/mended/ old/r/a.txt")
    outcome, state = ("differs", "found") if museum.is_watched else ("contested", "in doubt")
    museum.expect_outcomes(A=outcome, B="linked")
    assert museum.run("list").startswith(f"A\t{state}\told/r/a.txt\n")


def later_version_is_lost_from_sight(museum):
    museum.run("retire B")
    museum.copy()
    museum.step("rm old/r/a.txt; echo mended > old/r/a.txt")
    museum.expect_outcomes("old/r new/r --dry-run", A="contested")
    museum.step("mv old/r/a.txt old/r/later.txt")
    museum.step("sed -i s/mended/glued/ old/r/later.txt")
    museum.expect_outcomes(A="contested")
    museum.step("rm old/r/later.txt")
    museum.expect_outcomes(A="contested")
    museum.run("choose A new/r/a.txt")
    museum.expect_at("A", "new/r/a.txt")


def files_are_shared_or_taken(museum):
    museum.copy()
    museum.run("link A2 old/r/a.txt")
    museum.run("link X new/r/b.txt")
    museum.expect_outcomes(A="linked", B="taken", A2="linked")
    museum.run("retire X")
    museum.expect_outcomes(B="linked")


def copy_takes_the_folders_name(museum):
    museum.copy()
    museum.step("mv old/r old/r.bak")
    museum.step("cp -r old/r.bak old/r; echo mended >> old/r/a.txt")
    museum.expect_outcomes("old/r old/r", A="differs", B="linked")
    museum.expect_outcomes("old/r old/r.bak", A="contested", B="linked")
    museum.expect_at("B", "old/r.bak/b.txt")


def destination_wont_do(museum):
    museum.copy()
    for to in ["new/r/a.txt", "new/none", museum.outside]:
        assert museum.run(f"relocate old/r {to}", code=1) == ""


def copy_is_a_listed_folder_on_another_disk(museum):
    museum.relist(f"{museum.top}/old", museum.annex)
    museum.step(f"cp old/r/* {museum.annex}")
    museum.expect_outcomes(f"old/r {museum.annex}", A="linked", B="linked")
    museum.expect_at("A", f"{museum.annex}/a.txt")


def folders_name_isnt_utf8(museum):
    name = os.fsdecode(b"caf\xe9")
    museum.step(f"mv old/r old/{name}; cp -r old/{name} new/r")
    museum.expect_outcomes(f"old/{name} new/r", A="linked", B="linked")


cases = [old_folder_is_removed, old_file_is_edited_after_the_copy, old_folder_is_unlisted]
cases += [old_folder_is_out_of_reach, copy_is_damaged_or_a_symbolic_link, files_are_shared_or_taken]
cases += [old_file_is_saved_with_no_backup, copy_takes_the_folders_name, destination_wont_do]
cases += [copy_is_a_listed_folder_on_another_disk, folders_name_isnt_utf8]
cases += [later_version_is_lost_from_sight, listed_folder_is_removed]
play_all(Move, cases, cases)
