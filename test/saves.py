#!/usr/bin/env python3
# An editor saves by writing a draft, deleting the document and renaming the draft. A move to another
# disk looks much the same, so these take real disks.
import time
from museum import Museum, play_all, watched_save


class Desk(Museum):
    """A is linked to a.txt and B to b.txt, and there's a folder d."""

    pause = 3

    def prepare(self):
        self.step("mkdir d; echo cracked > a.txt; echo faded > b.txt")
        self.start_with_links({"A": "a.txt", "B": "b.txt"})
        time.sleep(self.pause)

    def expect_saved(self, path="a.txt"):
        self.expect_all_settled("A", path)
        assert "in doubt" not in self.run("history A")

    def expect_save_doubted(self, *others):
        """A is offered the file that has its name, and the others."""
        offers = sorted(["a.txt", *others], key=self.full)
        self.expect_question("A", *offers, was="a.txt", is_only=True)


def save(contents="new"):
    return f"echo {contents} > ps1A2B.tmp; rm a.txt; mv ps1A2B.tmp a.txt"


def document_is_saved(museum):
    museum.step(save())
    if not museum.is_watched:
        return museum.expect_save_doubted()
    museum.expect_saved()
    assert museum.events("A")[-1] == watched_save


def slow_save_is_followed_by_two_more_and_a_rename(museum):
    lines = "for n in 1 2 3 4 5; do sleep 1; echo $n >> a.txt.tmp; done"
    museum.step(f"{lines}; rm a.txt; mv a.txt.tmp a.txt")
    museum.step(save("second"))
    museum.step(save("third"))
    museum.step("mv a.txt c.txt")
    museum.expect_saved("c.txt")


def older_copy_does_not_count(museum):
    museum.step("cp a.txt d/postdated.txt; touch -d '+1 year' d/postdated.txt")
    museum.step(f"cp a.txt d/copy.txt; sleep 5; {save()}")
    museum.expect_saved()


def older_hard_link_does_not_count(museum):
    museum.step(f"ln a.txt d/copy.txt; sleep 5; {save()}")
    museum.expect_saved()


def copy_in_its_own_folder_does_not_count(museum):
    museum.step("echo new > a.tmp; cp a.txt a.txt.bak; rm a.txt; mv a.tmp a.txt")
    museum.expect_saved()


def document_is_copied_and_deleted(museum):
    museum.step("echo next > a.txt.part; cp -p a.txt d/vase.txt; rm a.txt; mv a.txt.part a.txt")
    museum.expect_save_doubted("d/vase.txt")


def document_goes_to_another_disk(museum):
    filed = f"{museum.annex}/vase.txt"
    museum.step(f"echo next > a.txt.part; mv a.txt '{filed}'; mv a.txt.part a.txt")
    museum.expect_save_doubted(filed)


def document_goes_to_a_new_folder_on_another_disk(museum):
    folder = f"{museum.annex}/new/pottery"
    museum.step("touch -d 2020-01-01 a.txt")
    filing = f"mkdir -p '{folder}'; mv a.txt '{folder}'"
    museum.step(f"echo next > a.txt.part; {filing}; mv a.txt.part a.txt")
    museum.expect_save_doubted(f"{folder}/a.txt")


def draft_has_another_references_contents(museum):
    museum.step("cp b.txt a.tmp; rm a.txt; mv a.tmp a.txt")
    museum.expect_save_doubted()
    museum.expect_at("B", "b.txt")


def question_after(steps, *others):
    def case(museum):
        museum.step(steps.replace("OUT", f"'{museum.outside}'"))
        museum.expect_save_doubted(*others)

    case.__name__ = steps
    return case


watched = [document_is_saved, slow_save_is_followed_by_two_more_and_a_rename]
watched += [older_copy_does_not_count, copy_in_its_own_folder_does_not_count]
watched += [older_hard_link_does_not_count]
watched += [document_is_copied_and_deleted, document_goes_to_another_disk]
watched += [document_goes_to_a_new_folder_on_another_disk, draft_has_another_references_contents]
watched += [
    question_after("echo new > a.txt.part; sleep 5; rm a.txt; mv a.txt.part a.txt"),
    question_after("echo new > a.txt.part; rm a.txt; sleep 5; mv a.txt.part a.txt"),
    question_after("rm a.txt; echo new > a.txt.part; mv a.txt.part a.txt"),
    question_after("rm a.txt; echo new > a.txt"),
    question_after("echo new > a.txt.part; mv a.txt OUT/; mv a.txt.part a.txt"),
    question_after("echo new > a.txt.part; mv a.txt d/; mv a.txt.part a.txt", "d/a.txt"),
    question_after("echo new > a.tmp; ln a.txt d/; rm a.txt; mv a.tmp a.txt", "d/a.txt"),
    question_after("echo new > a.tmp; mkdir e; ln a.txt e/; rm a.txt; mv a.tmp a.txt", "e/a.txt"),
]
play_all(Desk, watched, [document_is_saved])
