#!/usr/bin/env python3
# Answering questions by number, on a real disk.
import os, subprocess, time
from museum import Museum, play_all, program


class Copies(Museum):
    """A is linked to r/a.txt, which has copies in x and y, and B to r/b.txt, with one in x."""

    def prepare(self):
        self.list_folders(self.top)
        self.step("mkdir r x y; echo cracked > r/a.txt; echo faded > r/b.txt")
        self.start_with_links({"A": "r/a.txt", "B": "r/b.txt"})
        self.step("cp r/a.txt r/b.txt x; cp r/a.txt y")

    def remove_originals(self):
        self.step("rm r/*")

    def expect_pick(self, reference, number, path):
        assert self.run(f"pick {reference} {number}") == f"{reference}\t{path}\n"
        self.expect_at(reference, path)
        assert self.run(f"history {reference}").endswith(f"\t{path}\tchosen by the registrar\n")

    def expect_refusal(self, arguments, code=1):
        histories = [self.run(f"history {reference}") for reference in "AB"]
        assert self.run(f"pick {arguments}", code) == ""
        assert [self.run(f"history {reference}") for reference in "AB"] == histories


def one_review_serves_for_every_question(museum):
    museum.remove_originals()
    assert museum.offers() == {"A": ["x/a.txt", "y/a.txt"], "B": ["x/b.txt"]}
    museum.expect_pick("A", 2, "y/a.txt")
    museum.expect_pick("B", 1, "x/b.txt")
    assert museum.run("review") == ""


def picked_file_is_followed(museum):
    museum.remove_originals()
    museum.review()
    museum.expect_pick("A", 1, "x/a.txt")
    museum.step("sed -i.bak s/cracked/mended/ x/a.txt")
    museum.step("mv x z")
    museum.expect_at("A", "z/a.txt")
    museum.expect_refusal("A 2")
    museum.expect_at("A", "z/a.txt")


def wrong_picks_change_nothing(museum):
    museum.remove_originals()
    museum.review()
    for arguments in ["A 3", "B 2", "Q 1"]:
        museum.expect_refusal(arguments)
    for arguments in ["A 0", "A two", "A"]:
        museum.expect_refusal(arguments, code=2)
    museum.expect_pick("A", 1, "x/a.txt")


def there_are_twelve_offers(museum):
    museum.step("for n in $(seq -w 11); do cp r/b.txt y/b$n.txt; done")
    museum.remove_originals()
    assert museum.offers()["B"] == ["x/b.txt"] + [f"y/b{n:02}.txt" for n in range(1, 12)]
    museum.expect_pick("B", 12, "y/b11.txt")


def offers_name_isnt_utf8(museum):
    path = os.fsdecode(b"x/b\xe9.txt")
    museum.step(f"mv x/b.txt {path}")
    museum.remove_originals()
    [shown] = museum.offers()["B"]
    assert museum.run("pick B 1") == f"B\t{shown}\n"
    printed = subprocess.check_output([program, "where", "B"], env=museum.env)
    assert printed == os.fsencode(f"{museum.top}/{path}\n")


def another_file_has_the_old_name(museum):
    museum.step("rm r/*; echo mended > r/a.txt")
    assert museum.offers()["A"] == ["r/a.txt", "x/a.txt", "y/a.txt"]
    museum.expect_pick("A", 1, "r/a.txt")


def reference_is_missing_or_retired(museum):
    museum.step("echo chipped > r/c.txt")
    museum.run("link C r/c.txt")
    museum.remove_originals()
    question = museum.review()["C"]
    assert (question.state, question.reason, question.offers) == ("is missing", None, []), question
    museum.expect_refusal("C 1")
    museum.run("retire B")
    museum.expect_refusal("B 1")


def pick_is_killed(museum):
    museum.remove_originals()
    museum.review()
    museum.keep_ledger()
    for delay in [0, 0.001, 0.002, 0.004, 0.008, 0.016, 0.032, None]:
        streams = dict(stdout=subprocess.PIPE, bufsize=0)
        with subprocess.Popen([program, "pick", "A", "2"], env=museum.env, **streams) as picker:
            printed = picker.stdout.readline() if delay is None else time.sleep(delay)
            picker.kill()
            printed = printed or picker.stdout.read()
        assert printed or delay is not None
        line = museum.run("list").splitlines()[0]
        assert line == "A\tfound\ty/a.txt" or (line == "A\tin doubt\tr/a.txt" and not printed), line
        museum.restore_ledger()


def offers_change_after_the_review(museum):
    museum.remove_originals()
    museum.review()
    museum.step("cp x/a.txt x/0.txt; cp x/b.txt y; rm x/b.txt")
    museum.run("scan", code=3)
    museum.expect_pick("A", 2, "y/a.txt")
    museum.expect_refusal("B 1")
    assert museum.offers() == {"B": ["y/b.txt"]}
    museum.expect_pick("B", 1, "y/b.txt")


def offers_are_replaced_or_edited_after_the_review(museum):
    museum.remove_originals()
    museum.review()
    museum.step("rm x/a.txt; cp y/a.txt x; echo mended >> x/b.txt")
    museum.run("scan", code=3)
    museum.expect_refusal("A 1")
    museum.expect_refusal("B 1")
    museum.review()
    museum.expect_pick("B", 1, "x/b.txt")


def offer_is_saved(museum):
    museum.step("rm y/a.txt r/a.txt")
    assert museum.offers() == {"A": ["x/a.txt"]}
    museum.step("sed -i.bak s/cracked/mended/ x/a.txt")
    question = museum.expect_question("A", "x/a.txt", "x/a.txt.bak", was="r/a.txt", is_only=True)
    assert question.likenesses == ["different contents", "an identical copy"], question
    museum.step("rm x/a.txt.bak; sed -i s/mended/glued/ x/a.txt")
    assert museum.offers() == {"A": ["x/a.txt"]}
    museum.expect_pick("A", 1, "x/a.txt")


def review_one_offer(museum):
    museum.step("rm y/a.txt r/a.txt")
    assert museum.offers() == {"A": ["x/a.txt"]}


def expect_another_review_after(museum, change):
    review_one_offer(museum)
    museum.step(change)
    museum.expect_refusal("A 1")
    assert museum.offers() == {"A": ["x/a.txt"]}


def offer_is_overwritten_with_anothers_report(museum):
    expect_another_review_after(museum, "cp r/b.txt x/a.txt")


def offer_gains_a_line(museum):
    expect_another_review_after(museum, "echo more >> x/a.txt")
    museum.expect_pick("A", 1, "x/a.txt")


def offer_is_edited_between_the_sampled_blocks_and_keeps_its_time(museum):
    museum.step("head -c 100000 /dev/zero | tee r/a.txt > x/a.txt")
    museum.run("link A r/a.txt --replace")
    edit = "printf x | dd of=x/a.txt bs=1 seek=10000 conv=notrunc status=none"
    time_kept = f"{museum.outside}/time"
    change = f"touch -r x/a.txt {time_kept}; {edit}; touch -r {time_kept} x/a.txt"
    expect_another_review_after(museum, change)
    question = museum.review()["A"]
    assert (question.offers, question.likenesses) == (["x/a.txt"], ["different contents"]), question
    museum.expect_pick("A", 1, "x/a.txt")


def offers_mode_is_changed(museum):
    review_one_offer(museum)
    museum.step("chmod g+w x/a.txt")
    museum.expect_pick("A", 1, "x/a.txt")


cases = [one_review_serves_for_every_question, picked_file_is_followed, wrong_picks_change_nothing]
cases += [there_are_twelve_offers, offers_name_isnt_utf8, another_file_has_the_old_name]
cases += [reference_is_missing_or_retired, pick_is_killed, offers_change_after_the_review]
cases += [offers_are_replaced_or_edited_after_the_review, offer_is_saved]
cases += [offer_is_overwritten_with_anothers_report, offer_gains_a_line, offers_mode_is_changed]
cases += [offer_is_edited_between_the_sampled_blocks_and_keeps_its_time]
play_all(Copies, cases, cases)
