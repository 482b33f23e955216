#!/usr/bin/env python3
# Staff copy files, keeping their names and times. This takes a real disk, since only a birth time
# shows that such a copy is new.
import re, time
from museum import Museum, play_all


class Photos(Museum):
    """Starts with 1921.4 linked to photos/vase.jpg."""

    def __init__(self, cleanup, is_watched):
        super().__init__(cleanup)
        self.step("mkdir photos exhibition web; echo 'a vase' > photos/vase.jpg")
        if is_watched:
            self.start_watcher()
        self.run("link 1921.4 photos/vase.jpg")
        time.sleep(2)

    def expect_at(self, path):
        assert self.run("where 1921.4") == f"{path}\n"
        assert self.run("review") == ""

    def expect_question(self, *offers):
        assert self.run("where 1921.4", code=3) == ""
        assert self.run("list") == "1921.4\tin doubt\tphotos/vase.jpg\n"
        review = self.run("review", code=3)
        assert re.findall(r"may be  \[\d+\] (.*) \((.*?),", review) == list(offers), review

    def wait_for_question(self):
        """Lets the watcher decide before the next step, however slow the machine is."""
        time.sleep(3)
        self.run("scan", code=3)

    def last_event(self):
        return self.run("history 1921.4").splitlines()[-1].split("\t")[2]


def master_comes_back_retouched(museum):
    museum.step("cp -p photos/vase.jpg exhibition/")
    museum.step(f"mv photos/vase.jpg '{museum.outside}'")
    museum.wait_for_question()
    museum.step(f"echo retouched >> '{museum.outside}/vase.jpg'")
    museum.step(f"mv '{museum.outside}/vase.jpg' photos/")
    museum.expect_question(
        ("exhibition/vase.jpg", "an identical copy"),
        ("photos/vase.jpg", "the original with different contents"),
    )
    museum.run("choose 1921.4 photos/vase.jpg")
    museum.expect_at("photos/vase.jpg")


def master_comes_back_unchanged(museum):
    museum.step("cp -p photos/vase.jpg exhibition/")
    museum.step(f"mv photos/vase.jpg '{museum.outside}'")
    museum.wait_for_question()
    museum.step(f"mv '{museum.outside}/vase.jpg' photos/")
    museum.expect_at("photos/vase.jpg")
    assert "exhibition/" not in museum.run("history 1921.4")


def master_is_saved_and_renamed(museum):
    museum.step("cp -rp photos photos-2026")
    museum.step("echo 'a cracked vase' > photos/draft; mv photos/draft photos/vase.jpg")
    museum.step("mv photos/vase.jpg photos/1921.4.jpg")
    museum.expect_question(("photos-2026/vase.jpg", "an identical copy"))
    museum.run("link --replace 1921.4 photos/1921.4.jpg")
    museum.expect_at("photos/1921.4.jpg")


def master_is_deleted(museum):
    museum.step("cp -p photos/vase.jpg web/")
    museum.step("rm photos/vase.jpg")
    museum.run("scan", code=3)
    museum.expect_question(("web/vase.jpg", "an identical copy"))
    museum.run("choose 1921.4 web/vase.jpg")
    museum.expect_at("web/vase.jpg")
    assert museum.last_event() == "chosen by the registrar"


def folder_moves_to_another_disk(museum):
    museum.step(f"cp -rp photos '{museum.annex}'; rm -r photos")  # This is all that mv can do.
    museum.expect_question((f"{museum.annex}/photos/vase.jpg", "an identical copy"))


def master_is_restored(museum):
    museum.step("cp -p photos/vase.jpg exhibition/")
    museum.step("rm photos/vase.jpg")
    museum.step("cp -p exhibition/vase.jpg photos/")
    museum.expect_at("photos/vase.jpg")
    assert museum.last_event() == "restored, with the same contents"


def master_is_saved_and_renamed_as_a_copy_takes_its_place(museum):
    museum.step("cp -p photos/vase.jpg exhibition/")
    museum.step("cd photos; sed -i s/a/the/ vase.jpg; mv vase.jpg urn.jpg; cp ../exhibition/* .")
    museum.expect_question(
        ("exhibition/vase.jpg", "an identical copy"),
        ("photos/urn.jpg", "different contents"),
        ("photos/vase.jpg", "an identical copy"),
    )


def master_is_renamed(museum):
    museum.step("cp -p photos/vase.jpg exhibition/")
    museum.step("mv photos/vase.jpg photos/amphora.jpg")
    museum.expect_at("photos/amphora.jpg")


def master_is_retouched_keeping_its_size_and_time(museum):
    museum.step("head -c 100000 /dev/zero > photos/vase.jpg; touch -d 2020-01-01 photos/vase.jpg")
    museum.expect_at("photos/vase.jpg")
    retouch = "echo x | dd of=vase.jpg bs=1 seek=10000 conv=notrunc status=none"
    museum.step(f"cd photos; {retouch}; touch -d 2020-01-01 vase.jpg")
    museum.expect_at("photos/vase.jpg")
    assert museum.run("history 1921.4").count("edited in place") == 2


either = [master_is_deleted, folder_moves_to_another_disk, master_is_renamed]
watched = either + [master_comes_back_retouched, master_comes_back_unchanged]
watched += [master_is_saved_and_renamed_as_a_copy_takes_its_place]
watched += [master_is_retouched_keeping_its_size_and_time]
unwatched = either + [master_is_saved_and_renamed, master_is_restored]
play_all(Photos, watched, unwatched)
