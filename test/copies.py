#!/usr/bin/env python3
# Staff copy files, keeping their names and times. This takes a real disk, since only a birth time
# shows that such a copy is new.
import time
from museum import Museum, play_all

identical = "an identical copy"


class Photos(Museum):
    """Starts with 1921.4 linked to photos/vase.jpg."""

    def prepare(self):
        self.step("mkdir photos exhibition web; echo 'a vase' > photos/vase.jpg")
        self.start_with_links({"1921.4": "photos/vase.jpg"})
        time.sleep(self.pause)

    def expect_likenesses(self, offers):
        """`offers` has each offer's path, and how `review` describes it."""
        question = self.expect_question("1921.4", *offers, was="photos/vase.jpg", is_only=True)
        assert question.likenesses == list(offers.values()), question
        assert self.run("list").count("\n") == 1

    def wait_for_question(self):
        """Lets the watcher decide before the next step, however slow the machine is."""
        time.sleep(3)
        self.run("scan", code=3)


def master_comes_back_retouched(museum):
    museum.step("cp -p photos/vase.jpg exhibition/")
    museum.step(f"mv photos/vase.jpg '{museum.outside}'")
    museum.wait_for_question()
    museum.step(f"echo retouched >> '{museum.outside}/vase.jpg'")
    museum.step(f"mv '{museum.outside}/vase.jpg' photos/")
    museum.expect_likenesses({
        "exhibition/vase.jpg": identical,
        "photos/vase.jpg": "the original with different contents",
    })
    museum.run("choose 1921.4 photos/vase.jpg")
    museum.expect_all_settled("1921.4", "photos/vase.jpg")


def master_comes_back_unchanged(museum):
    museum.step("cp -p photos/vase.jpg exhibition/")
    museum.step(f"mv photos/vase.jpg '{museum.outside}'")
    museum.wait_for_question()
    museum.step(f"mv '{museum.outside}/vase.jpg' photos/")
    museum.expect_all_settled("1921.4", "photos/vase.jpg")
    assert "exhibition/" not in museum.run("history 1921.4")


def master_is_saved_and_renamed(museum):
    museum.step("cp -rp photos photos-2026")
    museum.step("echo 'a cracked vase' > photos/draft; mv photos/draft photos/vase.jpg")
    museum.step("mv photos/vase.jpg photos/1921.4.jpg")
    museum.expect_likenesses({"photos-2026/vase.jpg": identical})
    museum.run("link --replace 1921.4 photos/1921.4.jpg")
    museum.expect_all_settled("1921.4", "photos/1921.4.jpg")


def master_is_deleted(museum):
    museum.step("cp -p photos/vase.jpg web/")
    museum.step("rm photos/vase.jpg")
    museum.run("scan", code=3)
    museum.expect_likenesses({"web/vase.jpg": identical})
    museum.run("choose 1921.4 web/vase.jpg")
    museum.expect_all_settled("1921.4", "web/vase.jpg")
    assert museum.events("1921.4")[-1] == "chosen by the registrar"


def folder_moves_to_another_disk(museum):
    museum.step(f"cp -rp photos '{museum.annex}'; rm -r photos")  # This is all that mv can do.
    museum.expect_likenesses({f"{museum.annex}/photos/vase.jpg": identical})


def master_is_restored(museum):
    museum.step("cp -p photos/vase.jpg exhibition/")
    museum.step("rm photos/vase.jpg")
    museum.step("cp -p exhibition/vase.jpg photos/")
    museum.expect_all_settled("1921.4", "photos/vase.jpg")
    assert museum.events("1921.4")[-1] == "restored, with the same contents"


def master_is_saved_and_renamed_as_a_copy_takes_its_place(museum):
    museum.step("cp -p photos/vase.jpg exhibition/")
    museum.step("cd photos; sed -i s/a/the/ vase.jpg; mv vase.jpg urn.jpg; cp ../exhibition/* .")
    museum.expect_likenesses({
        "exhibition/vase.jpg": identical,
        "photos/urn.jpg": "different contents",
        "photos/vase.jpg": identical,
    })


def master_is_renamed(museum):
    museum.step("cp -p photos/vase.jpg exhibition/")
    museum.step("mv photos/vase.jpg photos/amphora.jpg")
    museum.expect_all_settled("1921.4", "photos/amphora.jpg")


def master_is_retouched_keeping_its_size_and_time(museum):
    museum.step("head -c 100000 /dev/zero > photos/vase.jpg; touch -d 2020-01-01 photos/vase.jpg")
    museum.expect_all_settled("1921.4", "photos/vase.jpg")
    retouch = "echo x | dd of=vase.jpg bs=1 seek=10000 conv=notrunc status=none"
    museum.step(f"cd photos; {retouch}; touch -d 2020-01-01 vase.jpg")
    museum.expect_all_settled("1921.4", "photos/vase.jpg")
    assert museum.events("1921.4").count("edited in place") == 2


either = [master_is_deleted, folder_moves_to_another_disk, master_is_renamed]
watched = either + [master_comes_back_retouched, master_comes_back_unchanged]
watched += [master_is_saved_and_renamed_as_a_copy_takes_its_place]
watched += [master_is_retouched_keeping_its_size_and_time]
unwatched = either + [master_is_saved_and_renamed, master_is_restored]
play_all(Photos, watched, unwatched)
