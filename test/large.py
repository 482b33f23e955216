#!/usr/bin/env python3
# A large collection: LINKS references (20,000 unless it's set), and as many files that aren't
# linked. All the files are the same size, as scans often are.
import os, shutil, time
from museum import Museum, play_all

count = int(os.environ.get("LINKS", 20_000))


def path(wing, number, name="scan"):
    return f"{wing}/{number // 100}/{name}{number}.tif"


class Wings(Museum):
    """Starts with each reference on a scan in the east wing."""

    def prepare(self):
        self.list_folders(self.top)
        for wing in ["east", "unlinked"]:
            for n in range(count):
                self.write(path(wing, n), f"{wing} {n}".ljust(30))
        self.import_links({f"R{n}": path("east", n) for n in range(count)})
        self.expect_at("R7", path("east", 7))

    def run(self, arguments, *others, **options):
        began = time.monotonic()
        printed = super().run(arguments, *others, **options)
        print(f"{arguments.split()[0]}: {time.monotonic() - began:.1f} s")
        return printed

    def rename(self, old, new):
        os.rename(self.full(old), self.full(new))

    def expect_all_at(self, wing, name="scan"):
        lines = self.run("list").splitlines()
        assert lines == [f"R{n}\tfound\t{path(wing, n, name)}" for n in range(count)], lines[:3]

    def expect_all_offered(self, *wings):
        """Returns the Questions."""
        questions = self.review()
        offers = [question.offers for question in questions.values()]
        assert offers == [[path(wing, n) for wing in wings] for n in range(count)], offers[:3]
        return questions.values()


def reorganize_unwatched(museum):
    print("A folder is moved with no watcher.")
    museum.rename("east", "west")
    museum.expect_all_at("west")

    print("It's copied and taken away, as in a move to another disk.")
    shutil.copytree(museum.full("west"), museum.full("north"))
    museum.rename("west", f"{museum.outside}/away")
    for question in museum.expect_all_offered("north"):
        assert question.likenesses == ["an identical copy"], question
    assert museum.run("where R7", code=3) == ""

    print("The originals come back.")
    museum.rename(f"{museum.outside}/away", "west")
    museum.expect_all_at("west")

    print("They become a backup, and the copies take their place.")
    museum.rename("west", "west.bak")
    museum.rename("north", "west")
    museum.run("scan", code=3)
    museum.expect_all_offered("west.bak", "west")

    print("Two of the questions are answered, by path and by number.")
    last = count - 1
    assert museum.run(f"choose R0 {path('west.bak', 0)}") == f"R0\t{path('west.bak', 0)}\n"
    assert museum.run(f"pick R{last} 1") == f"R{last}\t{path('west.bak', last)}\n"

    print("The copies are deleted, and the backup gets its name back.")
    shutil.rmtree(museum.full("west"))
    museum.rename("west.bak", "west")
    museum.expect_all_at("west")


def reorganize_watched(museum):
    museum.start_watcher()
    museum.run("scan")

    print("Every file is renamed under the watcher, and then every folder.")
    for n in range(count):
        museum.rename(path("west", n), path("west", n, "plate"))
    os.mkdir(museum.full("south"))
    time.sleep(1)
    for folder in os.listdir(museum.full("west")):
        museum.rename(f"west/{folder}", f"south/{folder}")
    museum.run("scan")
    museum.expect_all_at("south", "plate")

    print("Everything is deleted.")
    shutil.rmtree(museum.full("south"))
    assert [question.state for question in museum.review().values()] == ["is missing"] * count

    print("As many references share one register, which is written in pieces.")
    with open(museum.full("register"), "wb", buffering=0) as register:
        museum.import_links({f"A{n}": "register" for n in range(count)})
        for _ in range(100):
            register.write(b"a page")
            time.sleep(0.002)
    assert museum.run("where A7", timeout=count / 400) == "register\n"

    with open(f"/proc/{museum.watcher.pid}/status") as status:
        print(*(line.strip() for line in status if line.startswith("VmHWM")))


def everything_is_reorganized(museum):
    reorganize_unwatched(museum)
    reorganize_watched(museum)


play_all(Wings, [], [everything_is_reorganized])
