#!/usr/bin/env python3
# Staff copy files, keeping their names and times. This takes a real disk, since only a birth time
# shows that such a copy is new. The cases run side by side, each in a museum of its own.
import concurrent.futures, contextlib, json, os, re, subprocess, tempfile, time

program = os.path.abspath(os.environ["PROGRAM"])


class Museum:
    """Starts with 1921.4 linked to photos/vase.jpg, in the first of two listed folders."""

    def __init__(self, cleanup, is_watched):
        def new_folder(parent):
            return os.path.realpath(cleanup.enter_context(tempfile.TemporaryDirectory(dir=parent)))

        self.top, self.outside, home = new_folder("."), new_folder("."), new_folder(".")

        # Where there's no second disk, the annex is on the first.
        self.annex = new_folder("/dev/shm" if os.access("/dev/shm", os.W_OK) else ".")
        self.env = dict(os.environ, CATALOG_HOME=home)
        with open(f"{home}/folders.json", "w") as config:
            json.dump({"folders": [self.top, self.annex]}, config)
        self.step("mkdir photos exhibition web; echo 'a vase' > photos/vase.jpg")
        if is_watched:
            pipes = dict(stdout=subprocess.DEVNULL, stderr=subprocess.PIPE)
            watcher = subprocess.Popen([program, "watch"], env=self.env, **pipes)
            cleanup.enter_context(watcher)
            cleanup.callback(watcher.kill)
            assert b"watching" in watcher.stderr.readline()
        self.run("link 1921.4 photos/vase.jpg")
        time.sleep(2)

    def step(self, command):
        subprocess.run(command, shell=True, cwd=self.top, check=True)
        time.sleep(2)

    def run(self, arguments, code=0):
        command = [program, *arguments.split()]
        done = subprocess.run(command, cwd=self.top, env=self.env, capture_output=True, text=True)
        printed = done.stdout.replace(f"{self.top}/", "")
        assert done.returncode == code, (arguments, done.returncode, printed, done.stderr)
        return printed

    def expect_at(self, path):
        assert self.run("where 1921.4") == f"{path}\n"
        assert self.run("review") == ""

    def expect_question(self, *offers):
        assert self.run("where 1921.4", code=3) == ""
        assert self.run("list") == "1921.4\tin doubt\tphotos/vase.jpg\n"
        review = self.run("review", code=3)
        assert re.findall(r"may be  (.*) \((.*?),", review) == list(offers), review

    def wait_for_question(self):
        """Lets the watcher decide before the next step, however slow the machine is."""
        time.sleep(3)
        self.run("scan", code=3)

    def last_event(self):
        return self.run("history 1921.4").splitlines()[-1].split("\t")[2]


def master_comes_back_retouched(museum):
    museum.step("cp -p photos/vase.jpg exhibition/")
    museum.step(f"mv photos/vase.jpg '{museum.outside}'")
    museum.wait_for_question()
    museum.step(f"echo retouched >> '{museum.outside}/vase.jpg'")
    museum.step(f"mv '{museum.outside}/vase.jpg' photos/")
    museum.expect_question(
        ("exhibition/vase.jpg", "an identical copy"),
        ("photos/vase.jpg", "the original with different contents"),
    )
    museum.run("choose 1921.4 photos/vase.jpg")
    museum.expect_at("photos/vase.jpg")


def master_comes_back_unchanged(museum):
    museum.step("cp -p photos/vase.jpg exhibition/")
    museum.step(f"mv photos/vase.jpg '{museum.outside}'")
    museum.wait_for_question()
    museum.step(f"mv '{museum.outside}/vase.jpg' photos/")
    museum.expect_at("photos/vase.jpg")
    assert "exhibition/" not in museum.run("history 1921.4")


def master_is_saved_and_renamed(museum):
    museum.step("cp -rp photos photos-2026")
    museum.step("echo 'a cracked vase' > photos/draft; mv photos/draft photos/vase.jpg")
    museum.step("mv photos/vase.jpg photos/1921.4.jpg")
    museum.expect_question(("photos-2026/vase.jpg", "an identical copy"))
    museum.run("link --replace 1921.4 photos/1921.4.jpg")
    museum.expect_at("photos/1921.4.jpg")


def master_is_deleted(museum):
    museum.step("cp -p photos/vase.jpg web/")
    museum.step("rm photos/vase.jpg")
    museum.run("scan", code=3)
    museum.expect_question(("web/vase.jpg", "an identical copy"))
    museum.run("choose 1921.4 web/vase.jpg")
    museum.expect_at("web/vase.jpg")
    assert museum.last_event() == "chosen by the registrar"


def folder_moves_to_another_disk(museum):
    museum.step(f"cp -rp photos '{museum.annex}'; rm -r photos")  # This is all that mv can do.
    museum.expect_question((f"{museum.annex}/photos/vase.jpg", "an identical copy"))


def master_is_restored(museum):
    museum.step("cp -p photos/vase.jpg exhibition/")
    museum.step("rm photos/vase.jpg")
    museum.step("cp -p exhibition/vase.jpg photos/")
    museum.expect_at("photos/vase.jpg")
    assert museum.last_event() == "restored, with the same contents"


def master_is_saved_and_renamed_as_a_copy_takes_its_place(museum):
    museum.step("cp -p photos/vase.jpg exhibition/")
    museum.step("cd photos; sed -i s/a/the/ vase.jpg; mv vase.jpg urn.jpg; cp ../exhibition/* .")
    museum.expect_question(
        ("exhibition/vase.jpg", "an identical copy"),
        ("photos/urn.jpg", "different contents"),
        ("photos/vase.jpg", "an identical copy"),
    )


def master_is_renamed(museum):
    museum.step("cp -p photos/vase.jpg exhibition/")
    museum.step("mv photos/vase.jpg photos/amphora.jpg")
    museum.expect_at("photos/amphora.jpg")


def master_is_retouched_keeping_its_size_and_time(museum):
    museum.step("head -c 100000 /dev/zero > photos/vase.jpg; touch -d 2020-01-01 photos/vase.jpg")
    museum.expect_at("photos/vase.jpg")
    retouch = "echo x | dd of=vase.jpg bs=1 seek=10000 conv=notrunc status=none"
    museum.step(f"cd photos; {retouch}; touch -d 2020-01-01 vase.jpg")
    museum.expect_at("photos/vase.jpg")
    assert museum.run("history 1921.4").count("edited in place") == 2


def play(case, is_watched):
    with contextlib.ExitStack() as cleanup:
        case(Museum(cleanup, is_watched))


either = [master_is_deleted, folder_moves_to_another_disk, master_is_renamed]
watched = either + [master_comes_back_retouched, master_comes_back_unchanged]
watched += [master_is_saved_and_renamed_as_a_copy_takes_its_place]
watched += [master_is_retouched_keeping_its_size_and_time]
unwatched = either + [master_is_saved_and_renamed, master_is_restored]
cases = [(case, True) for case in watched] + [(case, False) for case in unwatched]
with concurrent.futures.ThreadPoolExecutor(len(cases)) as pool:
    outcomes = [pool.submit(play, *case) for case in cases]
for (case, is_watched), outcome in zip(cases, outcomes):
    if outcome.exception():
        print(f"{case.__name__} failed, {'watched' if is_watched else 'unwatched'}")
for outcome in outcomes:
    outcome.result()
