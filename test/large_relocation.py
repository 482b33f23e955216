#!/usr/bin/env python3
# Relocates LINKS references (50,002 unless it's set), and kills runs that are under way.
import os, subprocess, time
from museum import Museum, play_all, program

count = int(os.environ.get("LINKS", 50_002))
paths = [f"r/{n // 500}/{n}.txt" for n in range(count)]


class Archive(Museum):
    def prepare(self):
        self.saved = f"{self.home}/saved"
        self.list_folders(f"{self.top}/old", f"{self.top}/new")
        for path in paths:
            for side in ["old", "new"]:
                self.write(f"{side}/{path}", path)
        self.import_links({path: f"old/{path}" for path in paths})
        self.keep_ledger()
        if self.is_watched:
            self.start_watcher()

    def side(self):
        """Returns the folder that all of the references are in."""
        listed = self.run("list")
        [side] = [side for side in ["old", "new"] if listed == lines("found", side)]
        return side

    def side_if_killed(self, wait_for_moment):
        command = [program, "relocate", "old/r", "new/r"]
        streams = dict(stdout=subprocess.PIPE, stderr=subprocess.DEVNULL, bufsize=0)
        with subprocess.Popen(command, cwd=self.top, env=self.env, **streams) as relocator:
            printed = wait_for_moment(relocator)
            relocator.kill()
            printed = printed or relocator.stdout.read()
        side = self.side()
        assert side == "new" or not printed
        self.restore_ledger()
        return side


def lines(word, side):
    return "".join(f"{path}\t{word}\t{side}/{path}\n" for path in paths)


def all_or_none_are_relocated(archive):
    began = time.monotonic()
    assert archive.run("relocate old/r new/r") == lines("linked", "new")
    took = time.monotonic() - began
    print(f"relocate, {'watched' if archive.is_watched else 'unwatched'}: {took:.1f} s")
    assert took < 60 and archive.side() == "new"
    archive.restore_ledger()

    def save_begins(relocator):
        unchanged = os.stat(archive.saved).st_mtime_ns
        while os.stat(archive.saved).st_mtime_ns == unchanged and relocator.poll() is None:
            time.sleep(0.001)

    archive.side_if_killed(lambda _: time.sleep(took / 2))
    archive.side_if_killed(save_begins)
    assert archive.side_if_killed(lambda relocator: relocator.stdout.read(1)) == "new"


play_all(Archive, [all_or_none_are_relocated], [all_or_none_are_relocated])
