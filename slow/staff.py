#!/usr/bin/env python3
# PROGRAM=tmp/main slow/staff.py [RUNS]
#
# Staff reorganize at random on a real disk, which has what the simulated one lacks: birth times,
# reused inodes and real races. No reference may be wrong, and in a calm run none may be lost.
import concurrent.futures, json, os, random, subprocess, sys, tempfile, time

program = os.path.abspath(os.environ["PROGRAM"])
linked = range(6)


class Museum:
    def __init__(self, top, seed):
        self.top, self.random, self.count, self.log = top, random.Random(seed), 100, []
        self.env = dict(os.environ, CATALOG_HOME=f"{top}/home")
        self.folders = [f"{top}/c/{name}" for name in "abc"]
        self.is_calm, self.watcher = seed % 2 == 0, None
        self.places, self.contents, self.last_move = {}, {}, None
        self.erased = set()  # The documents whose inodes have been replaced with no watcher.
        self.backed_up = set()  # Those that have been saved with a backup in their recorded place.
        self.misled = set()  # Those that have then met the second limit in README.md.
        # Where each linked document was last found, and wherever a watcher may have followed it.
        self.own_places = {document: set() for document in linked}
        for folder in self.folders + [f"{top}/home"]:
            os.makedirs(folder)
        with open(f"{top}/home/folders.json", "w") as config:
            json.dump({"folders": [f"{top}/c"]}, config)
        for document in range(8):
            self.places[document] = self.free_place()
            self.write(document, self.path(self.places[document]))
        time.sleep(1.1)
        self.run("import", "".join(f"{d}\t{self.path(self.places[d])}\n" for d in linked))

    def run(self, command, input=""):
        return subprocess.check_output([program, command], input=input, env=self.env, text=True)

    def number(self):
        self.count += 1
        return self.count

    def path(self, place):
        return f"{self.folders[place // 5]}/{place % 5}.jpg"

    def free_place(self):
        return self.random.choice([p for p in range(15) if p not in self.places.values()])

    def write(self, document, path):
        self.contents[document] = f"document {document}, version {self.number()}"
        with open(path, "w") as file:
            file.write(self.contents[document])

    def start_or_kill_watcher(self):
        if self.watcher:
            self.watcher.kill()
            self.watcher.communicate()
            self.watcher = None
        else:
            pipes = dict(stdout=subprocess.DEVNULL, stderr=subprocess.PIPE)
            self.watcher = subprocess.Popen([program, "watch"], env=self.env, **pipes)
            self.watcher.stderr.readline()
            self.check()

    def step(self):
        steps = ["rename", "rename", "folder", "edit", "swap", "backup", "pause"]
        if not self.is_calm:
            steps += ["replace", "delete", "duplicate", "copy", "watcher"]
        step, document = self.random.choice(steps), self.random.choice(list(self.places))
        place = self.places[document]
        path = self.path(place)
        self.log.append((step, document, place))
        if step == "rename":
            free = self.free_place()
            if self.last_move != (free, place):  # inotify would report that as an exchange.
                os.rename(path, self.path(free))
                self.note_move(document, place, free)
                self.places[document], self.last_move = free, (place, free)
        elif step == "folder":
            name = f"{self.top}/c/wing {self.number()}"
            os.rename(self.folders[place // 5], name)
            self.folders[place // 5] = name
        elif step == "edit":
            self.write(document, path)
        elif step == "swap":
            if not self.watcher:
                self.erased.add(document)
            self.write(document, f"{path}.tmp")
            os.rename(f"{path}.tmp", path)
        elif step == "backup" and (document in linked or not self.is_calm):
            os.rename(path, f"{path}~")
            self.write(document, path)
            if not self.watcher and place in self.own_places.get(document, []):
                self.backed_up.add(document)
        elif step == "pause":
            time.sleep(self.random.uniform(0.8, 1.4))
        elif step == "replace":  # The stranger is likely to get the inode.
            os.remove(path)
            del self.places[document]
            stranger = self.number()
            self.places[stranger] = self.random.choice([place, self.free_place()])
            self.write(stranger, self.path(self.places[stranger]))
        elif step == "delete" and len(self.places) > 6:
            os.remove(path)
            del self.places[document]
        elif step in ("duplicate", "copy") and len(self.places) < 13:
            twin, free = self.number(), self.free_place()
            same_name = free // 5 * 5 + place % 5
            if step == "copy" and same_name not in self.places.values():
                free = same_name
            subprocess.check_call(["cp", "-p", path, self.path(free)])
            self.places[twin], self.contents[twin] = free, self.contents[document]
        elif step == "watcher":
            self.check()
            self.start_or_kill_watcher()

    # A watcher may follow a document itself, or once that's gone, a copy that has restored it.
    def note_move(self, moved, place, destination):
        for document, places in self.own_places.items():
            may_be_followed = moved == document or document not in self.places
            if self.watcher and may_be_followed and place in places:
                places.add(destination)

    def check(self):
        at = {self.path(place): document for document, place in self.places.items()}
        for line in self.run("list").splitlines():
            name, state, path = line.split("\t")
            document = int(name)
            if document in self.misled:
                continue
            if state != "found":
                assert not self.is_calm and state in ("missing", "in doubt"), line
                continue
            if at.get(path) != document:
                # A copy may restore a document whose file is gone, but only in its own place.
                assert path in map(self.path, self.own_places[document]), line
                if document in self.backed_up:
                    self.misled.add(document)
                    continue
                assert document not in self.places or document in self.erased, line
                assert self.contents.get(at.get(path), "").startswith(f"document {document},"), line
                twin, stray = at[path], self.places.pop(document, None)
                self.places[document] = self.places.pop(twin)
                self.contents[document] = self.contents[twin]
                self.contents[twin] = "a stray"
                if stray is not None:
                    self.places[twin] = stray
            self.own_places[document] = {self.places[document]}
        self.erased.clear()
        self.backed_up.clear()


def play(seed):
    with tempfile.TemporaryDirectory() as top:
        museum = Museum(os.path.realpath(top), seed)
        try:
            museum.start_or_kill_watcher()
            for _ in range(60):
                museum.step()
            museum.check()
        except AssertionError as failure:
            return f"seed {seed}: {failure}\n{museum.log}"
        finally:
            if museum.watcher:
                museum.start_or_kill_watcher()


runs = int(sys.argv[1]) if len(sys.argv) > 1 else 100
with concurrent.futures.ThreadPoolExecutor(24) as pool:
    failures = [failure for failure in pool.map(play, range(runs)) if failure]
print(*failures, f"{len(failures)} of {runs} runs failed", sep="\n")
sys.exit(bool(failures))
