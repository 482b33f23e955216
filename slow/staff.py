#!/usr/bin/env python3
# PROGRAM=tmp/main slow/staff.py [RUNS]
#
# Staff reorganize at random on a real disk, which has what the simulated one lacks: birth times,
# reused inodes and real races. No reference may be wrong, and in a calm run none may be lost.
import concurrent.futures, json, os, random, subprocess, sys, tempfile, time

program = os.path.abspath(os.environ["PROGRAM"])
linked = range(6)
settle_time, longest_save = 1, 60


class Museum:
    def __init__(self, top, seed):
        self.top, self.random, self.count, self.log = top, random.Random(seed), 100, []
        self.env = dict(os.environ, CATALOG_HOME=f"{top}/home")
        self.folders = [f"{top}/c/{name}" for name in "abc"]
        self.is_calm, self.watcher = seed % 2 == 0, None
        self.places, self.contents, self.last_move = {}, {}, None
        self.backed_up = {}  # The folders in which each document has left a backup.
        self.may_ask = set()  # Those for which one of those may have passed for a fresh copy.
        self.erased = set()  # The documents whose inodes have been replaced with no watcher.
        self.backups = {}  # Where and when a document's recorded file became a backup, unwatched.
        self.misled = set()  # Those that have then met the second limit in README.md.
        self.made = {}  # When each document's present file was made.
        self.found = {}  # The contents of each one that the last check found.
        self.unrecorded = set()  # Those that have changed since then with no watcher.
        # Where each linked document was last found, and wherever a watcher may have followed it.
        self.own_places = {document: set() for document in linked}
        for folder in self.folders + [f"{top}/home"]:
            os.makedirs(folder)
        with open(f"{top}/home/folders.json", "w") as config:
            json.dump({"folders": [f"{top}/c"]}, config)
        for document in range(8):
            self.places[document] = self.free_place()
            self.write(document, self.path(self.places[document]))
        time.sleep(1.1)
        # The earliest that each document's last record can be from.
        self.recorded = dict.fromkeys(linked, time.time())
        self.run("import", "".join(f"{d}\t{self.path(self.places[d])}\n" for d in linked))

    def run(self, command, input=""):
        return subprocess.check_output([program, command], input=input, env=self.env, text=True)

    def number(self):
        self.count += 1
        return self.count

    def path(self, place):
        return f"{self.folders[place // 5]}/{place % 5}.jpg"

    def free_place(self):
        return self.random.choice([p for p in range(15) if p not in self.places.values()])

    def write(self, document, path):
        self.contents[document] = f"document {document}, version {self.number()}"
        is_new = not os.path.exists(path)
        with open(path, "w") as file:
            file.write(self.contents[document])
        if is_new:
            self.made[document] = time.time()

    def rename(self, document, free):
        place = self.places[document]
        if self.last_move != (free, place):  # inotify would report that as an exchange.
            self.note_change(document)
            os.rename(self.path(place), self.path(free))
            self.note_move(document, place, free)
            self.places[document], self.last_move = free, (place, free)

    def start_or_kill_watcher(self):
        if self.watcher:
            self.watcher.kill()
            self.watcher.communicate()
            self.watcher = None
        else:
            pipes = dict(stdout=subprocess.DEVNULL, stderr=subprocess.PIPE)
            self.watcher = subprocess.Popen([program, "watch"], env=self.env, **pipes)
            self.watcher.stderr.readline()
            self.check()

    def random_step(self):
        steps = ["rename", "rename", "folder", "edit", "swap", "rewrite", "backup", "pause"]
        if not self.is_calm:
            steps += ["replace", "delete", "duplicate", "copy", "watcher", "usurp"]
        self.step(self.random.choice(steps), *self.random.sample(list(self.places), 2))

    def step(self, step, document, other=None):
        place = self.places[document]
        path = self.path(place)
        self.log.append((step, document, place, other))
        if step in ("edit", "swap", "rewrite", "backup"):
            self.note_change(document)
        if step == "rename":
            self.rename(document, self.free_place())
        elif step == "usurp":  # The second limit, or a near miss, which single steps seldom reach.
            self.step("backup", document)
            self.step("rename", document)
            if place not in self.places.values():
                self.rename(other, place)
        elif step == "folder":
            for carried, its_place in self.places.items():
                if its_place // 5 == place // 5:
                    self.note_change(carried)
            name = f"{self.top}/c/wing {self.number()}"
            os.rename(self.folders[place // 5], name)
            self.folders[place // 5] = name
        elif step == "edit":
            self.write(document, path)
        elif step in ("swap", "rewrite"):
            if not self.watcher and document not in self.backups:
                self.erased.add(document)
            self.write(document, f"{path}.tmp")
            if step == "rewrite":
                os.remove(path)
                if self.backed_up.get(document, set()) - {place // 5}:
                    self.may_ask.add(document)
            os.rename(f"{path}.tmp", path)
        elif step == "backup" and (document in linked or not self.is_calm):
            os.rename(path, f"{path}~")
            self.backed_up.setdefault(document, set()).add(place // 5)
            self.write(document, path)
            if not self.watcher:
                self.erased.update(d for d, (kept, _) in self.backups.items() if kept == place)
                self.backups.setdefault(document, (place, time.time()))
        elif step == "pause":
            time.sleep(self.random.uniform(0.8, 1.4))
        elif step == "replace":  # The stranger is likely to get the inode.
            os.remove(path)
            del self.places[document]
            stranger = self.number()
            self.places[stranger] = self.random.choice([place, self.free_place()])
            self.write(stranger, self.path(self.places[stranger]))
        elif step == "delete" and len(self.places) > 6:
            os.remove(path)
            del self.places[document]
        elif step in ("duplicate", "copy") and len(self.places) < 13:
            twin, free = self.number(), self.free_place()
            same_name = free // 5 * 5 + place % 5
            if step == "copy" and same_name not in self.places.values():
                free = same_name
            subprocess.check_call(["cp", "-p", path, self.path(free)])
            self.places[twin], self.contents[twin] = free, self.contents[document]
            self.made[twin] = time.time()
        elif step == "watcher":
            self.check()
            self.start_or_kill_watcher()

    def note_change(self, document):
        if self.watcher:
            self.recorded[document] = time.time() + settle_time
        else:
            self.unrecorded.add(document)

    # A watcher may follow a document itself, or once that's gone, a copy that has restored it.
    def note_move(self, moved, place, destination):
        for document, places in self.own_places.items():
            may_be_followed = moved == document or document not in self.places
            if self.watcher and may_be_followed and place in places:
                places.add(destination)

    # The second limit: the recorded file has become the backup of a new, unrelated one.
    def looks_like_save(self, document, stranger):
        if document not in self.found or document not in self.backups or document in self.erased:
            return False
        place, saved = self.backups[document]
        others = [contents for other, contents in self.found.items() if other != document]
        return (
            self.places.get(stranger) == place
            and self.made[stranger] > self.recorded[document]
            and abs(self.made[stranger] - saved) <= longest_save
            and self.contents[stranger] not in others
        )

    def check(self):
        at, found = {self.path(place): document for document, place in self.places.items()}, {}
        for line in self.run("list").splitlines():
            name, state, path = line.split("\t")
            document = int(name)
            if document in self.misled:
                continue
            if state != "found":
                assert state in ("missing", "in doubt"), line
                assert not self.is_calm or (document in self.may_ask and state == "in doubt"), line
                continue
            if at.get(path) != document:
                # A copy may restore a document whose file is gone, but only in its own place.
                assert path in map(self.path, self.own_places[document]), line
                if self.looks_like_save(document, at.get(path)):
                    self.misled.add(document)
                    continue
                assert document not in self.places or document in self.erased, line
                assert self.contents.get(at.get(path), "").startswith(f"document {document},"), line
                twin, stray = at[path], self.places.pop(document, None)
                self.places[document] = self.places.pop(twin)
                self.contents[document] = self.contents[twin]
                self.contents[twin] = "a stray"
                self.made[document], self.made[twin] = self.made[twin], self.made[document]
                if stray is not None:
                    self.places[twin] = stray
            self.own_places[document] = {self.places[document]}
            found[document] = self.contents[document]
        self.recorded.update(dict.fromkeys(self.unrecorded, time.time()))
        self.found, self.unrecorded, self.erased, self.backups = found, set(), set(), {}


def at_random(museum):
    for _ in range(60):
        museum.random_step()


def old_file_takes_a_saved_documents_name(museum):
    museum.start_or_kill_watcher()
    museum.step("usurp", 0, 7)


def play(seed, scene=at_random):
    with tempfile.TemporaryDirectory() as top:
        museum = Museum(os.path.realpath(top), seed)
        try:
            museum.start_or_kill_watcher()
            scene(museum)
            museum.check()
        except AssertionError as failure:
            return f"{scene.__name__}, seed {seed}: {failure}\n{museum.log}"
        finally:
            if museum.watcher:
                museum.start_or_kill_watcher()


runs = int(sys.argv[1]) if len(sys.argv) > 1 else 100
with concurrent.futures.ThreadPoolExecutor(24) as pool:
    outcomes = [play(1, old_file_takes_a_saved_documents_name), *pool.map(play, range(runs))]
failures = [failure for failure in outcomes if failure]
print(*failures, f"{len(failures)} of {len(outcomes)} runs failed", sep="\n")
sys.exit(bool(failures))
