#!/usr/bin/env python3
# An editor that deletes each document saves LINKS of them (20,000 unless it's set), among as many
# files that aren't linked. All are the same size, so any of them might be a document's copy.
import os, shutil, time
from museum import Museum, play_all

count = int(os.environ.get("LINKS", 20_000))
batch = 1500  # Any more at once might overflow inotify's queue.


def path(wing, number):
    return f"{wing}/{number // 100}/scan{number}.tif"


class Scans(Museum):
    def prepare(self):
        for wing in ["east", "unlinked"]:
            for n in range(count):
                self.write(path(wing, n), f"{wing} {n}".ljust(30))
        self.import_links({f"R{n}": path("east", n) for n in range(count)})
        self.start_watcher()
        self.run("scan")

    def save(self, number, filed=None):
        document = self.full(path("east", number))
        self.write(f"{document}.tmp", f"retouched {number}".ljust(30))
        if filed:
            shutil.copy2(document, filed)
        os.remove(document)
        os.rename(f"{document}.tmp", document)


def every_document_is_saved(museum):
    for numbers in [[0]] + [range(n, min(n + batch, count)) for n in range(2, count, batch)]:
        began = time.monotonic()
        for n in numbers:
            museum.save(n)
        museum.expect_at(f"R{n}", path("east", n))
        print(f"{len(numbers)} saved: {time.monotonic() - began:.1f} s")

    print("One more is moved to another disk, while a draft waits for its name.")
    filed = f"{museum.annex}/filed.tif"
    museum.save(1, filed)
    offers = sorted([path("east", 1), filed], key=museum.full)
    museum.expect_question("R1", *offers, was=path("east", 1), is_only=True)


play_all(Scans, [every_document_is_saved], [])
