#!/usr/bin/env python3
# An editor that deletes each document saves LINKS of them (20,000 unless it's set), among as many
# files that aren't linked. All are the same size, so any of them might be a document's copy.
import contextlib, os, re, shutil, time
from museum import Museum

count = int(os.environ.get("LINKS", 20_000))
batch = 1500  # Any more at once might overflow inotify's queue.


def path(wing, number):
    return f"{wing}/{number // 100}/scan{number}.tif"


def write(name, contents):
    os.makedirs(os.path.dirname(name), exist_ok=True)
    with open(name, "w") as file:
        file.write(contents.ljust(30))


def save(number, filed=None):
    document = f"{museum.top}/{path('east', number)}"
    write(f"{document}.tmp", f"retouched {number}")
    if filed:
        shutil.copy2(document, filed)
    os.remove(document)
    os.rename(f"{document}.tmp", document)


with contextlib.ExitStack() as cleanup:
    museum = Museum(cleanup)
    for wing in ["east", "unlinked"]:
        for n in range(count):
            write(f"{museum.top}/{path(wing, n)}", f"{wing} {n}")
    lines = "".join(f"R{n}\t{museum.top}/{path('east', n)}\n" for n in range(count))
    museum.run("import", input=lines)
    museum.start_watcher()
    museum.run("scan")

    for numbers in [[0]] + [range(n, min(n + batch, count)) for n in range(2, count, batch)]:
        began = time.monotonic()
        for n in numbers:
            save(n)
        assert museum.run(f"where R{n}") == f"{path('east', n)}\n"
        print(f"{len(numbers)} saved: {time.monotonic() - began:.1f} s")

    print("One more is moved to another disk, while a draft waits for its name.")
    save(1, filed=f"{museum.annex}/filed.tif")
    review = museum.run("review", code=3)
    assert review.startswith("R1 is in doubt") and review.count("\nR") == 0, review[:1000]
    offers = re.findall(r"may be  \[\d+\] (.*) \(", review)
    assert set(offers) == {path("east", 1), f"{museum.annex}/filed.tif"}, review
