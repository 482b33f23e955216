#!/usr/bin/env python3
# A large collection: LINKS references (20,000 unless it's set), and as many files that aren't
# linked. All the files are the same size, as scans often are.
import json, os, re, shutil, subprocess, time

program = os.environ["PROGRAM"]
count = int(os.environ.get("LINKS", 20_000))
top = os.path.realpath("c")
os.environ["CATALOG_HOME"] = "home"
os.mkdir("home")
with open("home/folders.json", "w") as config:
    json.dump({"folders": [top]}, config)


def run(*arguments, input=None, code=0, timeout=None):
    began = time.monotonic()
    command = [program, *arguments]
    done = subprocess.run(command, input=input, capture_output=True, text=True, timeout=timeout)
    print(f"{arguments[0]}: {time.monotonic() - began:.1f} s")
    assert done.returncode == code, done.stderr
    return done.stdout


def path(wing, number, name="scan"):
    return f"{top}/{wing}/{number // 100}/{name}{number}.tif"


def expect_all_at(wing, name="scan"):
    lines = run("list").splitlines()
    assert lines == [f"R{n}\tfound\t{path(wing, n, name)}" for n in range(count)], lines[:3]


for wing in ["east", "unlinked"]:
    for n in range(count):
        os.makedirs(os.path.dirname(path(wing, n)), exist_ok=True)
        with open(path(wing, n), "w") as file:
            file.write(f"{wing} {n}".ljust(30))

run("import", input="".join(f"R{n}\t{path('east', n)}\n" for n in range(count)))
assert run("where", "R7") == path("east", 7) + "\n"

print("A folder is moved with no watcher.")
os.rename(f"{top}/east", f"{top}/west")
expect_all_at("west")

print("It's copied and taken away, as in a move to another disk.")
shutil.copytree(f"{top}/west", f"{top}/north")
os.rename(f"{top}/west", "away")
offers = re.findall(r"may be  \[1\] (.*) \(an identical copy", run("review", code=3))
assert offers == [path("north", n) for n in range(count)], offers[:3]
assert run("where", "R7", code=3) == ""

print("The originals come back.")
os.rename("away", f"{top}/west")
expect_all_at("west")

print("They become a backup, and the copies take their place.")
os.rename(f"{top}/west", f"{top}/west.bak")
os.rename(f"{top}/north", f"{top}/west")
run("scan", code=3)
offers = re.findall(r"may be  \[[12]\] (.*) \(", run("review", code=3))
assert offers == [path(wing, n) for n in range(count) for wing in ["west.bak", "west"]], offers[:3]

print("Two of the questions are answered, by path and by number.")
last = count - 1
assert run("choose", "R0", path("west.bak", 0)) == f"R0\t{path('west.bak', 0)}\n"
assert run("pick", f"R{last}", "1") == f"R{last}\t{path('west.bak', last)}\n"

print("The copies are deleted, and the backup gets its name back.")
shutil.rmtree(f"{top}/west")
os.rename(f"{top}/west.bak", f"{top}/west")
expect_all_at("west")

watcher = subprocess.Popen([program, "watch"], stdout=subprocess.DEVNULL, stderr=subprocess.PIPE)
try:
    assert b"watching" in watcher.stderr.readline()
    run("scan")

    print("Every file is renamed under the watcher, and then every folder.")
    for n in range(count):
        os.rename(path("west", n), path("west", n, "plate"))
    os.mkdir(f"{top}/south")
    time.sleep(1)
    for folder in os.listdir(f"{top}/west"):
        os.rename(f"{top}/west/{folder}", f"{top}/south/{folder}")
    run("scan")
    expect_all_at("south", "plate")

    print("Everything is deleted.")
    shutil.rmtree(f"{top}/south")
    assert run("review", code=3).count("is missing") == count

    print("As many references share one register, which is written in pieces.")
    with open(f"{top}/register", "wb", buffering=0) as register:
        run("import", input="".join(f"A{n}\t{register.name}\n" for n in range(count)))
        for _ in range(100):
            register.write(b"a page")
            time.sleep(0.002)
    assert run("where", "A7", timeout=count / 400) == f"{register.name}\n"

    with open(f"/proc/{watcher.pid}/status") as status:
        print(*(line.strip() for line in status if line.startswith("VmHWM")))
finally:
    watcher.kill()
    watcher.wait()
