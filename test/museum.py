# What the scripts share: a museum on a real disk, reading the program's answers, and playing cases
# side by side, each in a museum of its own.
import concurrent.futures, contextlib, dataclasses, json, os, re, shutil, subprocess, tempfile, time

program = os.path.abspath(os.environ["PROGRAM"])
watched_save = "saved as a new file, seen as it happened"


@dataclasses.dataclass
class Question:
    """What `review` says about one reference. Each offer has a path and a likeness."""

    state: str
    reason: str
    was: str
    offers: list
    likenesses: list


def parse_review(printed):
    """Returns each reference's Question, having checked that its offers are numbered from 1."""
    questions = {}
    for block in re.findall(r".*\n(?:  .*\n)*", printed):
        heading, was, *offers = block.splitlines()
        reference, state, reason = re.fullmatch(r"(\S+) ([^:]*)(?:: (.*))?", heading).groups()
        assert reference not in questions, block
        [path] = re.fullmatch(r"  was     (.*) \(.*\)", was).groups()
        question = questions[reference] = Question(state, reason, path, [], [])
        for number, line in enumerate(offers, 1):
            offer = re.fullmatch(r"  may be  \[(\d+)\] (.*) \((.*?),.*\)", line)
            assert offer and offer[1] == str(number), block
            question.offers.append(offer[2])
            question.likenesses.append(offer[3])
    return questions


class Museum:
    """Lists two folders, `top` and `annex`, until `prepare` says otherwise. Steps and commands are
    run in `top`, and paths are relative to it, in what's printed too."""

    pause = 2  # The seconds after each step.

    def __init__(self, cleanup, is_watched=False):
        def new_folder(parent):
            return os.path.realpath(cleanup.enter_context(tempfile.TemporaryDirectory(dir=parent)))

        self.cleanup, self.is_watched = cleanup, is_watched
        self.top, self.outside, self.home = new_folder("."), new_folder("."), new_folder(".")

        # Where there's no second disk, the annex is on the first.
        self.annex = new_folder("/dev/shm" if os.access("/dev/shm", os.W_OK) else ".")
        self.env = dict(os.environ, CATALOG_HOME=self.home)
        self.list_folders(self.top, self.annex)
        self.prepare()

    # Setting the scene

    def prepare(self):
        """A script overrides this to make the files and links that its cases start with."""

    def list_folders(self, *folders):
        with open(f"{self.home}/folders.json", "w") as config:
            json.dump({"folders": folders}, config)

    def start_watcher(self):
        pipes = dict(stdout=subprocess.DEVNULL, stderr=subprocess.PIPE)
        self.watcher = subprocess.Popen([program, "watch"], env=self.env, **pipes)
        self.cleanup.enter_context(self.watcher)
        self.cleanup.callback(self.watcher.kill)
        assert b"watching" in self.watcher.stderr.readline()

    def start_with_links(self, paths):
        """Starts the watcher if the case is watched, and links each reference to its path."""
        if self.is_watched:
            self.start_watcher()
        for reference, path in paths.items():
            self.run(f"link {reference} {path}")

    def import_links(self, paths, flags="", code=0):
        lines = "".join(f"{reference}\t{self.full(path)}\n" for reference, path in paths.items())
        return self.run(f"import {flags}", code, input=lines)

    def keep_ledger(self):
        shutil.copy(f"{self.home}/saved/ledger", self.outside)

    def restore_ledger(self):
        shutil.copy(f"{self.outside}/ledger", f"{self.home}/restored")
        os.rename(f"{self.home}/restored", f"{self.home}/saved/ledger")

    # What staff do

    def full(self, path):
        return os.path.join(self.top, path)

    def write(self, path, contents):
        os.makedirs(os.path.dirname(self.full(path)), exist_ok=True)
        with open(self.full(path), "w") as file:
            file.write(contents)

    def shell(self, command):
        subprocess.run(command, shell=True, cwd=self.top, env=self.env, check=True)

    def step(self, command):
        self.shell(command)
        time.sleep(self.pause)

    # What the registrar is told

    def run(self, arguments, code=0, input=None, timeout=None):
        """Returns what the command prints, and leaves its standard error in `complaints`."""
        command = [program, *arguments.split()]
        streams = dict(input=input, capture_output=True, text=True, errors="surrogateescape")
        done = subprocess.run(command, cwd=self.top, env=self.env, timeout=timeout, **streams)
        printed, self.complaints = done.stdout.replace(f"{self.top}/", ""), done.stderr
        assert done.returncode == code, (arguments, done.returncode, printed[:1000], done.stderr)
        return printed

    def review(self):
        """Returns each reference's Question. There has to be at least one."""
        return parse_review(self.run("review", code=3))

    def offers(self):
        return {reference: question.offers for reference, question in self.review().items()}

    def events(self, reference):
        return [line.split("\t")[2] for line in self.run(f"history {reference}").splitlines()]

    def expect_at(self, reference, path):
        printed = self.run(f"where {reference}")
        assert printed == f"{path}\n", printed

    def expect_all_settled(self, reference, path):
        """The reference is at the path, and there's no question about any other."""
        self.expect_at(reference, path)
        assert self.run("review") == ""

    def expect_question(self, reference, *offers, was, is_only=False):
        """Returns the Question. With `is_only`, there's none about any other reference."""
        assert self.run(f"where {reference}", code=3) == ""
        assert f"{reference}\tin doubt\t{was}" in self.run("list").splitlines()
        questions = self.review()
        assert list(questions) == [reference] if is_only else reference in questions, questions
        question = questions[reference]
        expected = ("is in doubt", was, list(offers))
        assert (question.state, question.was, question.offers) == expected, question
        return question


def play_all(new_museum, watched, unwatched):
    def play(case, is_watched):
        with contextlib.ExitStack() as cleanup:
            case(new_museum(cleanup, is_watched))

    cases = [(case, True) for case in watched] + [(case, False) for case in unwatched]
    with concurrent.futures.ThreadPoolExecutor(len(cases)) as pool:
        outcomes = [pool.submit(play, *case) for case in cases]
    for (case, is_watched), outcome in zip(cases, outcomes):
        if outcome.exception():
            print(f"{case.__name__} failed, {'watched' if is_watched else 'unwatched'}")
    for outcome in outcomes:
        outcome.result()
