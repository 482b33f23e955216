# What the scripts need to play cases side by side on a real disk, each in a museum of its own.
import concurrent.futures, contextlib, json, os, subprocess, tempfile, time

program = os.path.abspath(os.environ["PROGRAM"])


class Museum:
    """Has two listed folders, `top` and `annex`. Steps and commands are run in the first."""

    def __init__(self, cleanup):
        def new_folder(parent):
            return os.path.realpath(cleanup.enter_context(tempfile.TemporaryDirectory(dir=parent)))

        self.cleanup = cleanup
        self.top, self.outside, self.home = new_folder("."), new_folder("."), new_folder(".")

        # Where there's no second disk, the annex is on the first.
        self.annex = new_folder("/dev/shm" if os.access("/dev/shm", os.W_OK) else ".")
        self.env = dict(os.environ, CATALOG_HOME=self.home)
        self.list_folders(self.top, self.annex)

    def list_folders(self, *folders):
        with open(f"{self.home}/folders.json", "w") as config:
            json.dump({"folders": folders}, config)

    def start_watcher(self):
        pipes = dict(stdout=subprocess.DEVNULL, stderr=subprocess.PIPE)
        self.watcher = subprocess.Popen([program, "watch"], env=self.env, **pipes)
        self.cleanup.enter_context(self.watcher)
        self.cleanup.callback(self.watcher.kill)
        assert b"watching" in self.watcher.stderr.readline()

    def step(self, command):
        subprocess.run(command, shell=True, cwd=self.top, env=self.env, check=True)
        time.sleep(2)

    def run(self, arguments, code=0, input=None):
        command = [program, *arguments.split()]
        streams = dict(input=input, capture_output=True, text=True)
        done = subprocess.run(command, cwd=self.top, env=self.env, **streams)
        printed = done.stdout.replace(f"{self.top}/", "")
        assert done.returncode == code, (arguments, done.returncode, printed, done.stderr)
        return printed


def play_all(new_museum, watched, unwatched):
    def play(case, is_watched):
        with contextlib.ExitStack() as cleanup:
            case(new_museum(cleanup, is_watched))

    cases = [(case, True) for case in watched] + [(case, False) for case in unwatched]
    with concurrent.futures.ThreadPoolExecutor(len(cases)) as pool:
        outcomes = [pool.submit(play, *case) for case in cases]
    for (case, is_watched), outcome in zip(cases, outcomes):
        if outcome.exception():
            print(f"{case.__name__} failed, {'watched' if is_watched else 'unwatched'}")
    for outcome in outcomes:
        outcome.result()
