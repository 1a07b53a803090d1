"""What the scripts share: an editor, helpers to give it, and the way that tests are run."""
import concurrent.futures
import json
import os
import shlex
import signal
import subprocess
import tempfile
import time

WORDCHECK = shlex.quote(os.path.join(os.environ["BIN"], "wordcheck"))
TYPOS = f"{WORDCHECK} --replace teh=the"
HELLO = "echo " + shlex.quote('{"type":"hello","topics":["fix"]}')


def shell(script):
    return "sh -c " + shlex.quote(script)


# A helper that says hello, and then reads everything and says nothing.
MUTE = shell(f"{HELLO}; cat > /dev/null")


def span(start, end):
    return {"start": start, "end": end}


def save_lines(*messages):
    with tempfile.NamedTemporaryFile("w", dir=".", delete=False) as file:
        file.writelines(json.dumps(message) + "\n" for message in messages)
    return shlex.quote(file.name)


def says_after(trigger, *messages, delay=0):
    """A helper that sends the messages, `delay` seconds after it reads a line that contains `trigger`."""
    lines = save_lines(*messages)
    return shell(f"{HELLO}; grep -q {shlex.quote(trigger)}; sleep {delay}; cat {lines}; cat > /dev/null")


def read_pid(path):
    with open(path) as file:
        return int(file.read())


def wait_until_gone(pid):
    while os.path.exists(f"/proc/{pid}"):
        time.sleep(0.01)


class Editor:
    def __init__(self, deadline="1m", docs=(), stdin=subprocess.PIPE, stderr=None, **helpers):
        command = [os.environ["PROGRAM"], "--deadline", deadline]
        command += [f"--helper={name}={line}" for name, line in helpers.items()]
        command += [f"--docs={pattern}" for pattern in docs]
        self.process = subprocess.Popen(command, stdin=stdin, stdout=subprocess.PIPE, stderr=stderr)

    def send(self, kind, **fields):
        self.send_together([{"type": kind, **fields}])

    def send_together(self, messages):
        lines = [json.dumps({"doc": "d", **message}) + "\n" for message in messages]
        self.process.stdin.write("".join(lines).encode())
        self.process.stdin.flush()

    def wait_for(self, kind, test=lambda message: True):
        for line in self.process.stdout:
            message = json.loads(line)
            if message["type"] == kind and test(message):
                return message
            assert message["type"] not in ("reply", "error"), message
        raise AssertionError(f"the output ended with no {kind}")

    def wait_for_event(self, event):
        return self.wait_for("helper", lambda message: message["event"] == event)

    def ask(self, **fields):
        self.send("ask", id=1, topic="fix", **fields)
        return self.wait_for("reply")["result"]

    def seconds_worked(self):
        """The program's CPU time so far, which a busy machine affects less than the clock."""
        with open(f"/proc/{self.process.pid}/stat") as file:
            user, system = file.read().rpartition(")")[2].split()[11:13]
        return (int(user) + int(system)) / os.sysconf("SC_CLK_TCK")

    def finish(self):
        self.process.stdin.close()
        assert b'"type":"reply"' not in self.process.stdout.read()
        assert self.process.wait() == 0


def run_test(test):
    signal.alarm(120 if test.__name__.startswith("long_") else 60)  # A test that hangs fails the script.
    started = time.monotonic()
    print(f"{test.__name__}: started", flush=True)
    try:
        test()
    finally:
        signal.alarm(0)
    print(f"{test.__name__}: {time.monotonic() - started:.1f} s", flush=True)


def run_tests(names):
    """Runs each test_ function in turn. A long_test_ one waits for 10 s or more, so it runs beside them."""

    def named(prefix):
        return [test for name, test in names.items() if name.startswith(prefix)]

    with concurrent.futures.ProcessPoolExecutor(4) as pool:
        sleepers = [pool.submit(run_test, test) for test in named("long_test_")]
        for test in named("test_"):
            run_test(test)
        for sleeper in sleepers:
            sleeper.result()
