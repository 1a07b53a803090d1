#!/usr/bin/env python3
"""Real helpers hang in five ways, and are stopped and come back. It mostly sleeps, for 30 s."""
import sys
import time

sys.dont_write_bytecode = True
from tools import HELLO, MUTE, TYPOS, Editor, read_pid, run_tests, shell, wait_until_gone


def long_test_a_hung_helper_is_stopped_and_comes_back():
    hangs = {
        "mute": f"exec {MUTE}",
        "closed": f"{HELLO}; exec >&-; cat > /dev/null",
        "no_hello": "sleep 100",
        "frozen": f"{HELLO}; kill -STOP $$",
        "stubborn": f"trap 'echo goodbye' TERM; {HELLO}; while :; do sleep 1; done",
    }
    editor = Editor(
        deadline="1s",
        **{
            name: shell(f"test -e {name}.pid && exec {TYPOS}; echo $$ > {name}.pid; {hang}")
            for name, hang in hangs.items()
        },
    )
    editor.send("open", version=1, text="teh")
    for _ in range(2):
        assert editor.ask()["missing"] == list(hangs)
    time.sleep(29)
    editor.send("ask", id=1, topic="fix")
    for name in hangs:
        news = editor.wait_for_event("down")
        assert (news["name"], news["reason"]) == (name, "it stopped answering")
    editor.wait_for("reply")
    for name in hangs:
        assert editor.wait_for("helper")["event"] == "ready"
        wait_until_gone(read_pid(f"{name}.pid"))
    assert editor.ask()["suggestions"][0]["from"] == list(hangs)
    editor.finish()


if __name__ == "__main__":
    run_tests(globals())
