#!/usr/bin/env python3
"""Keeps the built program busy, or pauses it, and checks that no helper gets the blame."""
import contextlib
import itertools
import json
import signal
import sys
import threading
import time

sys.dont_write_bytecode = True
from tools import HELLO, MUTE, TYPOS, Editor, run_tests, save_lines, says_after, shell, span

THE = [{"span": span(0, 3), "text": "the"}]
ASK = {"type": "ask", "id": 1, "topic": "fix"}
LATEST_REPLY = 1 + 10  # the deadline, and README.md's limit


def answer(ticket, fixes):
    return {"type": "answer", "id": ticket, "suggestions": [{"title": "fix", "edits": edits} for edits in fixes]}


def start(docs=(), **helpers):
    editor = Editor(deadline="1s", docs=docs, **helpers)
    for _ in helpers:
        editor.wait_for_event("ready")
    editor.send("open", version=1, text="teh cat")
    return editor


def open_and_wait(editor, doc, text):
    editor.send("open", doc=doc, version=1, text=text)
    editor.wait_for("warnings", lambda message: message["doc"] == doc)


def expect_result(editor, answered, missing, fixes):
    """No helper may go down before the reply."""
    while (message := json.loads(editor.process.stdout.readline()))["type"] != "reply":
        assert message["type"] == "warnings", message
    result = message["result"]
    assert (result["answered"], result["missing"]) == (answered, missing), (result["answered"], result["missing"])
    assert [offer["edits"] for offer in result["suggestions"]] == fixes


def slow_changes(first_version, count):
    """Each of them moves nearly the whole text."""
    return [
        {"type": "change", "doc": "big", "version": first_version + at, "span": span(2 * at, 2 * at + 1), "text": "yy"}
        for at in range(count)
    ]


def ask_among_slow_changes(is_ask_last, misses):
    ticket = misses + 1
    editor = start(["a=d"], a=says_after(f'"ask","id":{ticket}', answer(ticket, [THE]), delay=0.1))
    open_and_wait(editor, "big", "x" * 100_000_000)
    for _ in range(misses):
        assert editor.ask()["missing"] == ["a"]
    if misses:
        time.sleep(30)
    if is_ask_last:
        editor.send_together(slow_changes(2, 600) + [ASK])
    else:
        editor.send_together([ASK])
        time.sleep(0.05)
        editor.send_together(slow_changes(2, 600))
    expect_result(editor, ["a"], [], [THE])
    editor.finish()


def test_slow_changes_cost_no_answer():
    for is_ask_last in (False, True):
        ask_among_slow_changes(is_ask_last, misses=0)


def test_no_line_is_lost_when_the_input_ends_behind_slow_changes():
    editor = start(["a=d"], a=TYPOS)
    open_and_wait(editor, "big", "x" * 100_000_000)
    editor.send_together(slow_changes(2, 150))
    editor.process.stdin.write(json.dumps({**ASK, "doc": "big"}).encode())
    editor.process.stdin.close()
    assert editor.wait_for("reply")["result"]["version"] == 151
    editor.finish()


def long_test_slow_changes_give_no_third_miss():
    ask_among_slow_changes(False, misses=2)


def test_a_large_answer_costs_no_other():
    fixes = [[{"span": span(at, at + 1), "text": "y"}] for at in range(0, 1_400_000, 2)]
    editor = start(
        ["a=d", "b=e"],
        a=says_after('"ask"', answer(2, [THE]), delay=0.8),
        b=says_after('"ask"', answer(1, fixes)),
    )
    open_and_wait(editor, "e", "x" * 1_400_000)
    editor.send_together([{**ASK, "doc": "e"}, {**ASK, "id": 2}])
    results = {reply["id"]: reply["result"] for reply in (editor.wait_for("reply") for _ in range(2))}
    for result, name, expected in ((results[1], "b", fixes), (results[2], "a", [THE])):
        assert result["answered"] == [name], name
        assert [offer["edits"] for offer in result["suggestions"]] == expected
    editor.finish()


def pause(editor, seconds):
    editor.process.send_signal(signal.SIGSTOP)
    time.sleep(seconds)
    editor.process.send_signal(signal.SIGCONT)


def test_a_pause_costs_no_answer():
    fixes = [[{"span": span(0, 3), "text": str(number)}] for number in range(2_000)]
    editor = start(a=says_after('"ask"', answer(1, fixes), delay=0.2))
    editor.send_together([ASK])
    time.sleep(0.1)
    pause(editor, 1.5)
    expect_result(editor, ["a"], [], fixes)
    editor.finish()


def long_test_a_pause_gets_no_helper_restarted():
    editor = start(a=shell(f"{HELLO}; sleep 5; {TYPOS} | sed -u 1d"))
    for doc in ("one", "two"):
        open_and_wait(editor, doc, "teh".ljust(2_000_000))
    pause(editor, 33)
    for doc in ("d", "one", "two"):
        message = json.loads(editor.process.stdout.readline())
        assert message.get("doc") == doc and message["warnings"], message
    editor.finish()


def seconds_until_b_is_missing(editor):
    started = time.monotonic()
    editor.send_together([ASK])
    expect_result(editor, ["a"], ["b"], [THE])
    return time.monotonic() - started


def test_a_silent_helper_is_missing_at_the_deadline():
    editor = start(a=TYPOS, b=MUTE)
    seconds = seconds_until_b_is_missing(editor)
    assert 1 <= seconds < 2, seconds
    editor.finish()


def long_test_a_flood_from_a_helper_puts_a_reply_off_only_so_long():
    warnings = [{"span": span(0, 1), "message": str(number)} for number in range(20_000)]
    lines = save_lines({"type": "warnings", "doc": "d", "version": 1, "warnings": warnings})
    editor = start(a=TYPOS, b=shell(f"{HELLO}; while cat {lines}; do :; done"))
    seconds = seconds_until_b_is_missing(editor)
    assert 1 <= seconds < LATEST_REPLY + 1, seconds
    editor.finish()


def long_test_a_flood_from_the_editor_puts_a_reply_off_only_so_long():
    editor = start(["a=d", "b=d"], a=TYPOS, b=MUTE)
    open_and_wait(editor, "big", "x" * 100_000_000)

    def flood():
        with contextlib.suppress(BrokenPipeError):
            for version in itertools.count(2, 1_000):
                editor.send_together(slow_changes(version, 1_000))

    started = time.monotonic()
    editor.send_together([ASK])
    flooder = threading.Thread(target=flood, daemon=True)
    flooder.start()
    expect_result(editor, ["a"], ["b"], [THE])
    seconds = time.monotonic() - started
    editor.process.terminate()
    assert b'"type":"reply"' not in editor.process.stdout.read()
    assert editor.process.wait() == -signal.SIGTERM
    flooder.join()
    assert 1 <= seconds < LATEST_REPLY + 2, seconds


if __name__ == "__main__":
    run_tests(globals())
