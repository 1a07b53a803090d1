#!/usr/bin/env python3
"""Plays an editor against the built program, with real helpers, pipes and signals."""
import bisect
import json
import os
import random
import signal
import subprocess
import sys
import time

sys.dont_write_bytecode = True
from tools import HELLO, MUTE, TYPOS, WORDCHECK, Editor, read_pid, run_tests, says_after, shell, span, wait_until_gone


def test_a_killed_helper_comes_back_with_the_current_text():
    editor = Editor(a=shell(f"sleep 100 & echo $! > child; echo $$ > pid; exec {TYPOS}"))
    editor.send("open", version=1, text="cat")
    editor.wait_for_event("ready")
    child = read_pid("child")
    os.kill(read_pid("pid"), signal.SIGKILL)
    assert editor.wait_for_event("down")["reason"] == "it was killed by signal 9"
    wait_until_gone(child)
    editor.send("change", version=2, span=span(0, 0), text="é teh ")
    shown = editor.wait_for("warnings", lambda message: message["warnings"])
    assert [warning["span"] for warning in shown["warnings"]] == [span(3, 6)]
    editor.finish()


def test_broken_helpers_hold_up_nobody():
    editor = Editor(
        deadline="2s",
        good=TYPOS,
        babbler="yes",
        endless_line="cat /dev/zero",
        deaf=shell(f"{HELLO}; sleep 100"),
        closed=shell(f"exec <&-; {HELLO}; sleep 100"),
    )
    editor.send("open", version=1, text="teh" + " " * 2_000_000)
    result = editor.ask()
    assert result["answered"] == ["good"] and len(result["suggestions"]) == 1, result
    assert result["missing"] == ["babbler", "endless_line", "deaf", "closed"]
    editor.finish()


def test_a_line_that_is_too_long_is_skipped():
    editor = Editor(a=shell(f"head -c 70000000 /dev/zero; echo; exec {TYPOS}"))
    assert editor.wait_for_event("garbled")["reason"] == "a line is longer than 64 MiB"
    editor.send("open", version=1, text="teh")
    assert editor.ask()["answered"] == ["a"]
    editor.finish()


def test_no_helper_outlives_the_program():
    for ending in (signal.SIGTERM, signal.SIGKILL):
        editor = Editor(a=shell(f"trap '' TERM; sleep 100 & echo $! > child; {HELLO}; wait"))
        editor.wait_for_event("ready")
        editor.process.send_signal(ending)
        assert editor.process.wait() == -ending
        wait_until_gone(read_pid("child"))


def test_input_that_cannot_be_read_ends_the_program():
    folder = os.open(".", os.O_RDONLY)
    editor = Editor(stdin=folder, stderr=subprocess.PIPE, a=TYPOS)
    os.close(folder)
    assert b"can't read from the editor" in editor.process.stderr.read()
    assert editor.process.wait() == 1


def test_a_helper_shares_the_standard_error():
    editor = Editor(stderr=subprocess.PIPE, a=shell(f"echo loading >&2; exec {TYPOS}"))
    assert editor.wait_for("helper")["event"] == "ready"
    editor.process.stdin.close()
    assert editor.process.stdout.read() == b"" and editor.process.stderr.read() == b"loading\n"
    editor.finish()


def test_an_editor_may_write_everything_before_it_reads():
    count = 50_000
    editor = Editor(a=TYPOS, b=TYPOS)
    editor.send("open", version=1, text="teh")
    for request in range(count):
        editor.send("ask", id=request, topic="fix")
        if request % 3 == 0:
            editor.send("cancel", id=request - 50)
    assert sorted(editor.wait_for("reply")["id"] for _ in range(count)) == list(range(count))
    editor.finish()


def test_a_large_document_with_many_fixes():
    count = 20_000
    line = "cat teh".ljust(499) + "\n"
    editor = Editor(a=TYPOS, b=f"{WORDCHECK} --replace cat=dog --replace eh=ah")
    editor.send("open", version=1, text=line * count)
    result = editor.ask(combine=True)
    assert len(result["suggestions"]) == 3 * count
    assert [edit["text"] for edit in result["combined"]["edits"]] == ["dog", "the"] * count
    editor.finish()


def test_a_good_item_is_found_in_a_full_line_of_malformed_ones():
    items = [7] * 22_000_000 + [{"title": "good"}]
    editor = Editor(a=says_after('"ask"', {"type": "answer", "id": 1, "suggestions": items}))
    editor.send("open", version=1, text="teh")
    assert [offer["title"] for offer in editor.ask()["suggestions"]] == ["good"]
    editor.finish()


def seconds_to_combine(fixes, expected_edits):
    suggestions = [{"title": "fix", "edits": edits} for edits in fixes]
    editor = Editor(a=says_after('"ask"', {"type": "answer", "id": 1, "suggestions": suggestions}))
    editor.send("open", version=1, text="x" * len(expected_edits))
    assert editor.ask(combine=True)["combined"]["edits"] == expected_edits
    seconds = editor.seconds_worked()
    editor.finish()
    return seconds


def test_a_large_answer_is_combined_quickly_in_any_order():
    edits = [{"span": span(at, at + 1), "text": "y"} for at in range(100_000)]
    limit = 4 * seconds_to_combine([[edit] for edit in edits], edits) + 0.1
    for order in (edits[::-1], random.Random(0).sample(edits, len(edits))):
        for fixes in ([[edit] for edit in order], [order]):
            seconds = seconds_to_combine(fixes, edits)
            assert seconds < limit, (seconds, limit)


def seconds_to_move_fixes(changes, requests, fixes_each, edits_each):
    """The edits are on the letters of "x x x ", and each change doubles one of its spaces."""
    count = 100_000
    doubled = sorted(random.Random(0).sample(range(count), changes))

    def fix(number, spaces_added):
        letters = range(number * edits_each, (number + 1) * edits_each)
        starts = [2 * letter + bisect.bisect_left(spaces_added, letter) for letter in letters]
        return [{"span": span(start, start + 1), "text": "z"} for start in starts]

    suggestions = [{"title": "fix", "edits": fix(number, [])} for number in range(fixes_each)]
    answers = [{"type": "answer", "id": done + 1, "suggestions": suggestions} for done in range(requests)]
    editor = Editor(a=says_after(f'"version":{changes + 1},', *answers))
    editor.wait_for_event("ready")
    editor.send("open", version=0, text="x " * count)
    editor.send_together({"type": "ask", "id": request, "topic": "fix"} for request in range(requests))
    editor.send_together(
        {"type": "change", "version": done + 1, "span": span(2 * at + 1, 2 * at + 2), "text": "  "}
        for done, at in enumerate(reversed(doubled))
    )
    moved = [fix(number, doubled) for number in range(fixes_each)]
    for _ in range(requests):
        assert [offer["edits"] for offer in editor.wait_for("reply")["result"]["suggestions"]] == moved
    seconds = editor.seconds_worked()
    editor.finish()
    return seconds


def test_fixes_are_moved_through_many_changes_quickly_however_they_are_grouped():
    limit = 4 * seconds_to_move_fixes(1, 1, 100_000, 1) + 0.1
    for grouping in ((1, 100_000, 1), (1, 1, 100_000), (1, 400, 250), (10, 10_000, 1), (1_000, 1, 1)):
        seconds = seconds_to_move_fixes(20_000, *grouping)
        assert seconds < limit, (grouping, seconds, limit)


def test_warnings_that_are_many_changes_late():
    count, changes = 1_000, 100_000
    warnings = [{"span": span(at, at + 1), "message": "x"} for at in range(count)]
    report = {"type": "warnings", "doc": "d", "version": 1, "warnings": warnings}
    editor = Editor(a=says_after(f'"version":{changes + 1},', report))
    editor.wait_for_event("ready")
    editor.send("open", version=0, text="x" * count)
    for version in range(1, changes + 1):
        editor.send("change", version=version, span=span(0, 0), text=" ")
    shown = editor.wait_for("warnings", lambda message: message["warnings"])
    assert [warning["span"]["start"] - changes for warning in shown["warnings"]] == list(range(count))
    editor.finish()


def seconds_to_move_warnings(changes, is_late):
    count = 100_000
    warnings = [{"span": span(at, at + 1), "message": "x"} for at in range(count)]
    report = {"type": "warnings", "doc": "d", "version": 1, "warnings": warnings}
    editor = Editor(a=says_after(f'"version":{changes + 1 if is_late else 1},', report))
    editor.wait_for_event("ready")
    editor.send("open", version=0, text="x" * count)
    if not is_late:
        editor.wait_for("warnings", lambda message: message["warnings"])

    # These come all at once, as they do from a "replace all".
    places = sorted(random.Random(0).sample(range(count), changes), reverse=True)
    editor.send_together(
        {"type": "change", "version": done + 1, "span": span(at, at + 1), "text": "y"}
        for done, at in enumerate(places)
    )
    shown = editor.wait_for("warnings", lambda message: message["warnings"] and message["version"] == changes)
    assert [warning["span"]["start"] for warning in shown["warnings"]] == sorted(set(range(count)) - set(places))
    seconds = editor.seconds_worked()
    editor.finish()
    return seconds


def test_many_warnings_are_moved_through_many_changes_quickly():
    limit = 4 * seconds_to_move_warnings(1, is_late=False) + 0.1
    for is_late in (False, True):
        seconds = seconds_to_move_warnings(20_000, is_late)
        assert seconds < limit, (seconds, limit)


def test_a_replace_all_floods_nobody():
    count = 12_000
    editor = Editor(deadline="2s", a=TYPOS, b=f"{WORDCHECK} --replace cat=dog")
    editor.send("open", version=1, text="teh cat")
    editor.send("open", doc="big", version=1, text="teh cat\n" * count)
    editor.wait_for("warnings", lambda message: len(message["warnings"]) == 2 * count)
    changes = [
        {"type": "change", "doc": "big", "version": at + 2, "span": span(8 * at, 8 * at + 3), "text": "the"}
        for at in range(count)
    ]
    started = time.monotonic()
    editor.send_together(changes + [{"type": "ask", "id": 1, "topic": "fix"}])
    editor.process.stdin.close()
    messages = [json.loads(line) for line in editor.process.stdout]
    assert editor.process.wait() == 0 and time.monotonic() - started < 10

    [result] = [message["result"] for message in messages if message["type"] == "reply"]
    assert result["answered"] == ["a", "b"], result
    assert [offer["edits"] for offer in result["suggestions"]] == [
        [{"span": span(0, 3), "text": "the"}],
        [{"span": span(4, 7), "text": "dog"}],
    ]
    last = [message for message in messages if message.get("doc") == "big"][-1]
    assert last["version"] == count + 1
    shown = [(warning["span"], warning["from"]) for warning in last["warnings"]]
    assert shown == [(span(8 * at + 4, 8 * at + 7), ["b"]) for at in range(count)]


def test_a_helper_reads_nothing_of_a_document_while_it_does_not_cover_it():
    editor = Editor(a=shell(f"tee heard | {TYPOS}"), b=TYPOS)
    editor.send("open", version=1, text="teh")
    assert editor.ask()["answered"] == ["a", "b"]
    editor.send("assign", name="a", docs=["**", "!d"])
    editor.send("change", version=2, span=span(0, 0), text="secret")
    assert editor.ask()["answered"] == ["b"]
    editor.send("change", version=3, span=span(0, 6), text="so ")
    editor.send("assign", name="a", docs=["d"])
    assert editor.ask()["suggestions"][0]["from"] == ["a", "b"]
    editor.finish()
    with open("heard") as file:
        heard = [(message["type"], message.get("text")) for message in map(json.loads, file)]
    assert heard == [("open", "teh"), ("ask", None), ("close", None), ("open", "so teh"), ("ask", None)]


def seconds_to_end_requests(count, endings):
    """Each request is on a document of its own, and waits for a helper that never answers."""
    editor = Editor(a=MUTE)
    editor.wait_for_event("ready")
    editor.send_together({"type": "open", "doc": f"x/{at}.py", "version": 1, "text": ""} for at in range(count))
    editor.send_together({"type": "ask", "doc": f"x/{at}.py", "id": at, "topic": "fix"} for at in range(count))
    editor.send_together(endings)
    assert sorted(editor.wait_for("reply")["id"] for _ in range(count)) == list(range(count))
    seconds = editor.seconds_worked()
    editor.finish()
    return seconds


def test_many_documents_with_waiting_requests_are_reassigned_quickly():
    count = 50_000
    limit = 4 * seconds_to_end_requests(count, [{"type": "cancel", "id": at} for at in range(count)]) + 0.1
    assigns = [{"type": "assign", "name": "a", "docs": docs} for docs in (["**/*.c"], ["**/*.py"])]
    seconds = seconds_to_end_requests(count, assigns)
    assert seconds < limit, (seconds, limit)


def test_a_helper_reads_nothing_of_a_document_under_a_name_that_it_does_not_cover():
    editor = Editor(a=shell(f"tee heard | {TYPOS}"), b=TYPOS)
    editor.send("assign", name="a", docs=["d", "e"])
    editor.send("open", version=1, text="teh")
    assert editor.ask()["answered"] == ["a", "b"]
    editor.send("rename", to="private")
    editor.send("change", doc="private", version=2, span=span(0, 0), text="secret")
    assert editor.ask(doc="private")["answered"] == ["b"]
    editor.send("change", doc="private", version=3, span=span(0, 6), text="so ")
    editor.send("rename", doc="private", to="e")
    assert editor.ask(doc="e")["suggestions"][0]["from"] == ["a", "b"]
    editor.finish()
    with open("heard") as file:
        heard = [(message["type"], message["doc"], message.get("text")) for message in map(json.loads, file)]
    assert heard[2:] == [("close", "d", None), ("open", "e", "so teh"), ("ask", "e", None)]


def seconds_to_rename(renames):
    """The document has a long history, many warnings and a request that's never answered."""
    count = 100_000
    warnings = [{"span": span(0, 1), "message": str(at)} for at in range(count)]
    report = {"type": "warnings", "doc": "0", "version": 1, "warnings": warnings}
    editor = Editor(a=says_after('"ask"', report))
    editor.wait_for_event("ready")
    editor.send("open", doc="0", version=0, text="xy")
    editor.send_together(
        {"type": "change", "doc": "0", "version": done + 1, "span": span(1, 2), "text": "z"} for done in range(count)
    )
    editor.send("ask", doc="0", id=1, topic="fix")
    before = editor.wait_for("warnings", lambda message: message["warnings"])
    editor.send_together({"type": "rename", "doc": str(at), "to": str(at + 1)} for at in range(renames))
    name = str(renames)
    assert editor.wait_for("warnings", lambda message: message["doc"] == name) == {**before, "doc": name}
    editor.send("close", doc=name)
    assert editor.wait_for("reply")["status"] == "canceled"
    seconds = editor.seconds_worked()
    editor.finish()
    return seconds


def test_a_document_with_a_long_history_is_renamed_quickly():
    limit = 4 * seconds_to_rename(1) + 0.1
    seconds = seconds_to_rename(20_000)
    assert seconds < limit, (seconds, limit)


if __name__ == "__main__":
    run_tests(globals())
