#!/usr/bin/env python3
"""Runs the built program, $PROGRAM, against the demo's glossary over real connections."""
import contextlib
import os
import subprocess
import sys
import threading
from pathlib import Path

DEMO = Path(__file__).resolve().parent.parent / "demo"
sys.dont_write_bytecode = True
sys.path.insert(0, str(DEMO))
import glossary

arrived = threading.Semaphore(0)
may_answer = threading.Event()
drop_callers = []


class HoldingHandler(glossary.Handler):
    """Holds each reply until the test lets it go, so that a cancel comes at a known point."""

    def reply(self, status, value):
        if self.path == "/stall/check":
            return self.stall()
        if self.path == "/drop/check":
            return self.drop()
        if self.path == "/approve/check":
            return super().reply(200, {"unapproved": []})

        arrived.release()
        may_answer.wait(60)
        super().reply(status, value)

    def stall(self):
        """Sends all but the last byte of an approval, and waits for the caller to hang up."""
        body = b'{"unapproved": []}\n'
        self.send_response(200)
        self.send_header("content-length", str(len(body)))
        self.end_headers()
        self.wfile.write(body[:-1])
        self.close_connection = True
        with contextlib.suppress(ConnectionError):
            self.rfile.read(1)

    def drop(self):
        """Approves the first call and keeps its connection, and hangs up on all the others."""
        drop_callers.append(self.client_address)
        if len(drop_callers) == 1:
            return super().reply(200, {"unapproved": []})

        self.close_connection = True


def start(*arguments, path="", timeout="60s"):
    command = [os.environ["PROGRAM"], "--glossary", os.environ["URL"] + path, "--timeout", timeout]
    pipe = subprocess.PIPE
    return subprocess.Popen([*command, *arguments], stdin=pipe, stdout=pipe, stderr=pipe, text=True)


def expect_reports(process, exit_code, expected):
    """`expected` has each language's lines in order, with the languages in alphabetical order."""
    output, errors = process.communicate(timeout=120)
    lines = sorted(output.splitlines(), key=lambda line: line.split()[0])
    assert lines == expected, output
    assert (process.returncode, errors) == (exit_code, ""), (process.returncode, errors)


def time_text(seconds):
    return f"{seconds // 3600:02}:{seconds // 60 % 60:02}:{seconds % 60:02},000"


def write_film(name, cue_count):
    """Cue n lasts from second n to the next. Every hundredth has a term that's wrong in English."""
    with open(name, "w") as file:
        for n in range(1, cue_count + 1):
            text = "A light house." if n % 100 == 0 else "Hello."
            file.write(f"{n}\n{time_text(n)} --> {time_text(n + 1)}\n{text}\n\n")


def test_cancel():
    write_film("short.srt", 50)
    process = start("-l", "en", "17", "short.srt", "-l", "fr", "17", "short.srt")
    for _ in range(8):  # Each language makes four calls at once.
        assert arrived.acquire(timeout=60)

    process.stdin.write("cancel fr\n")
    process.stdin.flush()
    reply = process.stderr.readline()
    assert reply == "subcheck: fr admits no more cues, after 16\n", reply

    may_answer.set()
    expect_reports(process, 3, [
        "en finished 50 cues: 50 passed, 0 failed, 0 unchecked",
        "fr canceled before cue 17 at 00:00:17,000, after 16 of 50 cues: "
        "16 passed, 0 failed, 0 unchecked",
    ])


def test_demo():
    expect_reports(start("-l", "en", "17", DEMO / "en.srt", "-l", "fr", "18.5", DEMO / "fr.srt"), 1, [
        'en cue 2 at 00:00:03,200 failed: overlaps cue 1; "light house" should be "lighthouse"',
        "en cue 3 at 00:00:07,000 failed: too brief to see at 400 ms",
        "en finished 4 cues: 2 passed, 2 failed, 0 unchecked",
        'fr cue 1 at 00:00:01,000 failed: "e-mail" should be "courriel"',
        "fr cue 4 at 00:00:08,000 failed: too fast at 19.5 characters a second (limit 18.5)",
        "fr finished 4 cues: 2 passed, 2 failed, 0 unchecked",
    ])


def test_stalled_reply():
    write_film("one.srt", 1)
    expect_reports(start("-l", "en", "17", "one.srt", path="/stall", timeout="2s"), 3, [
        "en cue 1 at 00:00:01,000 unchecked: "
        "no answer from the glossary (the reply didn't finish in time)",
        "en finished 1 cue: 0 passed, 0 failed, 1 unchecked",
    ])


def test_lost_call():
    """A call that's lost on a reused connection is sent once more, within the same attempt."""
    write_film("two.srt", 2)
    process = start("-l", "en", "17", "two.srt", "--calls", "1", "--attempts", "2", path="/drop")
    output, _ = process.communicate(timeout=120)
    assert output.endswith("en finished 2 cues: 1 passed, 0 failed, 1 unchecked\n"), output

    # Cue 2 is sent on cue 1's connection and again on a new one, and then has its second attempt.
    assert len(drop_callers) == 4 and drop_callers[0] == drop_callers[1], drop_callers


def test_long_film():
    write_film("long.srt", 10_000)
    findings = [
        f'en cue {n} at {time_text(n)} failed: "light house" should be "lighthouse"'
        for n in range(100, 10_001, 100)
    ]
    expect_reports(start("-l", "en", "17", "long.srt", "-l", "fr", "17", "long.srt"), 1, [
        *findings,
        "en finished 10000 cues: 9900 passed, 100 failed, 0 unchecked",
        "fr finished 10000 cues: 10000 passed, 0 failed, 0 unchecked",
    ])


def test_give_up():
    """With no --give-up, the stalled film would take days. The glossary doesn't know German."""
    write_film("long.srt", 100_000)
    write_film("short.srt", 50)

    def given_up(language, reason):
        """It makes one call at a time, so just the first two cues are asked about."""
        for n in range(1, 100_001):
            asked = f"no answer from the glossary ({reason})"
            ending = asked if n <= 2 else "not asked, since the glossary wasn't answering"
            yield f"{language} cue {n} at {time_text(n)} unchecked: {ending}"
        yield f"{language} finished 100000 cues: 0 passed, 0 failed, 100000 unchecked"

    options = ["--give-up", "2", "--calls", "1", "--attempts", "1"]
    process = start(*options, "-l", "en", "17", "long.srt", path="/stall", timeout="2s")
    expect_reports(process, 3, [*given_up("en", "the reply didn't finish in time")])

    process = start(*options, "-l", "de", "17", "long.srt", "-l", "en", "17", "short.srt")
    expect_reports(process, 3, [
        *given_up("de", "status 404"),
        "en finished 50 cues: 50 passed, 0 failed, 0 unchecked",
    ])


def test_demo_accepted():
    french = ["-l", "fr", "18.5", DEMO / "fr.srt"]
    offers = [
        'accept fr term "e-mail" 00:00:01,000 --> 00:00:03,100 "Tu as reçu mon e-mail ?"',
        'accept fr speed 00:00:08,000 --> 00:00:10,000 "Parce que la lampe vient de s\'éteindre."',
    ]
    process = start("--offer", *french)
    output, _ = process.communicate(timeout=120)
    assert process.returncode == 1 and output.splitlines() == [
        'fr cue 1 at 00:00:01,000 failed: "e-mail" should be "courriel"',
        offers[0],
        "fr cue 4 at 00:00:08,000 failed: too fast at 19.5 characters a second (limit 18.5)",
        offers[1],
        "fr finished 4 cues: 2 passed, 2 failed, 0 unchecked",
    ], output

    Path("ok.txt").write_text("\n".join(offers), encoding="utf-8")
    expect_reports(start("--accept", "ok.txt", *french), 0, [
        "fr finished 4 cues: 2 passed, 2 accepted, 0 failed, 0 unchecked",
    ])


def test_many_acceptances():
    """30 languages each accept 400 cues, have 100 more offered, and have 3,000 stale lines, which
    are more than a pipe holds. No language's lines may come between another's that go together."""
    write_film("film.srt", 500)
    languages = [f"x{index}" for index in range(30)]

    def acceptance(language, n):
        text = "A light house." if n % 100 == 0 else "Hello."
        return f'accept {language} brevity {time_text(n)} --> {time_text(n + 1)} "{text}"\n'

    with open("many.txt", "w") as file:
        for language in languages:
            file.writelines(acceptance(language, n) for n in range(101, 3501))

    tracks = [word for language in languages for word in ("-l", language, "17", "film.srt")]
    process = start("--offer", "--accept", "many.txt", "--min-duration", "2s", *tracks, path="/approve")
    output, errors = process.communicate(timeout=120)
    assert (process.returncode, errors) == (1, ""), (process.returncode, errors)
    assert output.count("\n") == 30 * (200 + 3000 + 1)
    for index, language in enumerate(languages):
        for n in range(1, 101):
            finding = f"{language} cue {n} at {time_text(n)} failed: too brief to see at 1000 ms\n"
            assert finding + acceptance(language, n) in output, finding

        stale = range(index * 3400 + 401, index * 3400 + 3401)
        ending = "".join(f"{language} acceptance on line {line} matches no cue\n" for line in stale)
        ending += f"{language} finished 500 cues: 0 passed, 400 accepted, 100 failed, 0 unchecked\n"
        assert ending in output, language


server = glossary.Server(("127.0.0.1", int(os.environ["PORT"])), HoldingHandler)
threading.Thread(target=server.serve_forever, daemon=True).start()
test_cancel()  # This comes first, since it lets the glossary's replies go.
test_demo()
test_stalled_reply()
test_lost_call()
test_long_film()
test_give_up()
test_demo_accepted()
test_many_acceptances()
