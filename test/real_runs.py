#!/usr/bin/env python3
"""Runs the built program, $PROGRAM, over real connections. Each test starts its own glossary."""
import contextlib
import subprocess
import sys
import threading
from pathlib import Path

DEMO = Path(__file__).resolve().parent.parent / "demo"
sys.dont_write_bytecode = True
sys.path.insert(0, str(DEMO))
import glossary as demo
from support import Glossary, command, film_in, time_text, write_film


@contextlib.contextmanager
def demo_glossary():
    """Serves demo/glossary.py, and gives its address."""
    with demo.Server(("127.0.0.1", 0), demo.Handler) as server:
        threading.Thread(target=server.serve_forever, args=[0.05], daemon=True).start()
        try:
            yield f"http://127.0.0.1:{server.server_port}"
        finally:
            server.shutdown()


def stall_before_last_byte(call, _language):
    """What it sends is a whole approval, but one byte less than it promises."""
    call.stall(b'HTTP/1.1 200 OK\r\ncontent-length: 18\r\n\r\n{"unapproved":[]}')


def cue_text(n):
    """Every hundredth has a term that the demo's glossary doesn't approve in English."""
    return "A light house." if n % 100 == 0 else "Hello."


def start(url, *arguments, timeout="60s"):
    """Unlike `Glossary.check`, this takes any files, and lets a test type and read the errors."""
    words, pipe = command(url, "--timeout", timeout, *arguments), subprocess.PIPE
    return subprocess.Popen(words, stdin=pipe, stdout=pipe, stderr=pipe, text=True)


def expect_reports(process, exit_code, expected):
    """`expected` has each language's lines in order, with the languages in alphabetical order."""
    output, errors = process.communicate(timeout=120)
    lines = sorted(output.splitlines(), key=lambda line: line.split()[0])
    assert lines == expected, output
    assert (process.returncode, errors) == (exit_code, ""), (process.returncode, errors)


def test_cancel():
    """The replies are held until French is canceled, so that the cancel comes at a known point."""
    may_answer = threading.Event()

    def respond(call, _language):
        may_answer.wait(60)
        call.reply(200)

    write_film(50)
    with Glossary("http", respond) as glossary:
        process = start(glossary.url, *film_in(["en", "fr"]))
        assert glossary.gets_questions(8)  # Each language makes four calls at once.

        process.stdin.write("cancel fr\n")
        process.stdin.flush()
        reply = process.stderr.readline()
        assert reply == "subcheck: fr admits no more cues, after 16\n", reply

        may_answer.set()
        expect_reports(process, 3, [
            "en finished 50 cues: 50 passed, 0 failed, 0 unchecked",
            "fr canceled before cue 17 at 00:00:17,000, after 16 of 50 cues: "
            "16 passed, 0 failed, 0 unchecked",
        ])


def test_demo():
    with demo_glossary() as url:
        process = start(url, "-l", "en", "17", DEMO / "en.srt", "-l", "fr", "18.5", DEMO / "fr.srt")
        expect_reports(process, 1, [
            'en cue 2 at 00:00:03,200 failed: overlaps cue 1; "light house" should be "lighthouse"',
            "en cue 3 at 00:00:07,000 failed: too brief to see at 400 ms",
            "en finished 4 cues: 2 passed, 2 failed, 0 unchecked",
            'fr cue 1 at 00:00:01,000 failed: "e-mail" should be "courriel"',
            "fr cue 4 at 00:00:08,000 failed: too fast at 19.5 characters a second (limit 18.5)",
            "fr finished 4 cues: 2 passed, 2 failed, 0 unchecked",
        ])


def test_stalled_reply():
    write_film(1)
    with Glossary("http", stall_before_last_byte) as glossary:
        expect_reports(start(glossary.url, *film_in(["en"]), timeout="2s"), 3, [
            "en cue 1 at 00:00:01,000 unchecked: "
            "no answer from the glossary (the reply didn't finish in time)",
            "en finished 1 cue: 0 passed, 0 failed, 1 unchecked",
        ])


def test_lost_call():
    """A call that's lost on a reused connection is sent once more, within the same attempt."""
    callers = []

    def answer_only_the_first(call, _language):
        callers.append(call.client_address)
        call.reply(200) if len(callers) == 1 else call.hang_up()

    write_film(2)
    with Glossary("http", answer_only_the_first) as glossary:
        process = start(glossary.url, *film_in(["en"]), "--calls", "1", "--attempts", "2")
        output, _ = process.communicate(timeout=120)

    assert output.endswith("en finished 2 cues: 1 passed, 0 failed, 1 unchecked\n"), output

    # Cue 2 is sent on cue 1's connection and again on a new one, and then has its second attempt.
    assert len(callers) == 4 and callers[0] == callers[1], callers


def test_long_film():
    write_film(10_000, text=cue_text)
    findings = [
        f'en cue {n} at {time_text(n)} failed: "light house" should be "lighthouse"'
        for n in range(100, 10_001, 100)
    ]
    with demo_glossary() as url:
        expect_reports(start(url, *film_in(["en", "fr"])), 1, [
            *findings,
            "en finished 10000 cues: 9900 passed, 100 failed, 0 unchecked",
            "fr finished 10000 cues: 10000 passed, 0 failed, 0 unchecked",
        ])


def test_give_up():
    """With no --give-up, the stalled film would take days. The demo's glossary has no German."""
    write_film(100_000, "long.srt", cue_text)
    write_film(50, "short.srt", cue_text)

    def given_up(language, reason):
        """It makes one call at a time, so just the first two cues are asked about."""
        for n in range(1, 100_001):
            asked = f"no answer from the glossary ({reason})"
            ending = asked if n <= 2 else "not asked, since the glossary wasn't answering"
            yield f"{language} cue {n} at {time_text(n)} unchecked: {ending}"
        yield f"{language} finished 100000 cues: 0 passed, 0 failed, 100000 unchecked"

    options = ["--give-up", "2", "--calls", "1", "--attempts", "1"]
    with Glossary("http", stall_before_last_byte) as glossary:
        process = start(glossary.url, *options, "-l", "en", "17", "long.srt", timeout="2s")
        expect_reports(process, 3, [*given_up("en", "the reply didn't finish in time")])

    with demo_glossary() as url:
        process = start(url, *options, "-l", "de", "17", "long.srt", "-l", "en", "17", "short.srt")
        expect_reports(process, 3, [
            *given_up("de", "status 404"),
            "en finished 50 cues: 50 passed, 0 failed, 0 unchecked",
        ])


def test_demo_accepted():
    french = ["-l", "fr", "18.5", DEMO / "fr.srt"]
    offers = [
        'accept fr term "e-mail" 00:00:01,000 --> 00:00:03,100 "Tu as reçu mon e-mail ?"',
        'accept fr speed 00:00:08,000 --> 00:00:10,000 "Parce que la lampe vient de s\'éteindre."',
    ]
    with demo_glossary() as url:
        process = start(url, "--offer", *french)
        output, _ = process.communicate(timeout=120)

    assert process.returncode == 1 and output.splitlines() == [
        'fr cue 1 at 00:00:01,000 failed: "e-mail" should be "courriel"',
        offers[0],
        "fr cue 4 at 00:00:08,000 failed: too fast at 19.5 characters a second (limit 18.5)",
        offers[1],
        "fr finished 4 cues: 2 passed, 2 failed, 0 unchecked",
    ], output

    Path("ok.txt").write_text("\n".join(offers), encoding="utf-8")
    with demo_glossary() as url:
        expect_reports(start(url, "--accept", "ok.txt", *french), 0, [
            "fr finished 4 cues: 2 passed, 2 accepted, 0 failed, 0 unchecked",
        ])


def test_many_acceptances():
    """30 languages each accept 400 cues, have 100 more offered, and have 3,000 stale lines, which
    are more than a pipe holds. No language's lines may come between another's that go together."""
    write_film(500, text=cue_text)
    languages = [f"x{index}" for index in range(30)]

    def acceptance(language, n):
        return f'accept {language} brevity {time_text(n)} --> {time_text(n + 1)} "{cue_text(n)}"\n'

    with open("many.txt", "w") as file:
        for language in languages:
            file.writelines(acceptance(language, n) for n in range(101, 3501))

    options = ["--offer", "--accept", "many.txt", "--min-duration", "2s"]
    with Glossary("http", lambda call, _: call.reply(200)) as glossary:
        process = start(glossary.url, *options, *film_in(languages))
        output, errors = process.communicate(timeout=120)

    assert (process.returncode, errors) == (1, ""), (process.returncode, errors)
    assert output.count("\n") == 30 * (200 + 3000 + 1)
    for index, language in enumerate(languages):
        for n in range(1, 101):
            finding = f"{language} cue {n} at {time_text(n)} failed: too brief to see at 1000 ms\n"
            assert finding + acceptance(language, n) in output, finding

        stale = range(index * 3400 + 401, index * 3400 + 3401)
        ending = "".join(f"{language} acceptance on line {line} matches no cue\n" for line in stale)
        ending += f"{language} finished 500 cues: 0 passed, 400 accepted, 100 failed, 0 unchecked\n"
        assert ending in output, language


test_cancel()
test_demo()
test_stalled_reply()
test_lost_call()
test_long_film()
test_give_up()
test_demo_accepted()
test_many_acceptances()
