#!/usr/bin/env python3
"""Runs the built program, $PROGRAM, under real limits on open files, which no fake enforces."""
import os
import re
import resource
import subprocess
import sys
import time
from pathlib import Path

sys.dont_write_bytecode = True
from support import Glossary, command, film_in, trust_new_certificate, write_film

# These are opened first, so that their numbers are below the program's limit.
SPARE_FILES = [os.open(os.devnull, os.O_RDONLY) for _ in range(150)]


def stall_all_but_french(call, language):
    if language != "fr":
        return call.stall()

    time.sleep(0.05)
    call.reply(200)


def run(calls, languages, cues, limit, scheme="http", soft_limit=None, inherited=0):
    """Stalls every language but French, which comes last, and expects French to be unaffected.

    Returns the message if the run is refused, and otherwise None.
    """
    write_film(cues)
    codes = [f"x{n}" for n in range(1, languages)] + ["fr"]

    # Hundreds of calls connect at once, and the glossary mustn't be what holds them back.
    with Glossary(scheme, stall_all_but_french, backlog=2048) as glossary:
        words = command(glossary.url, "--timeout", "100s", "--calls", str(calls), *film_in(codes))
        limits = f"ulimit -Sn {soft_limit or limit} && ulimit -Hn {limit}"
        process = subprocess.Popen(
            ["sh", "-c", f'{limits} && exec "$@"', "sh", *words], pass_fds=SPARE_FILES[:inherited],
            stdin=subprocess.DEVNULL, stdout=subprocess.PIPE, stderr=subprocess.PIPE, text=True,
        )
        try:
            line = process.stdout.readline()
            if line == "":
                assert process.wait(60) == 2 and not glossary.gets_questions(1, timeout=0.1)
                return process.stderr.read()

            assert line == f"fr finished {cues} cues: {cues} passed, 0 failed, 0 unchecked\n", line

            # The stalled languages got all of their connections too.
            assert glossary.gets_questions(cues + (languages - 1) * min(calls, cues))
        finally:
            process.kill()
            process.wait()

        errors = process.stderr.read()
        assert errors == "", errors


def largest_value(refusal):
    return int(re.fullmatch(r"subcheck: --calls .* would fit is (\d+)\n", refusal)[1])


def test_stalled_languages():
    assert largest_value(run(calls=40, languages=30, cues=1500, limit=1024)) == 16
    assert run(calls=16, languages=30, cues=1500, limit=1024) is None


def test_largest_value(scheme):
    """The value that a refusal gives is safe, and is the last one that's accepted."""
    for setup in [
        dict(languages=1, cues=20, limit=20, scheme=scheme),
        dict(languages=2, cues=40, limit=40, scheme=scheme),
        dict(languages=3, cues=200, limit=256, scheme=scheme),
        dict(languages=2, cues=20, limit=170, scheme=scheme, inherited=150),
        dict(languages=4, cues=40, limit=256, scheme=scheme, inherited=150),
        dict(languages=7, cues=200, limit=1024, scheme=scheme, inherited=150),
    ]:
        largest = largest_value(run(calls=200, **setup))
        assert run(calls=largest, **setup) is None, setup
        assert largest_value(run(calls=largest + 1, **setup)) == largest, setup


def test_runs_that_fit(scheme):
    assert run(calls=4, languages=30, cues=20, limit=256, scheme=scheme) is None
    assert run(calls=4, languages=30, cues=20, limit=256, scheme=scheme, inherited=20) is None
    assert run(calls=4294967295, languages=3, cues=2, limit=64, scheme=scheme) is None
    assert run(calls=40, languages=5, cues=100, limit=1024, soft_limit=64, scheme=scheme) is None


def test_no_value_fits(scheme):
    refusal = run(calls=1, languages=70, cues=2, limit=64, scheme=scheme)
    assert refusal.startswith("subcheck: no value of --calls would fit"), refusal


# The glossary needs a file for each of the program's connections.
_, own_limit = resource.getrlimit(resource.RLIMIT_NOFILE)
if 0 <= own_limit < 2048:
    Path(os.environ["SKIP_FILE"]).write_text("it needs a hard limit of 2,048 open files")
    sys.exit()

resource.setrlimit(resource.RLIMIT_NOFILE, (2048, own_limit))
trust_new_certificate()
for scheme in ["http", "https"]:
    test_runs_that_fit(scheme)
    test_largest_value(scheme)
    test_no_value_fits(scheme)

test_stalled_languages()
