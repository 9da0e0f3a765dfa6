#!/usr/bin/env python3
"""Runs test/crowding.py's film to the end, which takes about 10 minutes.

Start it in an empty folder, with the built program's path in PROGRAM.
"""
import sys
from concurrent.futures import ThreadPoolExecutor
from pathlib import Path

sys.dont_write_bytecode = True
sys.path.insert(0, str(Path(__file__).resolve().parent.parent / "test"))
from support import CROWD, crowded_run, trust_new_certificate, write_film


def test_whole_run(status):
    with crowded_run(lambda call: call.reply(status)) as process:
        lines = process.communicate()[0].splitlines()

    findings = [line for line in lines if " finished " not in line]
    assert len(findings) == 29 * 300 and process.returncode == 3
    assert all(line.endswith(f"no answer from the glossary (status {status})") for line in findings)
    assert {line for line in lines if " finished " in line} == {
        "fr finished 300 cues: 300 passed, 0 failed, 0 unchecked",
        *(f"{language} finished 300 cues: 0 passed, 0 failed, 300 unchecked" for language in CROWD),
    }


trust_new_certificate()
write_film(300)
with ThreadPoolExecutor() as threads:
    list(threads.map(test_whole_run, [404, 503]))
