#!/usr/bin/env python3
"""Checks that 29 languages whose calls go wrong can't crowd French out of a slow glossary."""
import itertools
import sys

sys.dont_write_bytecode = True
from support import crowded_run, trust_new_certificate, write_film


def expect_french_to_pass(cues, go_wrong, *options):
    """It doesn't wait for the other languages, which take minutes. slow/crowding.py does."""
    write_film(cues)
    with crowded_run(go_wrong, *options) as process:
        line = next((line for line in process.stdout if line.startswith("fr ")), None)
        process.kill()

    assert line == f"fr finished {cues} cues: {cues} passed, 0 failed, 0 unchecked\n", line


def test_every_way_to_go_wrong():
    """With a single attempt, French can't afford to lose even one call."""
    statuses = itertools.cycle([200, 429])
    for go_wrong in [
        lambda call: call.reply(404),
        lambda call: call.reply(next(statuses)),
        lambda call: call.hang_up(),
        lambda call: call.hang_up(b"HTTP/1.1 200 \r\ncontent-length: 100\r\n\r\n{"),
        lambda call: call.stall(),
    ]:
        expect_french_to_pass(60, go_wrong, "--attempts", "1")

    expect_french_to_pass(60, lambda call: call.stall(), "--give-up", "1")


trust_new_certificate()
expect_french_to_pass(300, lambda call: call.reply(404))
expect_french_to_pass(30, lambda call: call.reply(503))
test_every_way_to_go_wrong()
