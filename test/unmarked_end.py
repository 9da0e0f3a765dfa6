#!/usr/bin/env python3
"""Runs one cue against a glossary that ends its reply by hanging up, by http and https alike."""
import sys
from concurrent.futures import ThreadPoolExecutor

sys.dont_write_bytecode = True
from support import Glossary, trust_new_certificate, write_film

HEAD = b"HTTP/1.1 200 OK\r\n\r\n"
PASSED = (0, "en finished 1 cue: 1 passed, 0 failed, 0 unchecked\n", 1)


def outcome(reply, *options):
    """Returns the exit code, the report and the number of calls."""
    outcomes = set()
    for scheme in ["http", "https"]:
        with Glossary(scheme, lambda call, _: call.hang_up(reply)) as glossary:
            process = glossary.check(["en"], *options)
            report, _ = process.communicate(timeout=60)
            outcomes.add((process.returncode, report, len(glossary.asked)))

    assert len(outcomes) == 1, (reply, outcomes)
    return outcomes.pop()


def unchecked(reason):
    finding = f"en cue 1 at 00:00:01,000 unchecked: no answer from the glossary ({reason})\n"
    return (3, finding + "en finished 1 cue: 0 passed, 0 failed, 1 unchecked\n", 3)


def test_whole_reply():
    assert outcome(HEAD + b'{"unapproved":[]}') == PASSED
    assert outcome(HEAD + b'{"unapproved":[{"term":"darn"}]}') == (
        1,
        "en cue 1 at 00:00:01,000 failed: \"darn\" isn't approved\n"
        "en finished 1 cue: 0 passed, 1 failed, 0 unchecked\n",
        1,
    )


def test_reply_cut_short():
    assert outcome(HEAD + b'{"unapproved":[') == unchecked("unreadable reply")
    assert outcome(b'HTTP/1.1 200 OK\r\ncontent-length: 100\r\n\r\n{"unapproved":[]}') == unchecked(
        "responded with 200, but the connection was closed or broken before the body's end"
    )


def test_every_cut():
    """However its end is marked, a reply passes a cue just when all of it has come."""
    body = b'{"unapproved":[],"v":1}'
    for reply in [
        HEAD + body,
        b"HTTP/1.0 200 OK\r\ncontent-length: 23\r\n\r\n" + body,
        b"HTTP/1.1 200 OK\r\ntransfer-encoding: chunked\r\n\r\n17\r\n" + body + b"\r\n0\r\n\r\n",
    ]:
        assert outcome(reply) == PASSED, reply
        with ThreadPoolExecutor(8) as threads:
            cuts = threads.map(lambda size: outcome(reply[:size], "--attempts", "2"), range(len(reply)))
            for size, (exit_code, report, calls) in enumerate(cuts):
                assert (exit_code, calls) == (3, 2), (reply[:size], report)


trust_new_certificate()
write_film(1)
test_whole_reply()
test_reply_cut_short()
test_every_cut()
