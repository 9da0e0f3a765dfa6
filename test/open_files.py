#!/usr/bin/env python3
"""Runs the built program, $PROGRAM, under real limits on open files, which no fake enforces."""
import contextlib
import json
import os
import re
import resource
import ssl
import subprocess
import sys
import threading
import time
from http.server import BaseHTTPRequestHandler, ThreadingHTTPServer
from pathlib import Path

sys.dont_write_bytecode = True
from support import trust_new_certificate, write_film

# These are opened first, so that their numbers are below the program's limit.
SPARE_FILES = [os.open(os.devnull, os.O_RDONLY) for _ in range(150)]


class Handler(BaseHTTPRequestHandler):
    """Approves a French cue in 50 ms, and stalls on any other until the caller hangs up."""

    protocol_version = "HTTP/1.1"
    disable_nagle_algorithm = True

    def handle(self):
        with contextlib.suppress(OSError):
            super().handle()

    def do_POST(self):
        question = json.loads(self.rfile.read(int(self.headers["content-length"])))
        self.server.arrived.release()
        if question["language"] != "fr":
            self.close_connection = True
            return self.rfile.read(1)

        time.sleep(0.05)
        self.wfile.write(b'HTTP/1.1 200 OK\r\ncontent-length: 17\r\n\r\n{"unapproved":[]}')


class Glossary(ThreadingHTTPServer):
    request_queue_size = 2048

    def __init__(self, scheme):
        super().__init__(("127.0.0.1", 0), Handler)
        self.arrived = threading.Semaphore(0)
        self.url = f"{scheme}://127.0.0.1:{self.server_port}"
        if scheme == "https":
            tls = ssl.SSLContext(ssl.PROTOCOL_TLS_SERVER)
            tls.load_cert_chain("cert.pem", "key.pem")
            self.socket = tls.wrap_socket(self.socket, server_side=True, do_handshake_on_connect=False)

        threading.Thread(target=self.serve_forever, args=[0.05], daemon=True).start()

    def __exit__(self, *_):
        self.shutdown()
        self.server_close()


def run(calls, languages, cues, limit, scheme="http", soft_limit=None, inherited=0):
    """Stalls every language but French, which comes last, and expects French to be unaffected.

    Returns the message if the run is refused, and otherwise None.
    """
    write_film(cues)
    with Glossary(scheme) as glossary:
        command = [os.environ["PROGRAM"], "--glossary", glossary.url, "--timeout", "100s"]
        command += ["--calls", str(calls)]
        for language in [f"x{n}" for n in range(1, languages)] + ["fr"]:
            command += ["-l", language, "17", "film.srt"]

        limits = f"ulimit -Sn {soft_limit or limit} && ulimit -Hn {limit}"
        process = subprocess.Popen(
            ["sh", "-c", f'{limits} && exec "$@"', "sh", *command], pass_fds=SPARE_FILES[:inherited],
            stdin=subprocess.DEVNULL, stdout=subprocess.PIPE, stderr=subprocess.PIPE, text=True,
        )
        try:
            line = process.stdout.readline()
            if line == "":
                assert process.wait(60) == 2 and not glossary.arrived.acquire(timeout=0.1)
                return process.stderr.read()

            assert line == f"fr finished {cues} cues: {cues} passed, 0 failed, 0 unchecked\n", line

            # The stalled languages got all of their connections too.
            for _ in range(cues + (languages - 1) * min(calls, cues)):
                assert glossary.arrived.acquire(timeout=60)
        finally:
            process.kill()
            process.wait()

        errors = process.stderr.read()
        assert errors == "", errors


def largest_value(refusal):
    return int(re.fullmatch(r"subcheck: --calls .* would fit is (\d+)\n", refusal)[1])


def test_stalled_languages():
    assert largest_value(run(calls=40, languages=30, cues=1500, limit=1024)) == 16
    assert run(calls=16, languages=30, cues=1500, limit=1024) is None


def test_largest_value(scheme):
    """The value that a refusal gives is safe, and is the last one that's accepted."""
    for setup in [
        dict(languages=1, cues=20, limit=20, scheme=scheme),
        dict(languages=2, cues=40, limit=40, scheme=scheme),
        dict(languages=3, cues=200, limit=256, scheme=scheme),
        dict(languages=2, cues=20, limit=170, scheme=scheme, inherited=150),
        dict(languages=4, cues=40, limit=256, scheme=scheme, inherited=150),
        dict(languages=7, cues=200, limit=1024, scheme=scheme, inherited=150),
    ]:
        largest = largest_value(run(calls=200, **setup))
        assert run(calls=largest, **setup) is None, setup
        assert largest_value(run(calls=largest + 1, **setup)) == largest, setup


def test_runs_that_fit(scheme):
    assert run(calls=4, languages=30, cues=20, limit=256, scheme=scheme) is None
    assert run(calls=4, languages=30, cues=20, limit=256, scheme=scheme, inherited=20) is None
    assert run(calls=4294967295, languages=3, cues=2, limit=64, scheme=scheme) is None
    assert run(calls=40, languages=5, cues=100, limit=1024, soft_limit=64, scheme=scheme) is None


def test_no_value_fits(scheme):
    refusal = run(calls=1, languages=70, cues=2, limit=64, scheme=scheme)
    assert refusal.startswith("subcheck: no value of --calls would fit"), refusal


# The glossary needs a file for each of the program's connections.
_, own_limit = resource.getrlimit(resource.RLIMIT_NOFILE)
if 0 <= own_limit < 2048:
    Path(os.environ["SKIP_FILE"]).write_text("it needs a hard limit of 2,048 open files")
    sys.exit()

resource.setrlimit(resource.RLIMIT_NOFILE, (2048, own_limit))
trust_new_certificate()
for scheme in ["http", "https"]:
    test_runs_that_fit(scheme)
    test_largest_value(scheme)
    test_no_value_fits(scheme)

test_stalled_languages()
