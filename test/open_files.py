#!/usr/bin/env python3
"""Runs the built program, $PROGRAM, under real limits on open files, which no fake enforces."""
import contextlib
import json
import os
import re
import resource
import subprocess
import sys
import threading
import time
from http.server import BaseHTTPRequestHandler, ThreadingHTTPServer
from pathlib import Path


class Handler(BaseHTTPRequestHandler):
    """Approves a French cue in 50 ms, and stalls on any other until the caller hangs up."""

    protocol_version = "HTTP/1.1"
    disable_nagle_algorithm = True

    def handle(self):
        with contextlib.suppress(OSError):
            super().handle()

    def do_POST(self):
        question = json.loads(self.rfile.read(int(self.headers["content-length"])))
        self.server.arrived.release()
        if question["language"] != "fr":
            self.close_connection = True
            return self.rfile.read(1)

        time.sleep(0.05)
        self.wfile.write(b'HTTP/1.1 200 OK\r\ncontent-length: 17\r\n\r\n{"unapproved":[]}')


class Glossary(ThreadingHTTPServer):
    request_queue_size = 2048

    def __init__(self):
        super().__init__(("127.0.0.1", 0), Handler)
        self.arrived = threading.Semaphore(0)
        self.url = f"http://127.0.0.1:{self.server_port}"
        threading.Thread(target=self.serve_forever, args=[0.05], daemon=True).start()

    def __exit__(self, *_):
        self.shutdown()
        self.server_close()


def write_film(cue_count):
    def time_text(seconds):
        return f"00:{seconds // 60:02}:{seconds % 60:02},000"

    cues = (f"{n}\n{time_text(n)} --> {time_text(n + 1)}\nOui.\n" for n in range(1, cue_count + 1))
    Path("film.srt").write_text("\n".join(cues))


def run(calls, languages, cues, limit):
    """Stalls every language but French, which comes last, and expects French to be unaffected.

    Returns the message if the run is refused, and otherwise None.
    """
    write_film(cues)
    with Glossary() as glossary:
        command = [os.environ["PROGRAM"], "--glossary", glossary.url, "--timeout", "100s"]
        command += ["--calls", str(calls)]
        for language in [f"x{n}" for n in range(1, languages)] + ["fr"]:
            command += ["-l", language, "17", "film.srt"]

        process = subprocess.Popen(
            ["sh", "-c", f'ulimit -n {limit} && exec "$@"', "sh", *command],
            stdin=subprocess.DEVNULL, stdout=subprocess.PIPE, stderr=subprocess.PIPE, text=True,
        )
        try:
            line = process.stdout.readline()
            if line == "":
                assert process.wait(60) == 2 and not glossary.arrived.acquire(timeout=0.1)
                return process.stderr.read()

            assert line == f"fr finished {cues} cues: {cues} passed, 0 failed, 0 unchecked\n", line

            # The stalled languages got all of their connections too.
            for _ in range(cues + (languages - 1) * min(calls, cues)):
                assert glossary.arrived.acquire(timeout=60)
        finally:
            process.kill()
            process.wait()

        errors = process.stderr.read()
        assert errors == "", errors


def largest_value(refusal):
    return int(re.fullmatch(r"subcheck: --calls .* would fit is (\d+)\n", refusal)[1])


def test_stalled_languages():
    assert largest_value(run(calls=40, languages=30, cues=1500, limit=1024)) == 16
    assert run(calls=16, languages=30, cues=1500, limit=1024) is None


# The glossary needs a file for each of the program's connections.
_, own_limit = resource.getrlimit(resource.RLIMIT_NOFILE)
if 0 <= own_limit < 2048:
    Path(os.environ["SKIP_FILE"]).write_text("it needs a hard limit of 2,048 open files")
    sys.exit()

resource.setrlimit(resource.RLIMIT_NOFILE, (2048, own_limit))
test_stalled_languages()
