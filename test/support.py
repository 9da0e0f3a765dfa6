"""What the scripts share: films, a glossary that responds as a test says, and ways to start a run."""
import contextlib
import json
import os
import ssl
import subprocess
import threading
import time
from http.server import BaseHTTPRequestHandler, ThreadingHTTPServer
from pathlib import Path

# The languages that go wrong in `crowded_run`.
CROWD = [f"x{n}" for n in range(29)]


def trust_new_certificate():
    command = """openssl req -x509 -newkey rsa:2048 -nodes -keyout key.pem -out cert.pem -subj /CN=test
        -addext subjectAltName=IP:127.0.0.1 -addext basicConstraints=critical,CA:FALSE"""
    subprocess.run(command.split(), check=True, capture_output=True)
    os.environ["SSL_CERT_FILE"] = os.path.abspath("cert.pem")


def time_text(seconds):
    return f"{seconds // 3600:02}:{seconds // 60 % 60:02}:{seconds % 60:02},000"


def write_film(cue_count, name="film.srt", text=lambda n: "Oui."):
    """Cue n says `text(n)`, and lasts from second n to the next."""
    cues = (f"{n}\n{time_text(n)} --> {time_text(n + 1)}\n{text(n)}\n" for n in range(1, cue_count + 1))
    Path(name).write_text("\n".join(cues))


def film_in(languages):
    """The arguments that give film.srt as each language's file."""
    return [word for language in languages for word in ("-l", language, "17", "film.srt")]


def command(url, *arguments):
    """The command that runs the built program, $PROGRAM, against the glossary at `url`."""
    return [os.environ["PROGRAM"], "--glossary", url, *arguments]


class Handler(BaseHTTPRequestHandler):
    protocol_version = "HTTP/1.1"
    disable_nagle_algorithm = True

    def handle(self):
        with contextlib.suppress(OSError):
            super().handle()

    def do_POST(self):
        question = json.loads(self.rfile.read(int(self.headers["content-length"])))
        with self.server.arrival:
            self.server.asked.append(question["language"])
            self.server.arrival.notify_all()

        self.server.respond(self, question["language"])

    def reply(self, status):
        self.wfile.write(b'HTTP/1.1 %d \r\ncontent-length: 17\r\n\r\n{"unapproved":[]}' % status)

    def hang_up(self, last_words=b""):
        """Over https, this doesn't end TLS first."""
        self.wfile.write(last_words)
        self.close_connection = True

    def stall(self, first_words=b""):
        """Sends no more than this, and waits for the caller to hang up."""
        self.wfile.write(first_words)
        self.close_connection = True
        self.rfile.read(1)


class Glossary(ThreadingHTTPServer):
    """Calls `respond(call, language)` for each question.

    It pauses before it takes each new connection, and up to `backlog` of them can wait.
    """

    def __init__(self, scheme, respond, pause=0, backlog=128):
        self.request_queue_size = backlog
        super().__init__(("127.0.0.1", 0), Handler)
        self.respond, self.pause = respond, pause
        self.asked, self.arrival = [], threading.Condition()
        self.url = f"{scheme}://127.0.0.1:{self.server_port}"
        if scheme == "https":
            tls = ssl.SSLContext(ssl.PROTOCOL_TLS_SERVER)
            tls.load_cert_chain("cert.pem", "key.pem")
            self.socket = tls.wrap_socket(self.socket, server_side=True, do_handshake_on_connect=False)

        threading.Thread(target=self.serve_forever, args=[0.05], daemon=True).start()

    def get_request(self):
        time.sleep(self.pause)
        return super().get_request()

    def __exit__(self, *_):
        self.shutdown()
        self.server_close()

    def gets_questions(self, count, timeout=60):
        """Waits until it has had that many in all. Returns false if they don't come in time."""
        with self.arrival:
            return self.arrival.wait_for(lambda: len(self.asked) >= count, timeout)

    def check(self, languages, *options):
        """Starts the program on film.srt, with its report in a pipe."""
        words = command(self.url, *options, *film_in(languages))
        return subprocess.Popen(words, stdin=subprocess.DEVNULL, stdout=subprocess.PIPE, text=True)


@contextlib.contextmanager
def crowded_run(go_wrong, *options):
    """Starts French last of 30 languages, by https to a glossary that takes a connection every 20 ms.

    French is approved, and `go_wrong(call)` responds to the others.
    """
    def respond(call, language):
        call.reply(200) if language == "fr" else go_wrong(call)

    with Glossary("https", respond, pause=0.02) as glossary:
        with glossary.check([*CROWD, "fr"], *options) as process:
            yield process
