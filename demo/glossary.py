"""A stand-in for the glossary service: python3 demo/glossary.py PORT"""
import json
import sys
from http.server import BaseHTTPRequestHandler, ThreadingHTTPServer

APPROVED = {
    "en": {"light house": "lighthouse"},
    "fr": {"e-mail": "courriel"},
}


class Handler(BaseHTTPRequestHandler):
    protocol_version = "HTTP/1.1"
    disable_nagle_algorithm = True

    def do_POST(self):
        question = json.loads(self.rfile.read(int(self.headers["content-length"])))
        terms = APPROVED.get(question["language"])
        if self.path != "/check" or terms is None:
            return self.reply(404, {})

        text = " ".join(question["text"].lower().split())
        found = [{"term": term, "approved": terms[term]} for term in terms if term in text]
        self.reply(200, {"unapproved": found})

    def reply(self, status, value):
        body = json.dumps(value).encode()
        self.send_response(status)
        self.send_header("content-type", "application/json")
        self.send_header("content-length", str(len(body)))
        self.end_headers()
        self.wfile.write(body)

    def log_message(self, *_):
        pass


class Server(ThreadingHTTPServer):
    request_queue_size = 128


if __name__ == "__main__":
    Server(("127.0.0.1", int(sys.argv[1])), Handler).serve_forever()
