"""What the scripts that run their own glossary share."""
import os
import subprocess
from pathlib import Path


def trust_new_certificate():
    command = """openssl req -x509 -newkey rsa:2048 -nodes -keyout key.pem -out cert.pem -subj /CN=test
        -addext subjectAltName=IP:127.0.0.1 -addext basicConstraints=critical,CA:FALSE"""
    subprocess.run(command.split(), check=True, capture_output=True)
    os.environ["SSL_CERT_FILE"] = os.path.abspath("cert.pem")


def write_film(cue_count):
    def time_text(seconds):
        return f"00:{seconds // 60:02}:{seconds % 60:02},000"

    cues = (f"{n}\n{time_text(n)} --> {time_text(n + 1)}\nOui.\n" for n in range(1, cue_count + 1))
    Path("film.srt").write_text("\n".join(cues))
