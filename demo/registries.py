"""Serves three slow, made-up registries while a command runs.

usage: python3 registries.py [--port PORT] [--down REGISTRY] COMMAND...
"""
import argparse
import json
import subprocess
import sys
import threading
import time
from http.server import BaseHTTPRequestHandler, ThreadingHTTPServer

SECONDS_TO_ANSWER = {"business": 0.1, "property": 0.3, "residence": 0.5}
TRUE_FACTS = {
    "ann": {"runs_local_business", "filed_accounts", "has_no_driveway", "is_resident"},
    "bo": {"owns_local_property", "is_resident"},
    "cai": {"has_no_driveway", "is_resident"},
    "dee": {"is_resident"},
}

parser = argparse.ArgumentParser()
parser.add_argument("--port", type=int, default=8700)
parser.add_argument("--down", choices=SECONDS_TO_ANSWER)
parser.add_argument("command", nargs=argparse.REMAINDER)
options = parser.parse_args()


class Registry(BaseHTTPRequestHandler):
    def do_POST(self):
        registry = self.path.split("/")[1]
        question = json.loads(self.rfile.read(int(self.headers["content-length"])))
        time.sleep(SECONDS_TO_ANSWER[registry])

        facts = TRUE_FACTS.get(question["applicant"])
        if registry == options.down:
            status, answer = 503, {}
        else:
            status, answer = 200, {"holds": None if facts is None else question["fact"] in facts}

        body = json.dumps(answer).encode()
        self.send_response(status)
        self.send_header("content-length", str(len(body)))
        self.end_headers()
        self.wfile.write(body)

    def log_message(self, *_):
        pass


server = ThreadingHTTPServer(("127.0.0.1", options.port), Registry)
threading.Thread(target=server.serve_forever, daemon=True).start()
sys.exit(subprocess.call(options.command))
