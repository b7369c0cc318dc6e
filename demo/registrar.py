"""A small registration server, for trying the command out. It keeps its changes in memory.

    python3 demo/registrar.py SECTIONS.json PORT
"""
import http.server
import json
import sys
import threading


class Registrar(http.server.ThreadingHTTPServer):
    def __init__(self, sections, port):
        super().__init__(("127.0.0.1", port), Handler)
        self.sections = sections
        self.lock = threading.Lock()
        self.refusals = []

    def change(self, action, student, section, extra_place=False):
        """Makes the change, or returns why it can't be made."""
        target = self.sections.get(section)
        if target is None:
            return "no such section"
        if (student in target["students"]) == (action == "add"):
            return "nothing to change"
        if action == "drop":
            target["students"].remove(student)
            return None

        extra = 1 if extra_place and target.get("allows_extra_place") else 0
        if len(target["students"]) >= target["capacity"] + extra:
            return "the section is full"
        if any(student in other["students"] and clash(target, other) for other in self.sections.values()):
            return "timetable clash"
        target["students"].append(student)
        return None


def clash(first, second):
    return any(
        a["day"] == b["day"] and a["start"] < b["end"] and b["start"] < a["end"]
        for a in first["meetings"]
        for b in second["meetings"]
    )


class Handler(http.server.BaseHTTPRequestHandler):
    protocol_version = "HTTP/1.1"
    disable_nagle_algorithm = True

    def do_GET(self):
        if self.path != "/sections":
            return self.reply(404, {"error": "no such path"})
        with self.server.lock:
            self.reply(200, {"sections": self.server.sections})

    def do_POST(self):
        body = self.rfile.read(int(self.headers["Content-Length"]))
        if self.path not in ("/add", "/drop"):
            return self.reply(404, {"error": "no such path"})
        with self.server.lock:
            refusal = self.server.change(self.path[1:], **json.loads(body))
            if refusal:
                self.server.refusals.append(refusal)
                return self.reply(409, {"error": refusal})
        self.reply(200, {})

    def reply(self, status, value):
        body = json.dumps(value).encode()
        self.send_response(status)
        self.send_header("Content-Type", "application/json")
        self.send_header("Content-Length", str(len(body)))
        self.end_headers()
        self.wfile.write(body)

    def log_message(self, *_):
        pass


if __name__ == "__main__":
    with open(sys.argv[1]) as file:
        Registrar(json.load(file)["sections"], int(sys.argv[2])).serve_forever()
