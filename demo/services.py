"""A stand-in for both services: python3 demo/services.py RECORDS PORT

It serves the lists in the file RECORDS, which it reads again at each sign-in, and stops after an
hour. The user is ann, and her password is demo.
"""
import base64
import http.server
import json
import sys
import threading
import urllib.parse

PAGE_SIZE = 200
CREDENTIALS = "Basic " + base64.b64encode(b"ann:demo").decode()


def start(records_file, port):
    lists = {}

    class Handler(http.server.BaseHTTPRequestHandler):
        def do_GET(self):
            url = urllib.parse.urlsplit(self.path)
            name = url.path.removeprefix("/workers/ann/")
            if self.headers["Authorization"] != CREDENTIALS:
                self.reply(401, {})
            elif url.path == "/me":
                with open(records_file) as file:
                    lists.update(json.load(file))
                self.reply(200, {"worker": "ann"})
            elif name in lists:
                first = int(urllib.parse.parse_qs(url.query).get("cursor", ["0"])[0])
                end = first + PAGE_SIZE
                cursor = str(end) if end < len(lists[name]) else None
                self.reply(200, {"items": lists[name][first:end], "next": cursor})
            else:
                self.reply(404, {})

        def reply(self, status, value):
            body = json.dumps(value).encode()
            self.send_response(status)
            self.send_header("Content-Length", str(len(body)))
            self.end_headers()
            self.wfile.write(body)

        def log_message(self, *_):
            pass

    server = http.server.ThreadingHTTPServer(("127.0.0.1", port), Handler)
    threading.Thread(target=server.serve_forever, daemon=True).start()


if __name__ == "__main__":
    start(sys.argv[1], int(sys.argv[2]))
    threading.Event().wait(3600)
