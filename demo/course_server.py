"""A stand-in course server, for trying the dealer: python3 demo/course_server.py PORT

It keeps everything in memory, listens on loopback, and stops after ten minutes.
"""
import json
import sys
import threading
import time
from http.server import BaseHTTPRequestHandler, ThreadingHTTPServer

TOKEN = "demo"


class Handler(BaseHTTPRequestHandler):
    protocol_version = "HTTP/1.1"
    disable_nagle_algorithm = True

    def answer(self, body):
        if self.headers["authorization"] != f"Bearer {TOKEN}":
            return 401, b""

        documents, closed = self.server.documents, self.server.closed
        match [self.command, *self.path.split("/")[1:]]:
            case ["GET", "assignments", name, "window"]:
                return 200, json.dumps({"state": "closed" if name in closed else "open"}).encode()
            case ["POST", "assignments", name, "window", "close"]:
                closed.add(name)
                return 202, b""
            case ["PUT", "assignments", _, "datasets", _] | ["PUT", "assignments", _, "answer-key"]:
                if self.headers["if-none-match"] == "*" and self.path in documents:
                    return 412, b""
                documents[self.path] = body
                return 201, b""
            case ["GET", *_] if self.path in documents:
                return 200, documents[self.path]
        return 404, b""

    def respond(self):
        body = self.rfile.read(int(self.headers["content-length"] or 0))
        with self.server.lock:
            status, reply = self.answer(body)
        self.send_response(status)
        self.send_header("content-length", len(reply))
        self.end_headers()
        self.wfile.write(reply)

    do_GET = do_POST = do_PUT = respond

    def log_message(self, *_):
        pass


class CourseServer(ThreadingHTTPServer):
    request_queue_size = 64

    def __init__(self, port):
        super().__init__(("127.0.0.1", port), Handler)
        self.documents, self.closed, self.lock = {}, set(), threading.Lock()
        threading.Thread(target=self.serve_forever, daemon=True).start()

    def handle_error(self, request, address):
        # When one call fails, the dealer hangs up on its others.
        if not isinstance(sys.exc_info()[1], ConnectionError):
            super().handle_error(request, address)


if __name__ == "__main__":
    CourseServer(int(sys.argv[1]))
    time.sleep(600)
