"""Starts and calls the built server, for the scripts here and in slow/."""
import http.client
import json
import os
import socket
import struct
import subprocess
import tempfile
from contextlib import closing


def capture_ms(sequence):
    return 1_800_000_000_000 + sequence * 20_001


def frame(sequence, stops, pixels=b"pixels"):
    return struct.pack(">4sIQe", b"TLF1", sequence, capture_ms(sequence), stops) + pixels


def free_port():
    """`stet test` sets one aside for each script."""
    if "PORT" in os.environ:
        return int(os.environ["PORT"])
    with socket.create_server(("127.0.0.1", 0)) as unused:
        return unused.getsockname()[1]


class Connection(http.client.HTTPConnection):
    def call(self, method, path, body=None, headers={}):
        self.request(method, path, body, headers)
        reply = self.getresponse()
        return reply.status, reply.read()


class Service:
    """Runs the program in an empty folder, which gets its data, until the `with` block ends."""

    def __init__(self, program, **settings):
        self.program = os.path.abspath(program)
        self.port = free_port()
        self.folder = tempfile.TemporaryDirectory()
        self.settings = {**os.environ, **settings, "PORT": str(self.port)}
        self.settings.pop("DATA", None)  # It might name someone's real data.

    def __enter__(self):
        self.start()
        return self

    def __exit__(self, *_):
        self.kill()
        self.folder.cleanup()

    def start(self):
        self.server = subprocess.Popen(
            [self.program], cwd=self.folder.name, env=self.settings, stdout=subprocess.PIPE
        )
        assert self.server.stdout.readline(), "the server didn't start"

    def kill(self):
        self.server.kill()
        self.server.wait()

    def kill_and_restart(self):
        self.kill()
        self.start()

    def stop(self):
        """Asks the server to stop, and returns its exit code."""
        self.server.terminate()
        return self.server.wait(30)

    def connect(self):
        return closing(Connection("127.0.0.1", self.port, timeout=120))

    def call(self, method, path, body=None, headers={}):
        with self.connect() as connection:
            return connection.call(method, path, body, headers)

    def create_project(self, name):
        body, headers = json.dumps({"name": name}), {"content-type": "application/json"}
        assert self.call("POST", "/api/projects", body, headers)[0] == 201

    def get(self, path):
        status, body = self.call("GET", path)
        assert status == 200, (path, status, body)
        return body

    def get_json(self, path):
        return json.loads(self.get(path))
