"""Runs the program that's named on the command line, with a free port and an empty data folder."""
import http.client
import json
import os
import socket
import struct
import subprocess
import sys
import tempfile
from contextlib import closing


def frame(sequence):
    return struct.pack(">4sIQe", b"TLF1", sequence, 1_800_000_000_000, sequence % 7) + b"pixels"


class Connection(http.client.HTTPConnection):
    def call(self, method, path, body=None, headers={}):
        self.request(method, path, body, headers)
        reply = self.getresponse()
        return reply.status, reply.read()


class Service:
    def __init__(self, **settings):
        with socket.create_server(("127.0.0.1", 0)) as unused:
            self.port = unused.getsockname()[1]
        self.folder = tempfile.TemporaryDirectory()
        self.settings = {**os.environ, **settings, "PORT": str(self.port), "DATA": self.folder.name}

    def __enter__(self):
        self.start()
        return self

    def __exit__(self, *_):
        self.kill()
        self.folder.cleanup()

    def start(self):
        self.server = subprocess.Popen([sys.argv[1]], env=self.settings, stdout=subprocess.PIPE)
        assert self.server.stdout.readline(), "the server didn't start"

    def kill(self):
        self.server.kill()
        self.server.wait()

    def restart(self):
        self.kill()
        self.start()

    def connect(self):
        return closing(Connection("127.0.0.1", self.port, timeout=120))

    def create_project(self, name):
        body, headers = json.dumps({"name": name}), {"content-type": "application/json"}
        with self.connect() as connection:
            assert connection.call("POST", "/api/projects", body, headers)[0] == 201

    def get(self, path):
        with self.connect() as connection:
            status, body = connection.call("GET", path)
        assert status == 200, (path, status, body)
        return body

    def get_json(self, path):
        return json.loads(self.get(path))
