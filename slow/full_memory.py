#!/usr/bin/env python3
"""Fills the built server's memory with frames, and checks that they can all still be read.

It takes several minutes. After `stet build`, run `slow/full_memory.py tmp/main`.
"""
import itertools
import json
import sys
from concurrent.futures import ThreadPoolExecutor
from pathlib import Path

sys.path.insert(0, str(Path(__file__).resolve().parent.parent / "test"))
from service import Service, frame

UPLOADERS = 16


def shot(sequence):
    return frame(sequence, sequence % 7)


def upload_until_full(service, numbers):
    """Returns the numbers of the frames that were accepted."""
    accepted = []
    with service.connect() as connection:
        for sequence in numbers:
            status, body = connection.call("POST", "/api/projects/tower/frames", shot(sequence))
            if status != 201:
                assert (status, json.loads(body)["error"]) == (507, "memory"), (status, body)
                return accepted
            accepted.append(sequence)


def check_every_read(service, stored):
    (project,) = service.get_json("/api/projects")["projects"]
    assert project["frame_count"] == len(stored)

    gaps = [{"first": a + 1, "last": b - 1} for a, b in zip(stored, stored[1:]) if a + 1 < b]
    assert service.get_json("/api/projects/tower/gaps") == {
        "frame_count": len(stored),
        "missing_count": stored[-1] - stored[0] + 1 - len(stored),
        "received": {"first": stored[0], "last": stored[-1]},
        "gaps": gaps,
    }

    listed, cursor = [], 0
    while cursor is not None:
        page = service.get_json(f"/api/projects/tower/deflicker?from={cursor}")
        listed += [entry["sequence"] for entry in page["entries"]]
        cursor = page["next"]
    assert listed == stored

    page = service.get_json(f"/api/projects/tower/render?from={len(stored)}")
    assert page["count"] == len(stored) and page["entries"][0]["sequence"] == stored[-1]
    lines = service.get("/api/projects/tower/render.csv").splitlines()[1:]
    assert [int(line.split(b",")[1]) for line in lines] == stored

    assert service.get(f"/api/projects/tower/frames/{stored[-1]}") == shot(stored[-1])
    with service.connect() as connection:
        connection.request("GET", "/api/projects/tower/events")
        assert b"event: changed\n" in itertools.islice(connection.getresponse(), 10)


def fill_and_check(period):
    """Leaves out one number in every `period`."""
    with Service(sys.argv[1], STET_MEMORY="128M") as service:
        service.create_project("tower")
        shares = [
            (n + n // (period - 1) for n in itertools.count(first, UPLOADERS))
            for first in range(UPLOADERS)
        ]
        with ThreadPoolExecutor(UPLOADERS) as pool:
            accepted = pool.map(lambda numbers: upload_until_full(service, numbers), shares)
            stored = sorted(itertools.chain(*accepted))

        check_every_read(service, stored)
        service.kill_and_restart()
        check_every_read(service, stored)
        print(f"All {len(stored)} frames can be read, with one number in {period} missing.")


for period in [2, 4, 500]:
    fill_and_check(period)
