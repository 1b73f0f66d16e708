#!/usr/bin/env python3
"""Runs the built server on real sockets and files.

It uploads a shuffled shoot from several connections, the largest frame that's allowed, and a cut
with the most ranges and the widest reach. Then it kills the server, and compares the gaps, the
table and the render list with answers from Python's own 16-bit floats, calendar and median. Set
FRAMES to try a longer shoot. FRAMES=1000000 fills the project, and then also checks that one more
frame is refused.
"""
import base64
import csv
import hashlib
import json
import os
import random
import statistics
import struct
from concurrent.futures import ThreadPoolExecutor
from datetime import datetime, timedelta

from service import Service, capture_ms, frame

FRAME_COUNT = int(os.environ.get("FRAMES", 3000))
MAX_FRAME_BYTES = 256 << 20
MAX_FRAME_COUNT = 1_000_000
UPLOADERS = 16


def plan_runs(rng):
    """Returns unbroken runs of (sequence, exposure), with FRAME_COUNT frames in all."""
    runs, sequence = [[]], 100
    for _ in range(FRAME_COUNT):
        if runs[-1] and rng.random() < 0.1:
            runs.append([])
            sequence += rng.choice([1, 1, 2, 500])
        (stops,) = struct.unpack("e", struct.pack("e", rng.choice([1.5, rng.gauss(0, 4)])))
        runs[-1].append((sequence, stops))
        sequence += 1
    return runs


def upload_all(service, shots):
    with service.connect() as connection:
        for sequence, stops in shots:
            shot = frame(sequence, stops)
            status, body = connection.call("POST", "/api/projects/tower/frames", shot)
            assert status == 201, (status, body)


def check_reports(service, runs):
    gaps = [{"first": a[-1][0] + 1, "last": b[0][0] - 1} for a, b in zip(runs, runs[1:])]
    first, last = runs[0][0][0], runs[-1][-1][0]
    assert service.get_json("/api/projects/tower/gaps") == {
        "frame_count": FRAME_COUNT,
        "missing_count": last - first + 1 - FRAME_COUNT,
        "received": {"first": first, "last": last},
        "gaps": gaps,
    }

    expected = []
    for run in runs:
        for at, (sequence, stops) in enumerate(run):
            median = statistics.median(near for _, near in run[max(at - 3, 0) : at + 4])
            expected.append((sequence, stops, median, median - stops))

    table, cursor = [], 0
    while cursor is not None:
        page = service.get_json(f"/api/projects/tower/deflicker?limit=10000&from={cursor}")
        table += [(e["sequence"], e["exposure"], e["median"], e["correction"]) for e in page["entries"]]
        cursor = page["next"]
    assert table == expected


def save_cut(service, cut):
    status, body = service.call("PUT", "/api/projects/tower/cut", json.dumps(cut, indent=4))
    assert status == 200, (status, body)


def plan_cut(rng, runs):
    firsts = [rng.randrange(runs[-1][-1][0]) for _ in range(1000)]
    return {
        "utc_offset": -210,
        "first_day": "2027-01-16",
        "last_day": None,
        "weekdays": ["sun", "mon", "tue", "wed", "fri", "sat"],
        "start": "05:10",
        "end": "02:45",
        "skip": [{"first": first, "last": first + rng.randrange(6)} for first in firsts],
        "every": 1,
        "reach": 100,
        "full_windows": True,
    }


def plain_list(runs, cut):
    """Returns the CSV's rows. It knows only hours that run through midnight, and no last day."""
    skipped = {n for span in cut["skip"] for n in range(span["first"], span["last"] + 1)}
    rows, last_slot = [], None
    for run in runs:
        listed = []
        for sequence, stops in run:
            utc = datetime(1970, 1, 1) + timedelta(milliseconds=capture_ms(sequence))
            local = utc + timedelta(minutes=cut["utc_offset"])
            day, weekday, clock = local.strftime("%Y-%m-%d %a %H:%M").lower().split()
            if day < (cut["first_day"] or day) or weekday not in cut["weekdays"]:
                continue
            if cut["end"] <= clock < cut["start"] or sequence in skipped:
                continue
            slot = cut["every"] and (day, (local.hour * 60 + local.minute) // cut["every"])
            if not slot or slot != last_slot:
                listed.append((sequence, utc.isoformat(timespec="milliseconds") + "Z", stops))
            last_slot = slot

        for at, (sequence, captured_at, stops) in enumerate(listed):
            window = listed[max(at - cut["reach"], 0) : at + cut["reach"] + 1]
            if cut["full_windows"]:
                nearest = sorted(range(len(listed)), key=lambda other: abs(other - at))
                window = [listed[other] for other in nearest[: 2 * cut["reach"] + 1]]
            median = statistics.median(near for _, _, near in window)
            rows.append((len(rows) + 1, sequence, captured_at, stops, median, median - stops))
    return rows


def check_list(service, runs):
    expected = plain_list(runs, service.get_json("/api/projects/tower/cut"))
    body = service.get("/api/projects/tower/render.csv")
    heading, *lines = csv.reader(body.decode().splitlines())
    assert [(int(a), int(b), c, *map(float, rest)) for a, b, c, *rest in lines] == expected

    rows, cursor = [], 1
    while cursor is not None:
        page = service.get_json(f"/api/projects/tower/render?limit=10000&from={cursor}")
        assert page["count"] == len(expected)
        rows += [tuple(entry[name] for name in heading) for entry in page["entries"]]
        cursor = page["next"]
    assert rows == expected and len(rows) > FRAME_COUNT // 10


def upload_largest(service, rng):
    """Returns the frame's hash."""
    path = "/api/projects/large/frames"
    largest = frame(1, 0, rng.randbytes(1 << 20) * 256)[:MAX_FRAME_BYTES]
    largest_hash = hashlib.sha256(largest).digest()
    digest = {"content-digest": f"sha-256=:{base64.b64encode(largest_hash).decode()}:"}
    status, body = service.call("POST", path, largest[:-1] + bytes([largest[-1] ^ 1]), digest)
    assert (status, json.loads(body)["error"]) == (400, "bad_digest")
    assert service.call("POST", path, largest, digest)[0] == 201

    # This client sends its whole body before it reads, and still has to learn why it was refused.
    assert service.call("POST", path, largest)[0] == 409
    too_large = {"content-length": str(MAX_FRAME_BYTES + 1)}
    assert service.call("POST", path, headers=too_large)[0] == 413

    # Sent in chunks, a frame isn't known to be too large until its last byte.
    chunks = iter([frame(2, 0, b""), largest[18:], b"!"])
    assert service.call("POST", path, chunks)[0] == 413
    assert service.call("GET", path + "/2")[0] == 404
    assert service.call("POST", path, frame(2, 0))[0] == 201
    return largest_hash


def main():
    rng = random.Random(1)
    runs = plan_runs(rng)
    shots = [shot for run in runs for shot in run]
    rng.shuffle(shots)

    with Service(os.environ["PROGRAM"]) as service:
        assert service.call("GET", "/")[0] == 200
        service.create_project("tower")
        service.create_project("large")
        largest_hash = upload_largest(service, rng)
        with ThreadPoolExecutor(UPLOADERS) as pool:
            list(pool.map(lambda i: upload_all(service, shots[i::UPLOADERS]), range(UPLOADERS)))
        if FRAME_COUNT == MAX_FRAME_COUNT:
            status, body = service.call("POST", "/api/projects/tower/frames", frame(0, 0))
            assert (status, json.loads(body)["error"]) == (507, "too_many_files")
        cut = plan_cut(rng, runs)
        save_cut(service, cut)

        service.kill_and_restart()
        check_reports(service, runs)
        assert service.get_json("/api/projects/tower/cut") == cut
        check_list(service, runs)

        # Few runs are longer than the widest window, so the two kinds differ more at a short reach.
        for other_cut in [{**cut, "full_windows": False}, {"full_windows": True}, {}]:
            save_cut(service, other_cut)
            check_list(service, runs)
        status, body = service.call("GET", "/api/projects/large/frames/1")
        assert status == 200 and hashlib.sha256(body).digest() == largest_hash

        assert service.stop() == 0


main()
