#!/usr/bin/env python3
# Runs two copies of the built server on one database, as two benches. The test runner gives it the
# program's path in PROGRAM, a free port in PORT and an empty database in DATABASE_URL.
import http.client
import json
import math
import os
import random
import socket
import subprocess
import time
from concurrent.futures import ThreadPoolExecutor
from datetime import datetime
from fractions import Fraction

PORTS = [int(os.environ["PORT"]), int(os.environ["PORT"]) + 1]
MAX_CHANNELS = 4096
MAX_POINTS = 25
BODY_FULL_OF_POINTS = [{"reference": 0, "reading": 0}] * 60_000

# The largest layout as JSON, which has to escape most of each id and all of each unit.
ESCAPED_UNITS = {"%04d" % n + '"' * 60: "\x01" * 32 for n in range(MAX_CHANNELS)}
ESCAPED_IDS = list(ESCAPED_UNITS)
OTHER_ESCAPED_UNITS = dict.fromkeys(ESCAPED_IDS, "\x02" * 32)

ADMIN = {"name": "admin", "password": "secret of admin"}
ANN = {"name": "ann", "password": "secret of ann"}
servers = []


def start(port):
    settings = {"PORT": str(port), "ADMIN_NAME": ADMIN["name"], "ADMIN_PASSWORD": ADMIN["password"]}
    server = subprocess.Popen([os.environ["PROGRAM"]], env={**os.environ, **settings})
    servers.append(server)
    deadline = time.monotonic() + 60
    while server.poll() is None and time.monotonic() < deadline:
        try:
            socket.create_connection(("127.0.0.1", port)).close()
            return
        except ConnectionRefusedError:
            time.sleep(0.05)
    raise AssertionError("the server didn't start")


def stop_all():
    while servers:
        server = servers.pop()
        server.kill()
        server.wait()


def read_int(digits):
    """A large double is written with no point, and its digits stand for the nearest one."""
    return int(digits) if len(digits) < 16 else float(digits)


class Bench:
    """A session with one copy of the server."""

    def __init__(self, port, login):
        self.port = port
        self.headers = {"Content-Type": "application/json"}
        self.headers["Authorization"] = "Bearer " + self.expect(200, "POST", "/login", login)["token"]

    def call(self, method, path, body=None):
        connection = http.client.HTTPConnection("127.0.0.1", self.port, timeout=60)
        connection.request(method, path, None if body is None else json.dumps(body), self.headers)
        response = connection.getresponse()
        text = response.read()
        connection.close()
        return response.status, json.loads(text, parse_int=read_int) if text else None

    def expect(self, wanted, method, path, body=None):
        status, reply = self.call(method, path, body)
        assert status == wanted, (method, path, status, str(reply)[:300])
        return reply

    def start_draft(self, serial, version, values):
        draft = "/drafts/%d" % self.expect(201, "POST", "/drafts", {"device": serial})["id"]
        self.expect(200, "PATCH", draft, {"layout_version": version, "values": values})
        return draft


def layout(version, units):
    return {"version": version, "channels": [{"id": id, "unit": unit} for id, unit in units.items()]}


def values_in(reply):
    return {c["id"]: {"offset": c["offset"], "gain": c["gain"]} for c in reply["channels"]}


def time_of(calibration):
    return datetime.fromisoformat(calibration["saved_at"])


def exact_fit(points):
    """The least-squares offset and gain, worked out in fractions and then rounded."""
    xs, ys = ([Fraction(point[part]) for point in points] for part in ["reading", "reference"])
    mean_x, mean_y = sum(xs) / len(xs), sum(ys) / len(ys)
    gain = sum((x - mean_x) * (y - mean_y) for x, y in zip(xs, ys)) / sum((x - mean_x) ** 2 for x in xs)
    return float(mean_y - gain * mean_x), float(gain)


def check_measured(channel, points):
    offset, gain = exact_fit(points)
    shown = [{**point, "error": gain * point["reading"] + offset - point["reference"]} for point in points]
    assert (channel["offset"], channel["gain"], channel["points"]) == (offset, gain, shown), channel


def any_level(rng):
    return rng.choice([-1, 1]) * 10 ** rng.uniform(-29.9, 29.9)


def start_largest_measured_draft(bench, serial):
    """Adds a device at version 1, and fills a draft for it. Returns its path and each channel's points."""
    rng = random.Random(2)
    points = {
        id: [{"reference": any_level(rng), "reading": any_level(rng)} for _ in range(MAX_POINTS)] for id in ESCAPED_IDS
    }
    bench.expect(204, "PUT", f"/devices/{serial}/layout", layout(1, ESCAPED_UNITS))
    draft = bench.start_draft(serial, 1, {})

    # It takes several bodies to fill.
    for first in range(0, MAX_CHANNELS, 900):
        batch = {id: points[id] for id in ESCAPED_IDS[first : first + 900]}
        bench.expect(200, "POST", draft + "/points", {"layout_version": 1, "points": batch})
    return draft, points


def every_tolerance(version, tolerance):
    """The body of a PATCH that gives each channel of that draft this tolerance."""
    return {"layout_version": version, "tolerances": dict.fromkeys(ESCAPED_IDS, tolerance)}


def ann_is_added_and_changes_her_password():
    given = {**ANN, "password": "\u00e9" * 1365}  # Decomposed, it's within a byte of the limit.
    Bench(PORTS[0], ADMIN).expect(201, "POST", "/technicians", given)
    bench = Bench(PORTS[0], given)
    same = {"password": given["password"], "new_password": "e\u0301" * 1365}
    assert bench.expect(400, "POST", "/password", same)["code"] == "same_password"
    huge = {**same, "new_password": "e" + "\u0301\u0323" * 160_000}
    assert bench.expect(400, "POST", "/password", huge)["code"] == "bad_password"
    assert bench.expect(403, "POST", "/drafts", {"device": "any"})["code"] == "first_password"
    bench.expect(200, "POST", "/password", {**same, "new_password": ANN["password"]})


def largest_draft_outlasts_a_kill():
    serial, ids = "S" * 100, ["%064d" % n for n in range(MAX_CHANNELS)]
    path = f"/devices/{serial}/layout"
    values = {id: {"offset": -(n + 1) / 7e300, "gain": (n + 1) * 1e300 / 7} for n, id in enumerate(ids)}
    units = {id: "u" * 32 for id in ids}

    first = Bench(PORTS[0], ANN)
    first.expect(400, "PUT", path, layout(1, {**units, "one too many": "V"}))
    first.expect(204, "PUT", path, layout(1, units))
    draft = first.start_draft(serial, 1, values)
    first.expect(204, "POST", "/logout")

    stop_all()
    for port in PORTS:
        start(port)

    second = Bench(PORTS[1], ANN)
    assert values_in(second.expect(200, "GET", draft)) == values

    changed = ids[1:]
    second.expect(204, "PUT", path, layout(2, {**units, **{id: "v" * 32 for id in changed}}))
    for action in ["/save", "/rebase"]:
        refusal = second.expect(409, "POST", draft + action, {})
        assert [reason["channel"] for reason in refusal["reasons"]] == changed
        assert (refusal["layout_version"], refusal["device_layout_version"]) == (1, 2)

    second.expect(200, "POST", draft + "/rebase", {"drop": changed, "layout_version": 1, "device_layout_version": 2})
    assert [reason["channel"] for reason in second.expect(409, "POST", draft + "/save")["reasons"]] == changed
    second.expect(200, "PATCH", draft, {"layout_version": 2, "values": {id: values[id] for id in changed}})
    saved = second.expect(201, "POST", draft + "/save")
    assert values_in(saved) == values
    assert second.expect(200, "GET", "/calibrations/%d" % saved["id"]) == saved


def fits_are_exact_for_close_readings_of_any_size():
    rng, bench, points = random.Random(1), Bench(PORTS[0], ANN), {}
    for n in range(500):
        reading, reference = any_level(rng), any_level(rng)
        steps = rng.sample(range(2 ** rng.randint(5, 40)), rng.randint(2, MAX_POINTS))
        points[str(n)] = [
            {
                "reference": reference + (step + rng.randint(-2, 2)) * math.ulp(reference),
                "reading": reading + step * math.ulp(reading),
            }
            for step in steps
        ]

    bench.expect(204, "PUT", "/devices/close/layout", layout(1, {id: "Hz" for id in points}))
    draft = bench.start_draft("close", 1, {id: {"points": points[id]} for id in points})
    for channel in bench.expect(201, "POST", draft + "/save")["channels"]:
        check_measured(channel, points[channel["id"]])


def largest_measured_draft_takes_no_more_points():
    bench = Bench(PORTS[0], ANN)
    draft, _ = start_largest_measured_draft(bench, "full")
    added = {"layout_version": 1, "points": {ESCAPED_IDS[0]: BODY_FULL_OF_POINTS}}
    assert bench.expect(400, "POST", draft + "/points", added)["code"] == "too_many_points"


def largest_measured_draft_has_just_seen_points_replaced():
    bench = Bench(PORTS[0], ANN)
    draft, points = start_largest_measured_draft(bench, "replaced")
    unseen = {ESCAPED_IDS[0]: {"points": points[ESCAPED_IDS[0]], "replaces": BODY_FULL_OF_POINTS}}
    assert bench.expect(409, "PATCH", draft, {"layout_version": 1, "values": unseen})["code"] == "points_changed"

    for batch in [ESCAPED_IDS[:300], ESCAPED_IDS[300:600]]:
        replaced = {id: {"points": points[id][::-1], "replaces": points[id]} for id in batch}
        bench.expect(200, "PATCH", draft, {**every_tolerance(1, 1e300), "values": replaced})
        points.update({id: replaced[id]["points"] for id in batch})

    channels = bench.expect(201, "POST", draft + "/save")["channels"]
    assert [(channel["id"], channel["tolerance"]) for channel in channels] == [(id, 1e300) for id in ESCAPED_IDS]
    for channel in channels:
        check_measured(channel, points[channel["id"]])


def largest_measured_draft_is_refused_for_every_channel():
    bench, path = Bench(PORTS[0], ANN), "/devices/refused/layout"
    draft, _ = start_largest_measured_draft(bench, "refused")
    before = bench.expect(200, "PATCH", draft, every_tolerance(1, 1e-300))["channels"]
    assert [reason["channel"] for reason in bench.expect(409, "POST", draft + "/save")["reasons"]] == ESCAPED_IDS

    bench.expect(204, "PUT", path, layout(2, OTHER_ESCAPED_UNITS))
    for action in ["/save", "/rebase"]:
        reasons = bench.expect(409, "POST", draft + action, {})["reasons"]
        assert [(reason["channel"], reason["tolerance"]) for reason in reasons] == [(id, 1e-300) for id in ESCAPED_IDS]
    assert bench.expect(200, "GET", draft)["channels"] == before


def largest_measured_draft_is_rebased_and_saved():
    bench = Bench(PORTS[0], ANN)
    draft, points = start_largest_measured_draft(bench, "rebased")
    bench.expect(200, "PATCH", draft, every_tolerance(1, 1e-300))
    bench.expect(204, "PUT", "/devices/rebased/layout", layout(2, ESCAPED_UNITS))
    bench.expect(200, "POST", draft + "/rebase", {})
    bench.expect(200, "PATCH", draft, every_tolerance(2, 1e300))

    channels = bench.expect(200, "GET", draft)["channels"]
    saved = bench.expect(201, "POST", draft + "/save")
    assert saved["channels"] == channels and bench.expect(200, "GET", "/calibrations/%d" % saved["id"]) == saved
    assert [(channel["id"], channel["tolerance"]) for channel in channels] == [(id, 1e300) for id in ESCAPED_IDS]
    for channel in channels:
        check_measured(channel, points[channel["id"]])


def largest_measured_draft_gives_its_tolerances():
    bench, path = Bench(PORTS[0], ANN), "/devices/earlier/layout"
    draft, _ = start_largest_measured_draft(bench, "earlier")
    earlier = bench.expect(200, "PATCH", draft, every_tolerance(1, 1e300))
    start_from = {"device": "earlier", "tolerances_from": earlier["id"]}
    bench.expect(204, "PUT", path, layout(2, OTHER_ESCAPED_UNITS))
    assert bench.expect(409, "POST", "/drafts", start_from)["code"] == "no_tolerances"

    bench.expect(204, "PUT", path, layout(3, ESCAPED_UNITS))
    bench.expect(200, "POST", draft + "/rebase", {})
    blanks = [{**channel, "offset": None, "gain": None, "points": []} for channel in earlier["channels"]]
    assert bench.expect(201, "POST", "/drafts", start_from)["channels"] == blanks
    assert bench.expect(201, "POST", draft + "/save")["channels"] == earlier["channels"]
    assert bench.expect(201, "POST", "/drafts", start_from)["channels"] == blanks


def largest_correction_is_taken():
    admin, path = Bench(PORTS[0], ADMIN), "/devices/" + "C" * 100
    admin.expect(204, "PUT", path + "/layout", layout(3, ESCAPED_UNITS))
    admin.expect(204, "PUT", path + "/layout", layout(300, OTHER_ESCAPED_UNITS))

    correction = {"replaces": 300, **layout(3, dict(reversed(ESCAPED_UNITS.items())))}
    admin.expect(400, "POST", path + "/correction", {**correction, **layout(4, {**ESCAPED_UNITS, "one too many": "V"})})
    admin.expect(204, "POST", path + "/correction", correction)
    assert admin.expect(200, "GET", path + "/layout")["channels"] == correction["channels"]
    assert admin.expect(409, "PUT", path + "/layout", layout(300, ESCAPED_UNITS))["code"] == "version_reused"


def a_reply_too_large_to_keep_is_still_done_once():
    bench = Bench(PORTS[0], ANN)
    bench.expect(204, "PUT", "/devices/escaped/layout", layout(1, ESCAPED_UNITS))

    bench.headers["Idempotency-Key"] = "once"
    draft = bench.expect(201, "POST", "/drafts", {"device": "escaped"})
    assert len(json.dumps(draft, separators=(",", ":"))) > 1 << 20
    assert bench.expect(409, "POST", "/drafts", {"device": "escaped"})["code"] == "already_done"
    listed = bench.expect(200, "GET", "/drafts")["items"]
    assert [item["id"] for item in listed if item["device"] == "escaped"] == [draft["id"]]


def saves_race_reports_across_copies():
    benches = [Bench(port, ANN) for port in PORTS]
    path, calibrations = "/devices/DL-1/layout", "/devices/DL-1/calibrations"
    benches[0].expect(204, "PUT", path, layout(1, {"a": "mV"}))
    saved_drafts = []

    def report_and_list(version):
        benches[1].expect(204, "PUT", path, layout(version, {"a": "mV"}))
        return benches[1].expect(200, "GET", calibrations)

    with ThreadPoolExecutor(3) as pool:
        for version in range(1, 41):
            draft = benches[0].start_draft("DL-1", version, {"a": {"offset": version, "gain": 1}})
            saves = [pool.submit(bench.call, "POST", draft + "/save") for bench in benches]
            listed = pool.submit(report_and_list, version + 1)
            statuses = sorted(save.result()[0] for save in saves)
            assert statuses in ([201, 404], [409, 409]), statuses
            if 201 in statuses:
                saved_drafts.insert(0, draft)

            # Once the report has been answered, nothing more is saved against the older layout.
            assert ["/drafts/%d" % item["draft_id"] for item in listed.result()["items"]] == saved_drafts


def saves_at_once_are_dated_in_the_order_that_they_are_listed():
    benches = [Bench(port, ANN) for port in PORTS]
    for serial in ["busy-%d" % n for n in range(3)]:
        benches[0].expect(204, "PUT", f"/devices/{serial}/layout", layout(1, {"a": "mV"}))
        drafts = [benches[0].start_draft(serial, 1, {"a": {"offset": n, "gain": 1}}) for n in range(100)]
        with ThreadPoolExecutor(8) as pool:
            list(pool.map(lambda n: benches[n % 2].expect(201, "POST", drafts[n] + "/save"), range(100)))

        listed = benches[0].expect(200, "GET", f"/devices/{serial}/calibrations")["items"]
        assert len(listed) == 100
        for later, earlier in zip(listed, listed[1:]):
            assert time_of(later) >= time_of(earlier), (later, earlier)


def saves_race_a_closing_across_copies():
    admin, calibrations = Bench(PORTS[1], ADMIN), "/devices/left/calibrations"
    admin.expect(204, "PUT", "/devices/left/layout", layout(1, {"a": "mV"}))
    saved_drafts = set()

    def close_and_list():
        admin.expect(204, "POST", "/technicians/ann/close")
        return admin.expect(200, "GET", calibrations)

    with ThreadPoolExecutor(9) as pool:
        for _ in range(10):
            bench = Bench(PORTS[0], ANN)
            drafts = [bench.start_draft("left", 1, {"a": {"offset": n, "gain": 1}}) for n in range(8)]
            saves = [pool.submit(bench.call, "POST", draft + "/save") for draft in drafts]
            listed = pool.submit(close_and_list).result()
            statuses = [save.result()[0] for save in saves]
            assert set(statuses) <= {201, 401}, statuses
            saved_drafts |= {draft for draft, status in zip(drafts, statuses) if status == 201}

            # Once the closing has been answered, nothing more is saved.
            assert {"/drafts/%d" % item["draft_id"] for item in listed["items"]} == saved_drafts
            admin.expect(204, "POST", "/technicians/ann/reopen")
            bench.expect(401, "GET", "/drafts")


try:
    start(PORTS[0])
    ann_is_added_and_changes_her_password()
    largest_draft_outlasts_a_kill()
    fits_are_exact_for_close_readings_of_any_size()
    largest_measured_draft_takes_no_more_points()
    largest_measured_draft_has_just_seen_points_replaced()
    largest_measured_draft_is_refused_for_every_channel()
    largest_measured_draft_is_rebased_and_saved()
    largest_measured_draft_gives_its_tolerances()
    largest_correction_is_taken()
    a_reply_too_large_to_keep_is_still_done_once()
    saves_race_reports_across_copies()
    saves_at_once_are_dated_in_the_order_that_they_are_listed()
    saves_race_a_closing_across_copies()
finally:
    stop_all()
