#!/usr/bin/env python3
"""Imports the largest sheets into the largest condenser, through the built server.

It then checks the ranked list against an answer that's worked out here, and removes a whole day.
Last, it reads every tube of such a condenser, and acts on them all at once, first with all of them
too thin, and then with all of them borderline. A row of those is then replaced.
"""
import hashlib
import json
import os
import re
import subprocess
import time
import urllib.error
import urllib.request
import uuid
from datetime import date, timedelta

PASSWORD = "a-long-password"
TUBES = [(n // 300 + 1, n % 300 + 1) for n in range(0, 90_000, 9)]


class Person:
    def __init__(self):
        self.opener = urllib.request.build_opener(urllib.request.HTTPCookieProcessor())

    def call(self, path, /, **arguments):
        return json.loads(self.send(path, **arguments) or "null")

    def send(self, path, /, **arguments):
        headers = {"Content-Type": "application/json", "Idempotency-Key": str(uuid.uuid4())}
        address = f"{os.environ['URL']}/_calls/{path}"
        request = urllib.request.Request(address, json.dumps(arguments).encode(), headers)
        started = time.monotonic()
        try:
            body = self.opener.open(request, timeout=60).read()
        except urllib.error.HTTPError as refusal:
            raise AssertionError(f"{path}: {refusal.code} {refusal.read()}") from None
        print(f"{path}: {len(body):,} bytes in {time.monotonic() - started:.2f} s")
        return body


def signed_in(email):
    person = Person()
    person.call("account/sign_in", email=email, password=PASSWORD)
    return person


def wait_for(what, find):
    for _ in range(300):
        if found := find():
            return found
        time.sleep(0.1)
    raise AssertionError(f"gave up waiting for {what}")


def is_up():
    try:
        return urllib.request.urlopen(f"{os.environ['URL']}/healthz", timeout=5)
    except OSError:
        return None


def invited_engineer(admin, station):
    admin.call("people/invite", name="Ned", email="ned@example.com", role="engineer", station_id=station)
    link = wait_for("the invitation", lambda: re.search(r"/reset#([\w.~-]+)", open("server.log").read()))
    Person().call("reset/set_password", code=link[1], password=PASSWORD)
    return signed_in("ned@example.com")


def loss(n):
    """The micrometers that the nth tube loses in a year."""
    return n % 400


def check():
    wait_for("the server", is_up)
    admin = signed_in("admin@example.com")
    station = admin.call("stations/add", name="Northfleet")
    design = {"name": "Largest", "rows": 300, "columns": 300, "new_wall": 1.2}
    condenser = admin.call("condensers/add", station_id=station, design=design)
    ned = invited_engineer(admin, station)

    last_read = date.today() - timedelta(days=10)
    for years, day in enumerate([last_read - timedelta(days=365), last_read]):
        lines = [f"{row},{column},{(1200 - years * loss(n)) / 1000}" for n, (row, column) in enumerate(TUBES)]
        sheet = "\n".join(["row,column,wall,date,unit"] + [f"{line},,Largest" for line in lines])
        assert admin.call("readings/add_sheet", id=condenser, text=sheet, date=str(day))["added"] == 10_000

    terms = {"shutdown": str(last_read + timedelta(days=365)), "minimum": 0.7, "plug_limit": 1_000}
    ned.call("planning/set_terms", id=condenser, change={"was": None, "now": terms})
    shortlist = ned.call("reports/latest", id=condenser)["shortlist"]
    at_risk = sorted((-loss(n), tube) for n, tube in enumerate(TUBES) if 1200 - 2 * loss(n) < 700)
    ranked = [tube["position"] for tube in shortlist["offered"] + shortlist["left_over"]]
    assert [(it["row"], it["column"]) for it in ranked] == [tube for _, tube in at_risk]
    assert len(shortlist["offered"]) == 1_000

    ned.call("plugs/record", id=condenser, positions=ranked[:1_000])
    tally = ned.call("stations/overview")[0]["condensers"][0]["tally"]
    assert (tally["plugged"], tally["plug_now"], tally["left_over"]) == (1_000, 0, len(at_risk) - 1_000)

    entries = admin.call("readings/log", id=condenser, date=str(last_read))["entries"]
    admin.call("readings/remove", id=condenser, seen=entries)
    assert ned.call("stations/overview")[0]["condensers"][0]["tally"]["unknown"] == 9_000
    assert len(ned.call("history/events", id=condenser, before=None)) == 5
    check_every_tube(admin, ned, station, last_read)
    check_all_borderline(admin, ned, station, last_read)


def fingerprint_of(report):
    return hashlib.sha256(report.partition(b'"shortlist":')[2].removesuffix(b"}")).hexdigest()


def check_every_tube(admin, ned, station, day):
    design = {"name": "Fully read", "rows": 300, "columns": 300, "new_wall": 1.2}
    condenser = admin.call("condensers/add", station_id=station, design=design)
    for start in range(0, 90_000, 10_000):
        lines = [f"{n // 300 + 1},{n % 300 + 1},0.655" for n in range(start, start + 10_000)]
        admin.call("readings/add_sheet", id=condenser, text="\n".join(["row,column,wall"] + lines), date=str(day))

    terms = {"shutdown": str(day + timedelta(days=365)), "minimum": 0.7, "plug_limit": 90_000}
    ned.call("planning/set_terms", id=condenser, change={"was": None, "now": terms})
    fingerprint = fingerprint_of(ned.send("reports/latest", id=condenser))
    everything = [{"row": n // 300 + 1, "column": n % 300 + 1} for n in range(90_000)]
    for path, arguments, approved, plugged in [
        ("planning/approve", {"seen": fingerprint}, 90_000, 0),
        ("plugs/finish", {}, 0, 90_000),
        ("plugs/release", {"stage": "plugged"}, 0, 0),
        ("plugs/record", {}, 0, 90_000),
    ]:
        ned.call(path, id=condenser, positions=everything, **arguments)
        tally = ned.call("stations/overview")[0]["condensers"][0]["tally"]
        assert (tally["approved"], tally["plugged"]) == (approved, plugged)

    entries = admin.call("readings/log", id=condenser, date=str(day))["entries"]
    assert len(entries) == 90_000
    admin.call("readings/remove", id=condenser, seen=entries)
    assert admin.call("readings/log", id=condenser, date=None)["entries"] == []


def check_all_borderline(admin, ned, station, day):
    design = {"name": "Borderline", "rows": 300, "columns": 300, "new_wall": 1.2}
    condenser = admin.call("condensers/add", station_id=station, design=design)
    walls = [(700 + n % 499, n // 300 + 1, n % 300 + 1) for n in range(90_000)]
    for read_on in [day - timedelta(days=365), day]:
        for start in range(0, 90_000, 10_000):
            lines = [f"{row},{column},{wall / 1000}" for wall, row, column in walls[start:start + 10_000]]
            admin.call("readings/add_sheet", id=condenser, text="\n".join(["row,column,wall"] + lines), date=str(read_on))

    # Each margin is 0.6 mm.
    admin.call("condensers/set_probe_error", id=condenser, change={"was": 0, "now": 0.2})
    terms = {"shutdown": str(day + timedelta(days=365)), "minimum": 0.7, "plug_limit": 90_000}
    ned.call("planning/set_terms", id=condenser, change={"was": None, "now": terms})
    assert ned.call("reports/what_if", id=condenser, terms=terms)["borderline"] == 90_000
    assert ned.call("reports/tube", id=condenser, row=300, column=300)["tube"]["forecast"]["margin"] == 0.6

    report = ned.send("reports/latest", id=condenser)
    listed = [tube["position"] for tube in json.loads(report)["shortlist"]["borderline"]]
    assert listed == [{"row": row, "column": column} for _, row, column in sorted(walls)]
    ned.call("planning/approve", id=condenser, seen=fingerprint_of(report), positions=listed)
    tally = ned.call("stations/overview")[0]["condensers"][0]["tally"]
    assert (tally["approved"], tally["borderline"]) == (90_000, 0)
    check_replaced_row(admin, ned, condenser, listed, day)


def check_replaced_row(admin, ned, condenser, approved, day):
    """Each new tube has one reading, and keeps its approval, with a warning, until that's withdrawn."""
    for column in range(1, 301):
        change = {"was": None, "now": str(day)}
        admin.call("replacements/set", id=condenser, position={"row": 300, "column": column}, change=change)
    detail = ned.call("reports/tube", id=condenser, row=300, column=300)
    assert (len(detail["old_readings"]), len(detail["readings"]), detail["standing"]) == (1, 1, "approved")
    replaced = ned.call("reports/latest", id=condenser)["replaced"]
    assert replaced == [[{"row": 300, "column": column}, str(day)] for column in range(1, 301)]
    assert ned.call("stations/overview")[0]["condensers"][0]["tally"]["replaced"] == 300

    ned.call("plugs/release", id=condenser, stage="approved", positions=approved)
    admin.call("replacements/remove", id=condenser, position={"row": 300, "column": 300}, seen=str(day))
    tally = ned.call("stations/overview")[0]["condensers"][0]["tally"]
    assert (tally["unknown"], tally["borderline"], tally["replaced"]) == (299, 89_701, 0)


settings = {"ADMIN_EMAIL": "admin@example.com", "ADMIN_PASSWORD": PASSWORD, "SMTP": "log"}
with open("server.log", "w") as log:
    server = subprocess.Popen([os.environ["PROGRAM"]], env=os.environ | settings, stdout=log, stderr=log)
    try:
        check()
    finally:
        server.terminate()
        server.wait()
