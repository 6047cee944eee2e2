#!/usr/bin/env python3
"""Runs the built server with 1,040 bins in one model, and checks its plan by separate arithmetic.

Eight clients then race to record each of the first lines, and only what the bins hold may be taken.
They race for the next lines as jobs, and to finish those, and then take the largest job there can be.
They also race to move bins to another model, which ends up with the same plan as the first had.
Last, each kind of shelf of 4,200 bins has to be planned well within the server's limit of 30 seconds.
"""
import collections
import concurrent.futures
import http.client
import json
import os
import random
import subprocess
import time
import uuid
from decimal import Decimal

PORT = int(os.environ["PORT"])
RECIPE = {"tightest": 8, "loosest": 16, "balls": 8}
TERMS = {"recipe": RECIPE, "revision": 0}
PARTS = ("outer", "inner", "ball")
headers = {"content-type": "application/json", "origin": os.environ["URL"]}


def post(name, **arguments):
    connection = http.client.HTTPConnection("127.0.0.1", PORT, timeout=30)
    sent = {**headers, "idempotency-key": str(uuid.uuid4())}
    connection.request("POST", f"/_calls/{name}", json.dumps(arguments), sent)
    reply = connection.getresponse()
    if cookie := reply.getheader("set-cookie"):
        headers["cookie"] = cookie.split(";")[0]
    return reply.status, json.loads(reply.read() or "null", parse_float=Decimal)


def call(name, **arguments):
    status, body = post(name, **arguments)
    assert status == 200, (name, status, body)
    return body


def sign_in():
    for _ in range(100):
        try:
            return call("account/sign_in", email="admin@example.com", password="a-password")
        except ConnectionError:
            time.sleep(0.1)
    raise SystemExit("the server didn't start")


# Each part has a number of bins, a middle size and a spread in microns, and the most in a bin.
USUAL = [(500, 41440, 150, 90), (500, 25550, 150, 90), (40, 7938, 6, 5000)]
HUGE = {  # One for each way that the search for a partner can go.
    "nothing fits": [(2000, 42440, 150, 90), (2000, 25550, 150, 90), (200, 7938, 3, 500)],
    "everything fits": [(2000, 41438, 1, 90), (2000, 25550, 1, 90), (200, 7938, 1, 50000)],
    "scarce partners": [(3600, 41438, 1, 90), (400, 25550, 1, 90), (200, 7938, 1, 50000)],
    "too few balls in any bin": [(1500, 41440, 150, 90), (1500, 25550, 150, 90), (1200, 7938, 6, 7)],
    "scarce balls": [(2000, 41440, 150, 90), (2000, 25550, 150, 90), (200, 7938, 6, 500)],
}


def fill_shelf(name, shelves, per_micron):
    draw = random.Random(1)
    model_id = call("models/add", settings={"name": name, "recipe": RECIPE, "is_archived": False})
    for part, (bins, middle, spread, most) in zip(PARTS, shelves):
        for _ in range(bins):
            offset = draw.randint(-spread * per_micron, spread * per_micron)
            call("bins/add", model_id=model_id, new={
                "part": part,
                "size": (middle * per_micron + offset) / (1000 * per_micron),
                "count": draw.randint(1, most),
                "since": f"2020-{draw.randint(1, 12):02}-{draw.randint(1, 28):02}",
                "place": "Rack A1",
            })
    return model_id


def in_time(label, name, **arguments):
    started = time.monotonic()
    body = call(name, **arguments)
    seconds = time.monotonic() - started
    print(f"{label}: {name} took {seconds:.2f} s")
    assert seconds < 15, (label, name, seconds)
    return body


def counts(model_id=1):
    return {bin["number"]: bin["count"] for bin in call("bins/list", model_id=model_id)}


def pieces(line):
    return {
        line["bins"][part]["number"]: line["bearings"] * (RECIPE["balls"] if part == "ball" else 1)
        for part in PARTS
    }


def check_plan(model_id, lines):
    drawn, held = collections.Counter(), counts(model_id)
    for line in lines:
        outer, inner, ball = (Decimal(line["bins"][part]["size"]) for part in PARTS)
        assert RECIPE["tightest"] <= (outer - inner - 2 * ball) * 1000 <= RECIPE["loosest"], line
        drawn.update(pieces(line))
    assert all(drawn[number] <= held[number] for number in drawn)


def race_for(line, pool):
    expected = counts()
    assembly = {part: line["bins"][part]["number"] for part in PARTS}
    assembly.update(bearings=line["bearings"], note="")
    replies = list(pool.map(
        lambda _: post("batches/record", model_id=1, seen=TERMS, assembly=assembly), range(8)))
    winners = min(8, *(expected[number] // needed for number, needed in pieces(line).items()))
    refusals = [body for status, body in replies if status != 200]
    assert len(refusals) == 8 - winners, replies
    assert all("Nothing was taken." in str(body) for body in refusals), refusals
    for number, needed in pieces(line).items():
        expected[number] -= winners * needed
    assert counts() == expected


def race_for_job(line, pool):
    expected, needed = counts(), pieces(line)
    work = {part: line["bins"][part]["number"] for part in PARTS} | {"bearings": line["bearings"]}
    replies = pool.map(
        lambda _: post("jobs/take_to_bench", model_id=1, seen=TERMS, work=work), range(8))
    jobs = [body for status, body in replies if status == 200]
    assert len(jobs) == min(8, *(expected[number] // needed[number] for number in needed)), jobs
    assert [job["number"] for job in call("bench/list", model_id=1)] == sorted(jobs)
    outcome = {"good": 0, "scrap": {"outer": 1, "inner": 0, "ball": 0}, "note": ""}
    for job in jobs:
        replies = pool.map(lambda _: post("jobs/finish", number=job, outcome=outcome), range(8))
        assert sorted(status for status, _ in replies) == [200] + [403] * 7
    expected[work["outer"]] -= len(jobs)
    assert counts() == expected


def finish_largest_job():
    most, recipe = 10_000_000, {**RECIPE, "balls": 999}
    model_id = call("models/add", settings={"name": "Most", "recipe": recipe, "is_archived": False})
    work = {"bearings": most}
    for part, size in zip(PARTS, (42, 25.99, 8)):
        new = {"part": part, "size": size, "count": most, "since": "2020-01-01", "place": ""}
        work[part] = call("bins/add", model_id=model_id, new=new)["number"]
    last_line = call("bins/sheet", number=work["ball"])["history"][0]["id"]
    visit = {"number": work["ball"], "last_line": last_line, "screen": 1}
    for _ in range(998):
        call("bins/top_up", visit=visit, size=8, count=most, since="2020-01-01")
    full = counts(model_id)
    job = call("jobs/take_to_bench", model_id=model_id, seen={**TERMS, "recipe": recipe}, work=work)
    assert call("bins/sheet", number=work["ball"])["at_bench"] == most * 999
    scrap = {"outer": most - 1, "inner": 0, "ball": (most - 1) * 999}
    batch = call("jobs/finish", number=job, outcome={"good": 1, "scrap": scrap, "note": "x" * 200})
    assert list(counts(model_id).values()) == [0, most - 1, 0]
    assert call("batches/undo", number=batch) == [] and counts(model_id) == full


def move_whole_shelf(pool):
    model_id = call("models/add", settings={"name": "Heir", "recipe": RECIPE, "is_archived": False})
    shelf, plan = call("bins/list", model_id=1), call("plans/sheet", model_id=1)
    for bin in shelf:
        replies = pool.map(
            lambda _: post("bins/move_to", number=bin["number"], model_id=model_id), range(8))
        assert sorted(status for status, _ in replies) == [200] + [400] * 7
    assert call("bins/list", model_id=model_id) == shelf and call("bins/list", model_id=1) == []
    assert call("plans/sheet", model_id=model_id) == plan


settings = {"ADMIN_EMAIL": "admin@example.com", "ADMIN_PASSWORD": "a-password"}
with open("server.log", "w") as log:
    server = subprocess.Popen([os.environ["PROGRAM"]], env={**os.environ, **settings}, stderr=log)
try:
    sign_in()
    fill_shelf("6204", USUAL, per_micron=1)
    lines = in_time("usual", "plans/sheet", model_id=1)["lines"]
    assert len(lines) > 100
    check_plan(1, lines)
    with concurrent.futures.ThreadPoolExecutor(8) as pool:
        for line in lines[:10]:
            race_for(line, pool)
        for line in call("plans/sheet", model_id=1)["lines"][:10]:
            race_for_job(line, pool)
        move_whole_shelf(pool)
    finish_largest_job()
    for name, shelves in HUGE.items():
        model_id = fill_shelf(name, shelves, per_micron=10)
        check_plan(model_id, in_time(name, "plans/sheet", model_id=model_id)["lines"])
    in_time("all of them", "overview/figures")
finally:
    server.terminate()
    server.wait()
