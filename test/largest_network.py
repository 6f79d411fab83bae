#!/usr/bin/env python3
"""Runs the built server with as many shelters as it allows, on full circuits, through power cuts."""
import http.client
import json
import os
import subprocess
import threading
import time
from concurrent.futures import ThreadPoolExecutor

SHELTERS = 10_000
PER_CIRCUIT = 250
CIRCUITS = SHELTERS // PER_CIRCUIT
OFFICE_TOKEN = "office-0123456789abcdef"

connections = threading.local()


def start(silent_after):
    settings = {
        "OFFICE_TOKENS": f"olga:{OFFICE_TOKEN}",
        "TIME_ZONE": "Europe/London",
        "SILENT_AFTER": silent_after,
    }
    with open("server.log", "a") as log:
        server = subprocess.Popen(
            [os.environ["PROGRAM"]], env=os.environ | settings, stdout=subprocess.PIPE, stderr=log
        )
    assert server.stdout.readline(), "the server didn't start"
    connections.__dict__.clear()
    return server


def call(method, path, status, body=None, token=OFFICE_TOKEN):
    if not hasattr(connections, "open"):
        connections.open = http.client.HTTPConnection("127.0.0.1", int(os.environ["PORT"]), timeout=120)
    headers = {"authorization": f"Bearer {token}", "content-type": "application/json"}
    connections.open.request(method, path, body and json.dumps(body), headers)
    response = connections.open.getresponse()
    text = response.read()
    assert response.status == status, (method, path, response.status, text)
    return json.loads(text) if text else None


def shelter(number):
    """The shelters stand on a grid, about 200 m apart."""
    return {
        "name": f"Stop {number}".ljust(200, "."),
        "position": {"latitude": 51.4 + number // 100 * 0.002, "longitude": number % 100 * 0.003},
        "circuit": f"c{number // PER_CIRCUIT}",
        "rated_ma": 400,
        "first_bus": "05:30",
        "last_bus": "00:30",
        "boardings": [100_000] * 24,
        "wait_minutes": 1_440,
    }


def install(number):
    call("PUT", f"/shelters/s{number}", 201, shelter(number))
    return call("POST", f"/shelters/s{number}/key", 201)["key"]


def report(key, lux=1_000_000):
    assert call("POST", "/reports", 200, {"lux": lux, "lamp_ma": 400}, key)["periods"]


def for_all(what, work, items):
    began = time.monotonic()
    with ThreadPoolExecutor(32) as pool:
        results = list(pool.map(work, items))
    print(f"{what}: {time.monotonic() - began:.1f} s")
    return results


def repairs():
    return call("GET", "/repairs", 200)["repairs"]


def wait_until_every_circuit_is_down():
    expected = [("circuit", PER_CIRCUIT)] * CIRCUITS
    deadline = time.monotonic() + 60
    # After dark, the circuits are intermittent between their failures.
    while [(e["kind"], len(e["shelters"])) for e in repairs() if e["symptom"] == "silent"] != expected:
        assert time.monotonic() < deadline, "each circuit should get one repair"
        time.sleep(0.5)


def tick(entry, status):
    call("POST", f"/repairs/{entry['id']}/done", status)


def history(query):
    page = call("GET", f"/history?limit=200&{query}", 200)
    assert page["next"] is None, len(page["repairs"])
    return page["repairs"]


server = start("30m")
try:
    keys = for_all("installing", install, range(SHELTERS))
    assert call("PUT", "/shelters/extra", 409, shelter(SHELTERS))["error"] == "too_many_shelters"
    for_all("one report each", report, keys)
    for_all("one each with no reading", lambda key: report(key, None), keys)
    assert repairs() == []
    page = call("GET", "/shelters?limit=200", 200)["shelters"]
    assert [len(view["neighbors"]) for view in page] == [8] * 200

    # Half an hour of silence is too long to wait for, so the restart shortens it.
    server.kill()
    server.wait()
    server = start("2s")
    assert call("GET", f"/shelters/s{SHELTERS - 1}", 200)["last_current"]["ma"] == 400
    for key in keys[::PER_CIRCUIT]:  # The shorter limit applies from each circuit's next report.
        report(key)

    # Five cuts fill the largest page with the largest records.
    for _ in range(5):
        wait_until_every_circuit_is_down()
        for_all("refusing to tick off each", lambda entry: tick(entry, 409), repairs())
        for_all("closing every circuit's repair", report, keys[::PER_CIRCUIT])

    server.kill()
    server.wait()
    server = start("30m")
    records = history("")
    assert len({record["id"] for record in records}) == 5 * CIRCUITS
    assert all(len(record["shelters"]) == PER_CIRCUIT for record in records)
    last = f"c{CIRCUITS - 1}"
    expected = [record for record in records if record["circuit"] == last]
    assert history(f"shelter=s{SHELTERS - 1}&circuit={last}") == expected

    # These are only there after dark, since a cut by day costs nothing.
    intermittent = [entry for entry in repairs() if entry["symptom"] == "intermittent"]
    for_all("ticking off intermittent circuits", lambda entry: tick(entry, 204), intermittent)
    assert all(entry["symptom"] != "intermittent" for entry in repairs())
    assert history("") == records

    server.terminate()
    assert server.wait(30) == 0
finally:
    server.kill()
