#!/usr/bin/env python3
"""Runs the built server on the longest trail that it takes, with the longest list of springs."""
import datetime
import http.cookiejar
import json
import os
import subprocess
import tempfile
import time
import urllib.error
import urllib.request
import uuid

URL = os.environ["URL"]
ADMIN = {"email": "admin@example.com", "password": "a-long-password"}
browser = urllib.request.build_opener(
    urllib.request.ProxyHandler({}), urllib.request.HTTPCookieProcessor(http.cookiejar.CookieJar())
)


def call(name, **arguments):
    headers = {"content-type": "application/json", "idempotency-key": str(uuid.uuid4())}
    request = urllib.request.Request(f"{URL}/_calls/{name}", json.dumps(arguments).encode(), headers)
    try:
        return json.loads(browser.open(request, timeout=30).read() or "null")
    except urllib.error.HTTPError as refusal:
        raise SystemExit(f"{name} was refused: {refusal.read().decode()}")


def wait_for_server():
    for _ in range(300):
        try:
            return browser.open(f"{URL}/healthz", timeout=5)
        except OSError:
            time.sleep(0.1)
    raise SystemExit("the server didn't start")


def fill_board():
    """Lists a spring every 10 miles. Those at miles 5010 and 5020 are dry, and the rest flow."""
    trail = {"name": "Long", "south_end": "S", "north_end": "N", "length": 9999.9, "time_zone": "UTC"}
    call("trail/describe", change={"was": None, "now": trail})
    rows = [f"{10 * n},Spring {n:053},{'x' * 500}" for n in range(1000)]
    call("springs/add_many", pasted="\n".join(rows))

    today = call("trail/today")
    yesterday = str(datetime.date.fromisoformat(today) - datetime.timedelta(days=1))
    for spring in call("springs/list"):
        mile = spring["details"]["mile"]
        flow = "dry" if mile in (5010, 5020) else "flowing"
        for finding, day in [({"water": [spring["id"], flow]}, today), ({"fallen_tree": mile}, yesterday)]:
            call("reports/post", finding=finding, seen_on=day, remark="x" * 500)


def check_board():
    walk = {"mile": 6000, "direction": "southbound", "pace": 99.9, "days": 14}
    call("positions/save", change={"was": None, "now": walk})
    began = time.monotonic()
    outlook = call("outlook/mine")
    print(f"The outlook took {time.monotonic() - began:.3f} s.")

    assert sum(len(day["notes"]) for day in outlook["days"]) == 2 * 140
    for strip, ends in [(outlook["strip"], (5030, 5000)), (call("strips/whole_trail"), (5000, 5030))]:
        longest = [carry for carry in strip["carries"] if carry["is_longest"]]
        assert [(carry["from"]["mile"], carry["to"]["mile"]) for carry in longest] == [ends]

        # Tabs that were opened before a deploy read these names.
        assert set(strip) == {"calendar", "trail", "span", "pins", "closures", "direction", "carries"}


def follow_up_trees():
    """Clears every other tree, and confirms the rest."""
    today = call("trail/today")
    for n, tree in enumerate(call("obstacles/uncleared")):
        verdict = "cleared" if n % 2 else "still_there"
        draft = str(uuid.uuid4())
        assert not call("reports/has_posted", draft_id=draft)
        sighting = {"seen_on": today, "remark": "x" * 500, "draft_id": draft}
        call("obstacles/follow_up", id=tree["id"], verdict=verdict, **sighting)
        assert call("reports/has_posted", draft_id=draft)

    left = [tree["deciding"]["span"]["south"] for tree in call("obstacles/uncleared")]
    assert left == list(range(0, 10_000, 20))
    assert call("obstacles/tree_near", mile=9980.2)["deciding"]["span"]["south"] == 9980
    assert call("obstacles/tree_near", mile=9990.2) is None


def correct_trees():
    """Moves each uncleared tree's first report 9.9 miles north. Its "Still there" stays behind."""
    for tree in call("obstacles/uncleared"):
        mile = round(tree["deciding"]["span"]["south"] + 9.9, 1)
        correction = {"id": tree["id"], "span": {"south": mile, "north": mile}}
        call("corrections/correct_mile", **correction)
        assert call("corrections/has_corrected", **correction)

    found = [tree["deciding"]["span"]["south"] for tree in call("obstacles/uncleared")]
    assert found == [round(mile + by, 1) for mile in range(0, 10_000, 20) for by in (0, 9.9)]


def close_trail():
    """Posts 1,000 closures that each begin on the hiker's first day, and run past her last."""
    today = call("trail/today")
    for n in range(1000):
        span = {"south": n, "north": 5950}
        call("reports/post", finding={"closure": span}, seen_on=today, remark="", draft_id=str(n))

    began = time.monotonic()
    days = call("outlook/mine")["days"]
    print(f"With the closures, it took {time.monotonic() - began:.3f} s.")
    assert [len(day["still_closed"]) for day in days] == [0] + [1000] * 13


with tempfile.TemporaryDirectory() as folder:
    settings = {"DATA": f"{folder}/data", "ADMIN_EMAIL": ADMIN["email"], "ADMIN_PASSWORD": ADMIN["password"]}
    server = subprocess.Popen([os.environ["PROGRAM"]], env=os.environ | settings)
    try:
        wait_for_server()
        call("account/sign_in", **ADMIN)
        fill_board()
        follow_up_trees()
        check_board()
        correct_trees()
        close_trail()
    finally:
        server.terminate()
        server.wait()
