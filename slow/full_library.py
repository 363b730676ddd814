#!/usr/bin/env python3
"""Fills one library to its quotas, and times the routes whose work grows with it.

Usage: slow/full_library.py PROGRAM [PORT]
"""
import http.client
import json
import os
import subprocess
import sys
import tempfile
import threading
import time
from concurrent.futures import ThreadPoolExecutor

PORT = int(sys.argv[2]) if len(sys.argv) > 2 else 8099
NAME = "\U0001F4D6" * 100
SCREEN = {"width_mm": 200, "width_px": 1000, "height_px": 750, "distance_mm": 400}
DEVICE = {"name": NAME, "screen": SCREEN}
COLORS = ["black_on_white", "brown_on_cream", "white_on_black", "yellow_on_black"]
LOGIN = {"name": "elm", "password": "a long password"}
local = threading.local()
headers = {"content-type": "application/json"}


def call(status, method, path, body=None):
    if not hasattr(local, "connection"):
        local.connection = http.client.HTTPConnection("127.0.0.1", PORT, timeout=60)
    local.connection.request(method, path, body and json.dumps(body), headers)
    reply = local.connection.getresponse()
    text = reply.read()
    assert reply.status == status, (method, path, reply.status, text)
    return json.loads(text) if text else None


def timed(label, *request):
    start = time.monotonic()
    call(*request)
    print(f"{label}: {(time.monotonic() - start) * 1000:.0f} ms")


def many(count, work):
    with ThreadPoolExecutor(16) as pool:
        return list(pool.map(work, range(count)))


def entries(field, values):
    return [{"label": NAME[1:] + chr(0x1F600 + i), field: value} for i, value in enumerate(values)]


def complete(visit):
    """Returns the path of the last result."""
    while True:
        trial = call(201, "POST", f"{visit}/trials")
        ms = 4000 if trial["print"]["font_px"] >= 30 else 8000
        result = {"reading_ms": ms, "missed_words": 0}
        path = f"{visit}/trials/{trial['id']}/result"
        if call(200, "POST", path, result)["is_complete"]:
            return path


def fill_and_time():
    token = call(200, "POST", "/join", LOGIN)["token"]
    headers["authorization"] = f"Bearer {token}"
    readers = many(10_000, lambda _: "/readers/" + call(201, "POST", "/readers", {"name": NAME})["id"])
    menu = {
        "name": NAME,
        "sizes": entries("font_px", range(1, 51)),
        "spacings": entries("spacing", ["normal", "wide", "extra_wide"]),
        "schemes": entries("colors", COLORS),
    }
    menus = many(200, lambda _: call(201, "POST", "/menus", menu)["id"])

    # Each of a reader's devices has a different menu.
    def add_device(i):
        return call(201, "POST", f"{readers[i // 50]}/devices", {**DEVICE, "menu_id": menus[i % 50]})["id"]

    devices = many(30_000, add_device)

    # One reader has every visit, and only her oldest are complete, so a search walks them all.
    ada, new_visit = readers[0], {"device_id": devices[0]}
    visits = many(30_000, lambda _: call(201, "POST", f"{ada}/visits", new_visit)["id"])
    last_results = many(1_000, lambda i: complete(f"{ada}/visits/{visits[i]}"))

    del local.connection  # It has been idle for a while.
    call(409, "POST", "/readers", {"name": NAME})
    call(409, "POST", f"{readers[-1]}/devices", DEVICE)
    call(409, "POST", f"{ada}/visits", new_visit)
    call(409, "POST", "/menus", menu)
    timed("menus", 200, "GET", "/menus")
    timed("replace a menu", 200, "PUT", f"/menus/{menus[0]}", menu)
    timed("refuse a menu in use", 409, "DELETE", f"/menus/{menus[0]}")
    timed("remove a menu", 204, "DELETE", f"/menus/{menus[-1]}")
    timed("readers", 200, "GET", "/readers?limit=200")
    timed("visits", 200, "GET", f"{ada}/visits?limit=200")
    timed("correct a result", 200, "PUT", last_results[-1], {"reading_ms": 600_000, "missed_words": 10})
    timed("settings", 200, "GET", f"{ada}/settings")
    timed("comparison", 200, "GET", f"{ada}/comparison")
    timed("remove a reader", 204, "DELETE", ada)
    timed("close the account", 204, "DELETE", "/me", {"password": LOGIN["password"]})


with tempfile.TemporaryDirectory() as folder:
    settings = {**os.environ, "PORT": str(PORT), "DATA": f"{folder}/data"}
    server = subprocess.Popen([sys.argv[1]], env=settings, stdout=subprocess.PIPE)
    try:
        server.stdout.readline()  # It says when it's ready.
        threading.Thread(target=server.stdout.read, daemon=True).start()
        fill_and_time()
    finally:
        server.terminate()
        server.wait()
