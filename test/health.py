#!/usr/bin/env python3
"""Moves the data folder away from the built server and back, and watches /healthz."""
import contextlib, http.client, json, os, subprocess, time

ADMIN = {"name": "admin", "password": "admin password"}


def call(token, method, path, body=None):
    headers = {"content-type": "application/json"}
    if token:
        headers["authorization"] = f"Bearer {token}"
    with contextlib.closing(http.client.HTTPConnection("127.0.0.1", os.environ["PORT"], timeout=60)) as connection:
        connection.request(method, path, body and json.dumps(body), headers)
        reply = connection.getresponse()
        text = reply.read().decode()
    return reply.status, text if path == "/healthz" else json.loads(text)


def health():
    return call(None, "GET", "/healthz")


env = dict(os.environ, DATA="data", ADMIN_NAME=ADMIN["name"], ADMIN_PASSWORD=ADMIN["password"])
with open("server.log", "a") as log:
    server = subprocess.Popen([env["PROGRAM"]], env=env, stdout=subprocess.PIPE, stderr=log)
try:
    assert server.stdout.readline(), "the server didn't start"
    admin = call(None, "POST", "/login", ADMIN)[1]["token"]

    def add(path, **fields):
        status, row = call(admin, "POST", path, fields)
        assert status == 201, (path, status, row)
        return row

    plan = add("/plans", name="2027", split_point=15000, bands=[
        {"expected_losses_from": 0, "weighting": 0.05, "ballast": 20000},
        {"expected_losses_from": 50000, "weighting": 0.10, "ballast": 25000}])["id"]
    carrier = add("/carriers", name="Mutual")["id"]
    key = add(f"/carriers/{carrier}/keys", label="nightly", password=ADMIN["password"])["key"]
    acme = "/employers/" + add("/employers", name="Acme", plan_id=plan, first_year=2023)["id"]
    add(f"{acme}/claims", carrier_id=carrier, number="WC-1", year=2024, reported_value=65000)
    for year in [2023, 2024, 2025]:
        row = {"payroll": 2500000, "expected_loss_rate": 1, "discount_ratio": 0.4}
        call(admin, "PUT", f"{acme}/payroll/{year}/8810", row)

    def revise(value):
        return call(key, "POST", "/revisions", {"number": "WC-1", "reported_value": value})[0]

    def mod():
        return call(admin, "GET", f"{acme}/worksheet")[1]["mod"]

    assert revise(-1) == 400 and call(admin, "POST", "/carriers", {"name": "Mutual"})[0] == 409
    time.sleep(1)
    assert health() == (200, "ok")

    os.rename("data", "moved")
    time.sleep(1)  # The store takes a few milliseconds to notice.
    assert revise(265000) == 503
    time.sleep(1)

    # Each is a new connection, so they reach every core.
    assert [health()[0] for _ in range(20)] == [503] * 20
    assert mod() == "0.86"

    os.rename("moved", "data")
    deadline = time.monotonic() + 60
    while health() != (200, "ok"):
        assert time.monotonic() < deadline, "/healthz didn't recover within a minute"
        time.sleep(0.5)

    assert mod() == "0.86"
    assert revise(265000) == 200 and mod() == "1.06"
finally:
    server.kill()
    server.wait()
