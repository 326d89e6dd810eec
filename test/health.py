#!/usr/bin/env python3
"""Moves the data folder away from the built server and back, and watches /healthz."""
import os, time
from harness import ADMIN, call, hang_up, log_in, send, server


def health():
    hang_up()
    return send(None, "GET", "/healthz")


with server():
    admin = log_in()

    def add(path, **fields):
        return call(admin, "POST", path, fields, 201)

    plan = add("/plans", name="2027", split_point=15000, bands=[
        {"expected_losses_from": 0, "weighting": 0.05, "ballast": 20000},
        {"expected_losses_from": 50000, "weighting": 0.10, "ballast": 25000}])["id"]
    carrier = add("/carriers", name="Mutual")["id"]
    key = add(f"/carriers/{carrier}/keys", label="nightly", password=ADMIN["password"])["key"]
    acme = "/employers/" + add("/employers", name="Acme", plan_id=plan, first_year=2023)["id"]
    add(f"{acme}/claims", carrier_id=carrier, number="WC-1", year=2024, reported_value=65000)
    for year in [2023, 2024, 2025]:
        row = {"payroll": 2500000, "expected_loss_rate": 1, "discount_ratio": 0.4}
        call(admin, "PUT", f"{acme}/payroll/{year}/8810", row)

    def revise(value, status):
        call(key, "POST", "/revisions", {"number": "WC-1", "reported_value": value}, status)

    def mod():
        return call(admin, "GET", f"{acme}/worksheet")["mod"]

    revise(-1, 400)
    call(admin, "POST", "/carriers", {"name": "Mutual"}, 409)
    time.sleep(1)
    assert health() == (200, "ok")

    os.rename("data", "moved")
    time.sleep(1)  # The store takes a few milliseconds to notice.
    revise(265000, 503)
    time.sleep(1)

    # Each is a new connection, so they reach every core.
    assert [health()[0] for _ in range(20)] == [503] * 20
    assert mod() == "0.86"

    os.rename("moved", "data")
    deadline = time.monotonic() + 60
    while health() != (200, "ok"):
        assert time.monotonic() < deadline, "/healthz didn't recover within a minute"
        time.sleep(0.5)

    assert mod() == "0.86"
    revise(265000, 200)
    assert mod() == "1.06"
