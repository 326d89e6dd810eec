#!/usr/bin/env python3
"""Tries the admin's settings on the built server, with data that an earlier release saved (see upgrade.py)."""
import os, pathlib, subprocess
from harness import ADMIN, call, log_in, restore, server

CHIEF = {"name": "chief", "password": "chief password"}
FIRST_ADMINS_KEY = "key_3bf92e2d8e4117e3d718e1953588be3e"  # a carrier's, which they made


def contents(folder):
    return {file.name: file.read_bytes() for file in folder.iterdir()}


def bad_role_stops_the_server_before_it_touches_the_data():
    saved = restore("data_before_dates")
    for role in ["0", "101", "two", ""]:
        env = dict(os.environ, DATA="data", ADMIN_ROLE=role)
        stopped = subprocess.run([env["PROGRAM"]], env=env, capture_output=True, timeout=30)
        assert stopped.returncode == 2 and b"ADMIN_ROLE" in stopped.stderr, stopped
    assert contents(pathlib.Path("data")) == contents(saved)


def first_admin_is_replaced_for_good():
    restore("data_before_dates")
    with server():
        admin = log_in()

    with server(CHIEF, ADMIN_ROLE="2"):
        call(admin, "GET", "/employers")
        chief = log_in(CHIEF)
        call(chief, "DELETE", "/raters/" + call(chief, "GET", "/raters")["items"][0]["id"], status=204)

    # The first settings don't bring them back.
    with server():
        call(admin, "GET", "/employers", status=401)
        call(None, "POST", "/login", ADMIN, 401)
        report = {"number": "WC-1", "reported_value": 3000, "valued_on": "2020-11-30"}
        call(FIRST_ADMINS_KEY, "POST", "/revisions", report)


bad_role_stops_the_server_before_it_touches_the_data()
first_admin_is_replaced_for_good()
