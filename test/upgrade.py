#!/usr/bin/env python3
"""Starts the built server on data that earlier releases saved, so don't write it again with a later one.

All three folders have README.md's plan, and Acme with 2,500,000 of payroll in each of its years.
- old_data/ is from before dated claims. Two carriers are both named Mutual, and each has a key and a
  claim WC-1 of 65,000.
- data_before_limits/ is from before loss limits. It has WC-1 of 2,000,000, with a date, and WC-2 of
  20,000.
- data_before_versions/ is from before claims had versions. Acme also has classes 0042 and 42 for 2024,
  WC-1 of 65,000, and both WC-2 and a payroll row of 2042. Bolt has WC-3, which was valued on 2026-10-31
  and then corrected by a rater.

This isn't a scene, since those can't check a real password hash.
"""
import contextlib, http.client, json, os, pathlib, shutil, subprocess

ADMIN = {"name": "admin", "password": "admin password"}
CHIEF = {"name": "chief", "password": "chief password"}
KEYS = ["key_3bf92e2d8e4117e3d718e1953588be3e", "key_35ad5d7a44358e9edcdb6fa15fb27e1c"]
KEY_BEFORE_VERSIONS = "key_462d4075be5b1b53cb1fb54f0fc23e35"


@contextlib.contextmanager
def server(admin, **settings):
    env = dict(os.environ, DATA="data", ADMIN_NAME=admin["name"], ADMIN_PASSWORD=admin["password"], **settings)
    with open("server.log", "a") as log:
        process = subprocess.Popen([env["PROGRAM"]], env=env, stdout=subprocess.PIPE, stderr=log)
    try:
        assert process.stdout.readline(), "the server didn't start"
        yield
    finally:
        process.kill()
        process.wait()


def call(token, method, path, body=None, status=200):
    headers = {"content-type": "application/json"}
    if token:
        headers["authorization"] = f"Bearer {token}"
    with contextlib.closing(http.client.HTTPConnection("127.0.0.1", os.environ["PORT"], timeout=60)) as connection:
        connection.request(method, path, body and json.dumps(body), headers)
        reply = connection.getresponse()
        text = reply.read()
    assert reply.status == status, (method, path, reply.status, text)
    return text and json.loads(text)


def has_no_limits(admin, employer):
    plan = call(admin, "GET", "/plans")["items"][0]
    settings = [plan["loss_limit"], plan["medical_only_share"]] + [band["max_mod"] for band in plan["bands"]]
    marks = [row["medical_only"] for row in call(admin, "GET", f"{employer}/claims")["items"]]
    return settings == [None] * 4 and marks == [False, False]


def contents(folder):
    return {file.name: file.read_bytes() for file in folder.iterdir()}


old_data = pathlib.Path(__file__).parent / "old_data"
shutil.copytree(old_data, "data")

# A bad setting stops the server before it touches the data.
for role in ["0", "101", "two", ""]:
    env = dict(os.environ, DATA="data", ADMIN_ROLE=role)
    stopped = subprocess.run([env["PROGRAM"]], env=env, capture_output=True, timeout=30)
    assert stopped.returncode == 2 and b"ADMIN_ROLE" in stopped.stderr, stopped
assert contents(pathlib.Path("data")) == contents(old_data)

with server(ADMIN):
    admin = call(None, "POST", "/login", ADMIN)["token"]
    acme = "/employers/" + call(admin, "GET", "/employers")["items"][0]["id"]
    sheet = call(admin, "GET", f"{acme}/worksheet")
    assert (sheet["mod"], sheet["totals"]["adjusted_actual"]) == ("1.06", "105500.00")
    assert has_no_limits(admin, acme)
    assert sheet["version"] == {"employer": 6, "plan": 1}
    assert [row["valued_on"] for row in call(admin, "GET", f"{acme}/claims")["items"]] == [None, None]

    call(KEYS[0], "POST", "/revisions", {"number": "WC-1", "reported_value": 1000})
    call(KEYS[1], "POST", "/revisions", {"number": "WC-1", "reported_value": 2000})
    assert call(admin, "POST", "/carriers", {"name": "Mutual"}, 409)["error"] == "name_taken"
    call(admin, "POST", "/carriers", {"name": "Mutual Inc."}, 201)

with server(ADMIN):
    lines = call(admin, "GET", f"{acme}/worksheet")["claims"]
    assert [(line["reported_value"], line["valued_on"]) for line in lines] == [("1000.00", None), ("2000.00", None)]

# Renaming tells the two carriers apart, and each keeps its own key and claim.
with server(ADMIN):
    first, second, _ = ["/carriers/" + row["id"] for row in call(admin, "GET", "/carriers")["items"]]
    sheet = call(admin, "GET", f"{acme}/worksheet")
    call(admin, "PATCH", second, {"name": "Mutual"})
    assert call(admin, "PATCH", second, {"name": "MUTUAL"}, 409)["error"] == "name_taken"
    assert call(admin, "GET", f"{acme}/worksheet") == sheet
    call(admin, "PATCH", second, {"name": "Mutual West"})
    call(admin, "POST", "/carriers", {"name": "Mutual"}, 409)
    call(admin, "PATCH", first, {"name": "MUTUAL"})
    assert call(admin, "GET", f"{acme}/worksheet")["mod"] == sheet["mod"]

    call(KEYS[1], "POST", "/revisions", {"number": "WC-1", "reported_value": 2500})
    lines = call(admin, "GET", f"{acme}/worksheet")["claims"]
    assert [(line["carrier"], line["reported_value"]) for line in lines] == [
        ("MUTUAL", "1000.00"), ("Mutual West", "2500.00")]

# The admin whom that release added can be replaced, and the first settings don't bring them back.
with server(CHIEF, ADMIN_ROLE="2"):
    chief = call(None, "POST", "/login", CHIEF)["token"]
    call(chief, "DELETE", "/raters/" + call(chief, "GET", "/raters")["items"][0]["id"], status=204)

with server(ADMIN):
    call(admin, "GET", acme, status=401)
    call(None, "POST", "/login", ADMIN, 401)
    call(KEYS[0], "POST", "/revisions", {"number": "WC-1", "reported_value": 3000, "valued_on": "2020-11-30"})

shutil.rmtree("data")
shutil.copytree(old_data.with_name("data_before_limits"), "data")

with server(ADMIN):
    admin = call(None, "POST", "/login", ADMIN)["token"]
    acme = "/employers/" + call(admin, "GET", "/employers")["items"][0]["id"]
    sheet = call(admin, "GET", f"{acme}/worksheet")
    assert (sheet["mod"], sheet["totals"]["adjusted_actual"]) == ("2.95", "294500.00")
    assert [line["valued_on"] for line in sheet["claims"]] == ["2026-11-30", None]
    assert has_no_limits(admin, acme)

    # Its rows take the new settings, and keep them.
    plan = call(admin, "GET", "/plans")["items"][0]
    plan["bands"][1]["max_mod"] = 1
    changes = {"loss_limit": 200000, "medical_only_share": 0.3, "bands": plan["bands"]}
    call(admin, "PATCH", "/plans/" + plan["id"], changes)
    call(admin, "PATCH", f"{acme}/claims/" + sheet["claims"][1]["id"], {"medical_only": True})

with server(ADMIN):
    sheet = call(admin, "GET", f"{acme}/worksheet")
    assert (sheet["mod_before_maximum"], sheet["mod"]) == ("1.04", "1.00")

shutil.rmtree("data")
shutil.copytree(old_data.with_name("data_before_versions"), "data")

with server(ADMIN):
    admin = call(None, "POST", "/login", ADMIN)["token"]
    acme = "/employers/" + call(admin, "GET", "/employers")["items"][0]["id"]
    assert call(admin, "GET", f"{acme}/worksheet")["mod"] == "0.75"
    claims = call(admin, "GET", f"{acme}/claims")["items"]
    assert [row["version"] for row in claims] == [1, 1]

    # Each of a class's two rows can be replaced or deleted, but it gets no third.
    row = {"payroll": 1000, "expected_loss_rate": 1, "discount_ratio": 0.4}
    call(admin, "PUT", f"{acme}/payroll/2024/42", row)
    call(admin, "PUT", f"{acme}/payroll/2024/0042", row)
    assert call(admin, "PUT", f"{acme}/payroll/2024/042", row, 409)["error"] == "class_taken"
    call(admin, "DELETE", f"{acme}/payroll/2024/42", status=204)
    assert "0042" in call(admin, "PUT", f"{acme}/payroll/2024/42", row, 409)["message"]

    # What has the year 2042 can keep it.
    call(KEY_BEFORE_VERSIONS, "POST", "/revisions", {"number": "WC-2", "reported_value": 2000})
    changed = call(admin, "PATCH", f"{acme}/claims/" + claims[1]["id"], {"reported_value": 3000, "version": 2})
    assert (changed["year"], changed["reported_value"], changed["version"]) == (2042, 3000, 3)
    call(admin, "PUT", f"{acme}/payroll/2042/8810", row)
    call(admin, "DELETE", f"{acme}/payroll/2042/8810", status=204)

    # A correction that the earlier release saved doesn't hold back a report.
    report = {"number": "WC-3", "reported_value": 65000, "valued_on": "2026-10-31"}
    call(KEY_BEFORE_VERSIONS, "POST", "/revisions", report)
