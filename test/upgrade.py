#!/usr/bin/env python3
"""Starts the built server on data that earlier releases saved, so don't write it again with a later one.

All three folders have README.md's plan, and Acme with 2,500,000 of payroll in each of its years.
- data_before_dates/ is from before dated claims. Two carriers are both named Mutual, and each has a key
  and a claim WC-1 of 65,000.
- data_before_limits/ is from before loss limits. It has WC-1 of 2,000,000, with a date, and WC-2 of
  20,000.
- data_before_versions/ is from before claims had versions. Acme also has classes 0042 and 42 for 2024,
  WC-1 of 65,000, and both WC-2 and a payroll row of 2042. Bolt has WC-3, which was valued on 2026-10-31
  and then corrected by a rater.

This isn't a scene, since those can't check a real password hash.
"""
from harness import call, log_in, restore, server

KEYS_BEFORE_DATES = ["key_3bf92e2d8e4117e3d718e1953588be3e", "key_35ad5d7a44358e9edcdb6fa15fb27e1c"]
KEY_BEFORE_VERSIONS = "key_462d4075be5b1b53cb1fb54f0fc23e35"


def first_employer(admin):
    return "/employers/" + call(admin, "GET", "/employers")["items"][0]["id"]


def has_no_limits(admin, employer):
    plan = call(admin, "GET", "/plans")["items"][0]
    settings = [plan["loss_limit"], plan["medical_only_share"]] + [band["max_mod"] for band in plan["bands"]]
    marks = [row["medical_only"] for row in call(admin, "GET", f"{employer}/claims")["items"]]
    return settings == [None] * 4 and marks == [False, False]


def opens_data_before_dates():
    restore("data_before_dates")
    with server():
        admin = log_in()
        acme = first_employer(admin)
        sheet = call(admin, "GET", f"{acme}/worksheet")
        assert (sheet["mod"], sheet["totals"]["adjusted_actual"]) == ("1.06", "105500.00")
        assert has_no_limits(admin, acme)
        assert sheet["version"] == {"employer": 6, "plan": 1}
        assert [row["valued_on"] for row in call(admin, "GET", f"{acme}/claims")["items"]] == [None, None]

        call(KEYS_BEFORE_DATES[0], "POST", "/revisions", {"number": "WC-1", "reported_value": 1000})
        call(KEYS_BEFORE_DATES[1], "POST", "/revisions", {"number": "WC-1", "reported_value": 2000})
        assert call(admin, "POST", "/carriers", {"name": "Mutual"}, 409)["error"] == "name_taken"
        call(admin, "POST", "/carriers", {"name": "Mutual Inc."}, 201)

    with server():
        lines = call(admin, "GET", f"{acme}/worksheet")["claims"]
        assert [(line["reported_value"], line["valued_on"]) for line in lines] == [("1000.00", None), ("2000.00", None)]


def renames_carriers_that_share_a_name():
    """Renaming tells the two apart, and each keeps its own key and claim."""
    restore("data_before_dates")
    with server():
        admin = log_in()
        acme = first_employer(admin)
        first, second = ["/carriers/" + row["id"] for row in call(admin, "GET", "/carriers")["items"]]
        sheet = call(admin, "GET", f"{acme}/worksheet")
        call(admin, "PATCH", second, {"name": "Mutual"})
        assert call(admin, "PATCH", second, {"name": "MUTUAL"}, 409)["error"] == "name_taken"
        assert call(admin, "GET", f"{acme}/worksheet") == sheet
        call(admin, "PATCH", second, {"name": "Mutual West"})
        call(admin, "POST", "/carriers", {"name": "Mutual"}, 409)
        call(admin, "PATCH", first, {"name": "MUTUAL"})
        assert call(admin, "GET", f"{acme}/worksheet")["mod"] == sheet["mod"]

        call(KEYS_BEFORE_DATES[1], "POST", "/revisions", {"number": "WC-1", "reported_value": 2500})
        lines = call(admin, "GET", f"{acme}/worksheet")["claims"]
        assert [(line["carrier"], line["reported_value"]) for line in lines] == [
            ("MUTUAL", "65000.00"), ("Mutual West", "2500.00")]


def opens_data_before_limits():
    restore("data_before_limits")
    with server():
        admin = log_in()
        acme = first_employer(admin)
        sheet = call(admin, "GET", f"{acme}/worksheet")
        assert (sheet["mod"], sheet["totals"]["adjusted_actual"]) == ("2.95", "294500.00")
        assert [line["valued_on"] for line in sheet["claims"]] == ["2026-11-30", None]
        assert has_no_limits(admin, acme)

        # Its rows take the new settings, and keep them.
        plan = call(admin, "GET", "/plans")["items"][0]
        plan["bands"][1]["max_mod"] = 1
        changes = {"loss_limit": 200000, "medical_only_share": 0.3, "bands": plan["bands"]}
        call(admin, "PATCH", "/plans/" + plan["id"], changes)
        call(admin, "PATCH", f"{acme}/claims/" + sheet["claims"][1]["id"], {"medical_only": True})

    with server():
        sheet = call(admin, "GET", f"{acme}/worksheet")
        assert (sheet["mod_before_maximum"], sheet["mod"]) == ("1.04", "1.00")


def opens_data_before_versions():
    restore("data_before_versions")
    with server():
        admin = log_in()
        acme = first_employer(admin)
        assert call(admin, "GET", f"{acme}/worksheet")["mod"] == "0.75"
        claims = call(admin, "GET", f"{acme}/claims")["items"]
        assert [row["version"] for row in claims] == [1, 1]

        # Each of a class's two rows can be replaced or deleted, but it gets no third.
        row = {"payroll": 1000, "expected_loss_rate": 1, "discount_ratio": 0.4}
        call(admin, "PUT", f"{acme}/payroll/2024/42", row)
        call(admin, "PUT", f"{acme}/payroll/2024/0042", row)
        assert call(admin, "PUT", f"{acme}/payroll/2024/042", row, 409)["error"] == "class_taken"
        call(admin, "DELETE", f"{acme}/payroll/2024/42", status=204)
        assert "0042" in call(admin, "PUT", f"{acme}/payroll/2024/42", row, 409)["message"]

        # What has the year 2042 can keep it.
        call(KEY_BEFORE_VERSIONS, "POST", "/revisions", {"number": "WC-2", "reported_value": 2000})
        changed = call(admin, "PATCH", f"{acme}/claims/" + claims[1]["id"], {"reported_value": 3000, "version": 2})
        assert (changed["year"], changed["reported_value"], changed["version"]) == (2042, 3000, 3)
        call(admin, "PUT", f"{acme}/payroll/2042/8810", row)
        call(admin, "DELETE", f"{acme}/payroll/2042/8810", status=204)

        # A correction that the earlier release saved doesn't hold back a report.
        report = {"number": "WC-3", "reported_value": 65000, "valued_on": "2026-10-31"}
        call(KEY_BEFORE_VERSIONS, "POST", "/revisions", report)


opens_data_before_dates()
renames_carriers_that_share_a_name()
opens_data_before_limits()
opens_data_before_versions()
