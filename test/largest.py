#!/usr/bin/env python3
"""Runs the largest employer that's allowed through the built server.

It compares the worksheet with one worked out here in fractions, races revisions against readers on
real cores, and checks that the figures survive a kill.
"""
import csv, io, math, random, time
from concurrent.futures import ThreadPoolExecutor
from fractions import Fraction
from harness import ADMIN, call, log_in, server

rng = random.Random(1)


def in_parallel(task, items, threads=16):
    with ThreadPoolExecutor(threads) as pool:
        list(pool.map(task, items))


def decimal(most, places):
    whole, fraction = divmod(rng.randrange(most * 10**places), 10**places)
    return f"{whole}.{fraction:0{places}}"


def check(sheet, plan, payroll, claims, medical_only):
    split_point = Fraction(plan["split_point"])
    expected = expected_primary = actual = actual_primary = counted_primary = counted_excess = 0
    assert len(sheet["payroll"]) == len(payroll) and len(sheet["claims"]) == len(claims)
    for line in sheet["payroll"]:
        row = {name: Fraction(value) for name, value in payroll[line["class_code"]].items()}
        losses = row["payroll"] / 100 * row["expected_loss_rate"]
        assert Fraction(line["expected_losses"]) == losses, line
        assert Fraction(line["expected_primary"]) == losses * row["discount_ratio"], line
        expected += losses
        expected_primary += losses * row["discount_ratio"]
    for line in sheet["claims"]:
        value = Fraction(claims[line["number"]])
        primary = min(value, split_point)
        assert (Fraction(line["primary"]), Fraction(line["excess"])) == (primary, value - primary), line
        actual += value
        actual_primary += primary
        limited = min(value, Fraction(plan["loss_limit"]))
        share = Fraction(plan["medical_only_share"]) if line["number"] in medical_only else 1
        counted = (min(limited, split_point) * share, max(limited - split_point, 0) * share)
        assert line["medical_only"] == (line["number"] in medical_only), line
        assert (Fraction(line["counted_primary"]), Fraction(line["counted_excess"])) == counted, line
        counted_primary += counted[0]
        counted_excess += counted[1]

    totals = {name: Fraction(figure) for name, figure in sheet["totals"].items()}
    assert (totals["actual_losses"], totals["actual_primary"]) == (actual, actual_primary)
    assert (totals["counted_primary"], totals["counted_excess"]) == (counted_primary, counted_excess)

    band = [band for band in plan["bands"] if band["expected_losses_from"] <= expected][-1]
    weighting, ballast = Fraction(band["weighting"]), Fraction(band["ballast"])
    adjusted = (counted_primary + weighting * counted_excess
                + (1 - weighting) * (expected - expected_primary) + ballast)
    assert totals["adjusted_actual"] == adjusted
    assert totals["adjusted_expected"] == expected + ballast
    mod = Fraction(math.floor(100 * adjusted / (expected + ballast) + Fraction(1, 2)), 100)
    assert Fraction(sheet["mod_before_maximum"]) == mod
    assert Fraction(sheet["mod"]) == min(mod, Fraction(band["max_mod"]))


def timed(label, action):
    began = time.monotonic()
    result = action()
    print(f"{label}: {time.monotonic() - began:.2f} s", flush=True)
    return result


with server():
    admin = log_in()
    plan = {"name": "𝄞" * 200, "split_point": decimal(10**12, 2), "bands": [
        {"expected_losses_from": at * 10**9, "weighting": decimal(1, 4), "ballast": decimal(10**12, 2),
         "max_mod": "2.50"}
        for at in range(500)], "loss_limit": "900000000000.01", "medical_only_share": "0.3333"}
    plan_id = call(admin, "POST", "/plans", plan, 201)["id"]
    carrier_id = call(admin, "POST", "/carriers", {"name": "𝄞" * 200}, 201)["id"]
    key = call(admin, "POST", f"/carriers/{carrier_id}/keys", {"label": "x", "password": ADMIN["password"]}, 201)["key"]
    employer = {"name": "𝄞" * 200, "plan_id": plan_id, "first_year": 2023}
    path = "/employers/" + call(admin, "POST", "/employers", employer, 201)["id"]

    payroll = {f"{code:010}": {"payroll": decimal(10**12, 2), "expected_loss_rate": decimal(1000, 4),
                               "discount_ratio": decimal(1, 4)} for code in range(5_000)}
    claims = {f"{number:064}": decimal(10**12, 2) for number in range(50_000)}
    medical_only = set(list(claims)[::2])

    def put_payroll(code):
        call(admin, "PUT", f"{path}/payroll/{2023 + int(code) % 3}/{code}", payroll[code])

    def add_claim(number, status=201):
        body = {"carrier_id": carrier_id, "number": number, "year": 2023 + int(number) % 3,
                "reported_value": claims.get(number, 1), "valued_on": "2026-10-31",
                "medical_only": number in medical_only}
        call(admin, "POST", f"{path}/claims", body, status)

    timed("5,000 payroll rows", lambda: in_parallel(put_payroll, payroll))
    timed("50,000 claims", lambda: in_parallel(add_claim, claims))
    add_claim("50000", status=409)

    sheet = timed("the worksheet", lambda: call(admin, "GET", f"{path}/worksheet"))
    check(sheet, plan, payroll, claims, medical_only)
    assert timed("the same again", lambda: call(admin, "GET", f"{path}/worksheet")) == sheet
    rows = list(csv.reader(io.StringIO(timed("its CSV", lambda: call(admin, "GET", f"{path}/worksheet.csv")))))
    assert len(rows) > 55_000 and rows[-1][:3] == ["Experience mod", "", sheet["mod"]]
    assert sum(row[6] == "2026-10-31" for row in rows) == 50_000
    assert sum(row[7] == "yes" for row in rows) == 25_000 and all(len(row) == 10 for row in rows)
    assert sheet["years_without_payroll"] == [] and rows[-2][:3] == ["Years without payroll", "", "none"]

    def revise_and_read(number):
        claims[number] = "0.01"
        call(key, "POST", "/revisions", {"number": number, "reported_value": "0.01", "valued_on": "2026-11-30"})
        call(key, "POST", "/revisions", {"number": number, "reported_value": "1", "valued_on": "2026-10-31"}, 409)
        lines = call(admin, "GET", f"{path}/worksheet")["claims"]
        assert next(line for line in lines if line["number"] == number)["reported_value"] == "0.01"

    timed("12 revisions, each read back", lambda: in_parallel(revise_and_read, list(claims)[:12], threads=4))

    def correct_a_claim():
        row = call(admin, "GET", f"{path}/claims")["items"][-1]
        claims[row["number"]] = "0.02"
        change = {"reported_value": "0.02", "version": row["version"]}
        call(admin, "PATCH", f"{path}/claims/{row['id']}", change)
        assert call(admin, "PATCH", f"{path}/claims/{row['id']}", change, 409)["error"] == "claim_changed"
        report = {"number": row["number"], "reported_value": "1", "valued_on": row["valued_on"]}
        assert call(key, "POST", "/revisions", report, 409)["error"] == "outdated"

    timed("a correction, and two old copies", correct_a_claim)
    refused = timed("a class again", lambda: call(admin, "PUT", f"{path}/payroll/2023/42", payroll["0000000042"], 409))
    assert refused["error"] == "class_taken"

    renamed = "𝄢" * 200
    timed("renaming its carrier", lambda: call(admin, "PATCH", f"/carriers/{carrier_id}", {"name": renamed}))
    assert {line["carrier"] for line in call(admin, "GET", f"{path}/worksheet")["claims"]} == {renamed}

killed_at = time.monotonic()
with server():
    print(f"a restart: {time.monotonic() - killed_at:.2f} s", flush=True)
    check(call(admin, "GET", f"{path}/worksheet"), plan, payroll, claims, medical_only)
