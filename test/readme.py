#!/usr/bin/env python3
"""Runs README.md's example as it's shown, but on this test's port, and expects the mods in its comments."""
import os, pathlib, re, subprocess
from harness import server

readme = (pathlib.Path(__file__).parent.parent / "README.md").read_text("utf-8")
name, password = re.search(r"ADMIN_NAME=(\S+) ADMIN_PASSWORD='(.*)' tmp/main", readme).groups()
example = re.search(r"```sh\n(.*?)```", readme, re.DOTALL)[1]
mods = re.findall(r"field mod +# (\S+)", example)
assert mods and example.startswith("URL=http://127.0.0.1:8080\n")

with server({"name": name, "password": password}):
    script = example.replace(":8080", ":" + os.environ["PORT"], 1)
    lines = subprocess.check_output(["sh", "-e", "-c", script], encoding="utf-8", timeout=60).splitlines()

assert lines[:len(mods)] == mods, lines
assert lines[-2].startswith("Years without payroll,,none,"), lines
assert lines[-1].startswith(f"Experience mod,,{mods[-1]},"), lines
