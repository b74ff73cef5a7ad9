#!/usr/bin/env python3
"""Runs README.md's example on the built server, and looks for what its comments promise."""
import os
import pathlib
import re
import secrets
import subprocess

readme = (pathlib.Path(__file__).resolve().parent.parent / "README.md").read_text()
example = re.search(r"```sh\n(.*?)```", readme, re.DOTALL)[1]
promises = re.findall(r'# ("\w+":\S+)$', example, re.MULTILINE)
settings = {**os.environ, "ADMIN_TOKEN": secrets.token_hex(16)}

with open("server.log", "w") as log:
    server = subprocess.Popen([os.environ["PROGRAM"]], env=settings, stderr=log)
try:
    wait_until_up = ["curl", "-sf", "--retry", "60", "--retry-delay", "1", "--retry-connrefused"]
    subprocess.check_output([*wait_until_up, os.environ["URL"] + "/healthz"])
    printed = subprocess.check_output(["sh", "-ec", example], env=settings, text=True)
finally:
    server.terminate()
    server.wait()

assert '"error"' not in printed, printed
assert promises[-1] == '"kind":"closed"', promises
assert re.search(".*".join(map(re.escape, promises)), printed, re.DOTALL), printed
