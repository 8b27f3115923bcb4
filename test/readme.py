#!/usr/bin/env python3
"""Runs README.md's example against the built server, and checks that it prints what's shown."""
import os
import re
import subprocess
import tempfile
import time
from pathlib import Path

readme = (Path(__file__).parent.parent / "README.md").read_text()
[_, example, shown] = re.findall(r"```\w+\n(.*?)```", readme, re.DOTALL)
port = os.environ["PORT"]

with tempfile.TemporaryDirectory() as folder:
    log = Path(folder) / "server.log"
    with log.open("w") as output, subprocess.Popen(
        [os.environ["PROGRAM"]],
        env={**os.environ, "SMTP": "log"},
        stdout=output,
        stderr=subprocess.STDOUT,
    ) as server:
        try:
            deadline = time.monotonic() + 60
            while f"ready {port}" not in log.read_text():
                assert time.monotonic() < deadline, log.read_text()
                time.sleep(0.1)
            command = ["sh", "-c", example.replace(":8080", f":{port}")]
            printed = subprocess.check_output(command, cwd=folder, text=True, timeout=120)
        finally:
            server.terminate()

assert printed == shown, printed
