#!/usr/bin/env python3
"""Runs README.md's example against the built server, and expects the CSV that it shows."""
import os
import re
import shutil
import subprocess
import tempfile
from pathlib import Path

from service import Service

README = (Path(__file__).resolve().parent.parent / "README.md").read_text(encoding="utf-8")


def block(language):
    (text,) = re.findall(f"^```{language}\n(.*?)^```$", README, re.MULTILINE | re.DOTALL)
    return text


def main():
    if not shutil.which("curl"):
        Path(os.environ["SKIP_FILE"]).write_text("The example needs curl.")
        return

    with Service(os.environ["PROGRAM"]) as service, tempfile.TemporaryDirectory() as folder:
        example = block("sh").replace(":8080/", f":{service.port}/")
        printed = subprocess.check_output(["sh", "-e", "-c", example], cwd=folder, text=True)
        assert '"error"' not in printed and '"gaps":[{"first":5,"last":6}]' in printed, printed
        assert Path(folder, "render.csv").read_text() == block("csv")


main()
