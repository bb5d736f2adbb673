"""Helps the scripts draw pictures with the built program, and measure them in Chromium."""
import html
import json
import os
import re
import shutil
import subprocess
import sys
from pathlib import Path


def skip(reason):
    Path(os.environ["SKIP_FILE"]).write_text(reason)
    sys.exit(0)


def draw(board, *options):
    Path("board.txt").write_text(board, encoding="utf-8")
    return subprocess.check_output([os.environ["PROGRAM"], "board.txt", *options], encoding="utf-8")


def measure(pictures, script):
    """Returns the JSON that the script writes in its <pre id=found>."""
    browser = shutil.which("chromium") or skip("Chromium isn't installed")
    Path("page.html").write_text("<meta charset=utf-8>" + "".join(pictures) + script, "utf-8")
    command = [browser, "--headless", "--user-data-dir=profile", "--dump-dom", "page.html"]
    if os.geteuid() == 0:
        command.append("--no-sandbox")  # Chromium has no sandbox for root.
    page = subprocess.run(command, capture_output=True, check=True, encoding="utf-8", timeout=120)
    return json.loads(html.unescape(re.search('<pre id="found">(.*)</pre>', page.stdout)[1]))
