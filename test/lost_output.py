#!/usr/bin/env python3
"""Checks that a report, a list or an image that wasn't written never ends with exit code 0."""
import os
import signal
import subprocess

from harness import PROGRAM, prepare

prepare("halt", {"a": []})
for arguments in [["check", "image", "models"], ["targets", "image", "models"], ["assemble", "source"]]:
    with open("source") as unwritable:
        result = subprocess.run([PROGRAM, *arguments], stdout=unwritable, stderr=subprocess.PIPE)
    assert result.returncode == 3, result
    assert result.stderr.startswith(b"canrun: output was lost: "), result

    reader, writer = os.pipe()
    os.close(reader)
    assert subprocess.run([PROGRAM, *arguments], stdout=writer).returncode == -signal.SIGPIPE
