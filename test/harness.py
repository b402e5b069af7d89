"""Writes a program and a table to the working folder, and runs the built tool on them."""
import os
import resource
import subprocess
from typing import NamedTuple

PROGRAM = os.environ["PROGRAM"]
FULL_SIZE = 65_536  # The most words that an image may have.

# In the order of their bits, with an instruction that uses each.
FEATURES = ("mul div sat minmax rot crc battery solar generator relay fan display can rs485 wifi "
            "clock").split()
USES = [f"{name} r3, r3, 5" for name in "mul div sadd min rol crc".split()]
USES += [f"out r3, {device}, 0" for device in FEATURES[6:]]


class Outcome(NamedTuple):
    output: str
    seconds: float  # Of the processor's time, since other scripts run alongside.

    def sections(self):
        """Returns the lines of each part of a report, without its heading."""
        return [part.splitlines()[1:] for part in self.output.split("\n\n")]

    def verdicts(self):
        return [tuple(line.split()[:2]) for line in self.sections()[0]]


def prepare(source, models):
    """Assembles source in which ; may part the lines, and writes a table of names and features.

    Returns the number of words in the image.
    """
    with open("source", "w") as file:
        file.write(source.replace(";", "\n"))
    with open("models", "w") as file:
        file.writelines(f"{name}: {' '.join(features)}\n" for name, features in models.items())
    with open("image", "wb") as file:
        subprocess.run([PROGRAM, "assemble", "source"], stdout=file, check=True)
    return os.path.getsize("image") / 4


def run(command, exit_code, timeout=None):
    """Runs a command on what was last prepared, and checks its exit code."""
    before = resource.getrusage(resource.RUSAGE_CHILDREN).ru_utime
    result = subprocess.run([PROGRAM, command, "image", "models"],
                            capture_output=True, text=True, timeout=timeout)
    seconds = resource.getrusage(resource.RUSAGE_CHILDREN).ru_utime - before
    assert result.returncode == exit_code, result.stdout[:200] + result.stderr
    return Outcome(result.stdout, seconds)
