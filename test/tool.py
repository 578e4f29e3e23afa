"""Runs the built program for the scripts in this folder, each of which starts in an empty folder."""
import os
import subprocess
from pathlib import Path


def example(name):
    return (Path(__file__).resolve().parent.parent / "examples" / name).read_text()


SEMI = example("semi.vehicle")
DRAWBAR = example("drawbar.vehicle")


def run(drawing, *options, vehicle=SEMI, exit_code=0):
    """Runs $PROGRAM on these two texts, and checks its exit code.

    Returns the report, or the message if the input is refused.
    """
    Path("vehicle").write_text(vehicle)
    Path("farm").write_text(drawing)
    ran = subprocess.run([os.environ["PROGRAM"], "vehicle", "farm", *options], capture_output=True, text=True)
    assert ran.returncode == exit_code, ran.stdout + ran.stderr
    assert (ran.stdout if exit_code == 2 else ran.stderr) == "", ran.stdout + ran.stderr
    return ran.stderr if exit_code == 2 else ran.stdout
