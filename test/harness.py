"""What the scripts share. With no #! line, this isn't run as one of them."""
import contextlib
import os
import subprocess
import tempfile

PROGRAM = os.path.abspath(os.environ["PROGRAM"])


def inspect(*arguments, **settings):
    """Returns the program's exit code and output. `settings` are those of subprocess.run."""
    result = subprocess.run([PROGRAM, *arguments], stdout=subprocess.PIPE, timeout=120, **settings)
    return result.returncode, os.fsdecode(result.stdout)


def save(name, data):
    os.makedirs(os.path.dirname(name) or ".", exist_ok=True)
    with open(name, "wb") as file:
        file.write(data)
    return name


def run_checks(*checks):
    """Runs each in an empty folder of its own."""
    for check in checks:
        with tempfile.TemporaryDirectory() as folder, contextlib.chdir(folder):
            check()
