"""A project that adds the package, for the scripts to share. This file isn't a script itself.

An importer's release proves the package's guards again for its own types, by other rules than a
program in this folder does. So the project is made outside this one.
"""

import contextlib
import os
import subprocess
import sys
import tempfile
from pathlib import Path


class Project:
    def __init__(self, folder):
        self.folder = folder

    def write(self, name, code):
        path = self.folder / name
        path.parent.mkdir(exist_ok=True)
        path.write_text(code)

    def write_main(self, code):
        self.write("src/main.stet", code)

    def write_measuring_main(self, code):
        """Writes a program that imports ./measure, and lets it read its own memory figures."""
        self.write("src/measure.stet", as_importer("tests/memory/measure.stet"))
        self.write_main(code)
        self.run("stet needs src/main.stet --fix")

    def attempt(self, command):
        """Runs a command in the project, and returns how it ended."""
        return subprocess.run(command.split(), cwd=self.folder, text=True, capture_output=True)

    def run(self, command, prints=None):
        """Like `attempt`, but ends the script if the command fails, or prints anything else."""
        ended = self.attempt(command)
        if ended.returncode != 0:
            sys.exit(f"failed: {command}\n{ended.stdout}{ended.stderr}")
        if prints is not None and ended.stdout != prints:
            sys.exit(f"failed: `{command}` printed\n{ended.stdout}and should print\n{prints}")
        return ended


@contextlib.contextmanager
def new_project():
    """Makes an empty project, and adds the package to it as README.md says to."""
    with tempfile.TemporaryDirectory() as parent:
        folder = Path(parent) / "app"
        subprocess.run(["stet", "new", folder, "tool", "empty"], check=True)
        subprocess.run(["stet", "add", Path.cwd(), "flight/ticksort"], cwd=folder, check=True)
        (folder / "src/main.tests").unlink(missing_ok=True)
        yield Project(folder)


def as_importer(path):
    """Returns one of this folder's files, with the package named as an importer names it."""
    return Path(path).read_text().replace("import ticksort", "import flight/ticksort")


def skip_unless_memory_can_be_measured():
    if not Path("/proc/self/smaps_rollup").exists():
        Path(os.environ["SKIP_FILE"]).write_text("measuring resident memory needs Linux")
        sys.exit()
