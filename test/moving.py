#!/usr/bin/env python3
"""Checks that a table moves in the same way in another project as it does here."""

from importer import as_importer, new_project

with new_project() as project:
    for name in ("tests/helpers.tests", "tests/moves.tests"):
        project.write(name, as_importer(name))
    project.run("stet test tests/moves.tests")
