#!/usr/bin/env python3
"""Checks that a release frees a table where it's told to. test/memory.sh tries an optimized build.

Stet's rules would let a build free it sooner, so this has to be measured.
"""

from importer import as_importer, new_project, skip_unless_memory_can_be_measured

skip_unless_memory_can_be_measured()
with new_project() as project:
    project.write_measuring_main(as_importer("tests/memory/late_drop.stet"))
    project.run("stet release")
    project.run("out/main")
