#!/usr/bin/env python3
"""Breaks the Python module in a copy of the built program, which then has to exit with 4."""
import os
import shutil
import subprocess
from pathlib import Path

built = Path(os.environ["PROGRAM"])
program = shutil.copy(built, ".")
shipped = Path(shutil.copytree(f"{built}.foreign", f"{built.name}.foreign", symlinks=True))
[module] = shipped.rglob("cutting_room.py")
shutil.rmtree(module.parent / "__pycache__", ignore_errors=True)
working_source = module.read_text()


def run_with(extra_source):
    module.write_text(f"{working_source}\nimport os, sys\n{extra_source}\n")
    order = "kind,name,amount\ncolor,Navy,5\nsize,M,1\n"
    return subprocess.run([program], input=order, capture_output=True, text=True, timeout=60)


def expect_failure(extra_source, reason):
    result = run_with(extra_source)
    assert (result.returncode, result.stdout) == (4, ""), (extra_source, result)
    last_line = result.stderr.splitlines()[-1]
    assert last_line == f"breakdown: the factory's module failed: {reason}", (extra_source, result)


assert run_with("").returncode == 0

NO_TABLE = "it stopped, or its answer isn't a table of whole pieces"
for function in ["breakdown", "with_allowance"]:
    for body, reason in [
        ("raise ValueError('no cloth')", "ValueError: no cloth"),
        ("return [[5, 5]]", "its table doesn't have one cell for each color and size"),
        ("return [[-1]]", NO_TABLE),
        ("return [[5.5]]", NO_TABLE),
        ("sys.exit(1)", NO_TABLE),
        ("os._exit(0)", NO_TABLE),
    ]:
        expect_failure(f"def {function}(*_): {body}", reason)

# This one is raised as the module loads.
expect_failure("raise ValueError('no cloth')", "ValueError: no cloth")
