#!/usr/bin/env python3
"""Runs the examples in README.md with the built program, $PROGRAM, and checks what they show."""
import pathlib
import re
import subprocess
import textwrap

top = pathlib.Path(__file__).resolve().parent.parent
readme = (top / "README.md").read_text()
blocks = [textwrap.dedent(block) for block in re.findall(r"(?m)(?:^\n?    .*\n)+", readme)]
recipe, first_commands, plan, second_command, opening = (block.lstrip("\n") for block in blocks[:5])


def run(commands):
    command = commands.splitlines()[-1].replace("tmp/main", '"$PROGRAM"')
    done = subprocess.run(command, shell=True, cwd=top, capture_output=True, text=True)
    return done.returncode, done.stdout


assert recipe == (top / "examples/carrots.recipe").read_text()
assert run(first_commands) == (0, plan)
exit_code, printed = run(second_command)
assert exit_code == 1 and printed.startswith(opening)
