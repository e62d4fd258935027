#!/usr/bin/env python3
# Runs README.md's first example, which has to print what's shown there, and checks the others.
import re
import subprocess
from pathlib import Path

README = Path("README.md").read_text()


def blocks(language):
    return re.findall(f"^```{language}\n(.*?)^```$", README, re.MULTILINE | re.DOTALL)


def stet(command, file, example):
    file.write_text(example.replace("desk/option_chain", "option_chain"))
    done = subprocess.run(["stet", command, file], capture_output=True, text=True)
    assert done.returncode == 0, done.stdout + done.stderr
    return done.stdout


program, tests = Path("tmp/readme_example.stet"), Path("tmp/readme_example.tests")
program.parent.mkdir(exist_ok=True)
first, feed, test_of_feed, *others = blocks("stet")
try:
    printed = stet("run", program, first)
    assert [printed] == blocks("text"), printed
    for example in others + [feed]:
        stet("check", program, example)

    stet("test", tests, test_of_feed)
finally:
    program.unlink(missing_ok=True)
    tests.unlink(missing_ok=True)
