"""Makes new programs that import this package, as a user would.

A release proves the package's claims for just the code that the program reaches, so a proof that
passes in this project can fail in a program that uses less of it.
"""

import atexit
import re
import shutil
import subprocess
import sys
import tempfile
from pathlib import Path

PACKAGE = Path(__file__).resolve().parents[2]


def expect(found, wanted, what):
    if found != wanted:
        sys.exit(f"{what}: expected {wanted!r}, but found {found!r}")


def run(folder, *command):
    """Returns what the command printed. It has to succeed."""
    done = subprocess.run(command, cwd=folder, capture_output=True, text=True)
    if done.returncode != 0:
        words = " ".join(map(str, command))
        sys.exit(f"{folder.name}: `{words}` exited with {done.returncode}\n{done.stdout}{done.stderr}")
    return done.stdout


def new_program(name, source, access):
    """Returns the folder of a program with just this source, and these lines in its limits."""
    scratch = Path(tempfile.mkdtemp())
    atexit.register(shutil.rmtree, scratch)
    run(scratch, "stet", "new", name, "tool", "empty")
    folder = scratch / name
    (folder / "src/main.stet").write_text(source)
    with open(folder / "package.stet", "a") as limits:
        limits.writelines(f"  {line}\n" for line in access)
    run(folder, "stet", "add", PACKAGE, "local/netlabels")
    return folder


def release(folder):
    """Proves and releases a program, and returns what was built."""
    run(folder, "stet", "prove")
    run(folder, "stet", "release")
    return folder / "out/main"


def readme_examples():
    """Maps the title of each section that has an example to its source, and the access it names."""
    examples = {}
    for section in re.split(r"^#+ ", (PACKAGE / "README.md").read_text(), flags=re.M):
        sources = re.findall(r"^```stet\n(.*?)^```", section, flags=re.M | re.S)
        if sources:
            [source] = sources
            examples[section.splitlines()[0]] = (source, re.findall(r"`(may [^`]+)`", section))
    return examples


def expect_each_call(owner, sources):
    """Fails if this type of the package's has a call that none of the sources makes."""
    core = "".join(path.read_text() for path in (PACKAGE / "core").glob("*.stet"))
    calls = re.findall(rf"^pub fn {owner}\.(\w+)", core, flags=re.M)
    untried = [call for call in calls if f".{call}(" not in "".join(sources)]
    expect(untried, [], f"{owner}'s calls that have no program")
