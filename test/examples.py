#!/usr/bin/env python3
"""Each of README.md's examples proves and releases, alone in a new program."""

from support.importers import expect, new_program, readme_examples, release, run

PRINTS = {
    "Building a table and looking addresses up": [
        "office", "10.128.0.0/9", "10.0.0.0/10", "10.128.0.0/9",
    ],
    "Prefixes with several records": ["AS1 or AS2", "AS3"],
    "The weekly job": None,  # It needs tables to run on, so weekly.py does that.
    "Limiting an overlay's work": ["10.128.0.0/9"],
}

examples = readme_examples()
expect(list(examples), list(PRINTS), "README.md's examples")
for title, (source, access) in examples.items():
    folder = new_program("example", source, access)
    program = release(folder)
    if PRINTS[title] is not None:
        expect(run(folder, program).splitlines(), PRINTS[title], title)
