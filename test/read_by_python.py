#!/usr/bin/env python3
# The proof of an expression's text rests on core/python.stet, and leaves out names that aren't
# single words. This has the real Python read text with names of every kind and numbers of any size.
import random
import subprocess
import types

rng = random.Random(1)


def between(low, high, step=1):
    low, high = -(-low // step), high // step
    return step * rng.choice([low, high, rng.randint(low, high), rng.randint(low, high)])


# Values for the unknowns of tests/random_texts.stet.
def assignment():
    width, start = between(1, 300), between(-9, 9)
    return {
        "width": width,
        "row_2": between(0, width - 1),
        "höhe": between(0, 4096, 8),
        "huge": between(-2**63, 2**63 - 1),
        "block": types.SimpleNamespace(x=between(-20, -1)),
        "shape": [between(1, 2**40)],
        "start": start,
        "end": start + between(0, 9),
        "k": -between(-width, width * width, 3),
        "wide": rng.random() < 0.5,
    }


assignments = [assignment() for _ in range(20)]
command = ["stet", "run", "tests/random_texts.stet"]
lines = subprocess.check_output(command, encoding="utf-8").splitlines()
assert len(lines) > 3000, len(lines)
for line in lines:
    text, source = (compile(part, "line", "eval") for part in line.split("\t"))
    for values in assignments:
        assert eval(text, dict(values)) == eval(source, dict(values)), (line, values)
