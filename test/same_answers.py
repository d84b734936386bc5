#!/usr/bin/env python3
"""Checks that the built program prints just what it printed before it was tuned.

The digests are from that plain build. Take new ones only if the output is meant to change.
"""
import hashlib

import harness

# The arguments for valley.py, and the digests of `plan` and of `kinship`.
CASES = [
    ((6, 300, 20, 1), "b7eecc99f3942571", "f15d600ed49d24a1"),
    ((6, 300, 20, 2), "bb977c56db4846b0", "07fb13bd9349eaf7"),
    ((6, 300, 20, 3), "a54117560f3a0339", "42bc96b95f5b138f"),
    ((6, 300, 20, 4), "090d49e8228d49b9", "ab19656783eadfa2"),
    ((6, 300, 20, 5), "92c0b2ea059a2a22", "67131a2bf8e7d1cc"),
    ((40, 600, 40, 1), "e4344b9a90f1deb7", "e15597f99d847fc9"),
]

for sizes, *digests in CASES:
    harness.write_valley(*sizes)
    for command, digest in zip(["plan", "kinship"], digests):
        printed = harness.output_of(command, text=False)
        assert hashlib.sha256(printed).hexdigest()[:16] == digest, (sizes, command)
