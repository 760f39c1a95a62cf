#!/usr/bin/env python3
"""Counts the wrong sheets that $PROGRAM prints for two wrong characters, in each size of alphabet.

It doesn't know which sizes are weak. For README.md's figures, run it in an empty folder with an
argument of 200, which is the number of days to draw.
"""
import itertools
import random
import sys

from support.model import VISIBLE_ASCII, message, printed
from support.program import save_agreement, tally

DAYS = int(sys.argv[1]) if len(sys.argv) > 1 else 20
TRIES_A_DAY = 2000
TOO_MANY = 40  # in 40,000 tries. The owner calls a size weak at 54
SHEARERS = [(f"S{at}", 35, 70) for at in range(8)]
rng = random.Random(11)


def typos_past_check(sent, alphabet):
    """Leaves out the tries that spoil the check, since decode is proved to refuse those."""
    size = len(alphabet)
    slips = [(at, alphabet[digit], (digit - right) * size**at % 8191)
             for at, right in enumerate(map(alphabet.index, sent))
             for digit in range(size) if digit != right]
    drawn = rng.choices(slips, k=3 * TRIES_A_DAY)
    pairs = ((a, b) for a, b in zip(drawn[::2], drawn[1::2]) if a[0] != b[0])
    for a, b in itertools.islice(pairs, TRIES_A_DAY):
        if a[2] + b[2] == 8191:
            typed = list(sent)
            typed[a[0]], typed[b[0]] = a[1], b[1]
            yield "".join(typed)


def try_size(size):
    """Returns whether encode gives a message, and the runs of decode that gave a wrong sheet."""
    crew = {"shearers": SHEARERS, "periods": 4, "change": 5, "alphabet": VISIBLE_ASCII[:size]}
    save_agreement(crew, length=200)

    runs = []
    for _ in range(DAYS):
        today = [[rng.randint(low, high) for _ in range(4)] for _, low, high in SHEARERS]
        for typed in typos_past_check(message(crew, today, None), crew["alphabet"]):
            runs.append(tally("decode", "crew", text=typed))

    is_sent = tally("encode", "crew", "-", text=printed(crew, today)).output != ""
    return is_sent, [run for run in runs if run.output != ""]


def main():
    unsafe = []
    for size in range(2, 95):
        is_sent, wrong = try_size(size)
        rate = len(wrong) * 40_000 / (DAYS * TRIES_A_DAY)
        print(f"{size} characters: {rate:.0f} wrong sheets in 40,000")
        if rate >= TOO_MANY and (is_sent or any("alphabet" not in run.errors for run in wrong)):
            unsafe.append(size)

    assert not unsafe, f"too many typos get through unnoticed with {unsafe} characters"


main()
