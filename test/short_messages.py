#!/usr/bin/env python3
"""Checks that $PROGRAM's messages are short, over a hundred days and for its largest sheets."""
import math
import random

from support.model import VISIBLE_ASCII
from support.program import save, save_agreement, tally

rng = random.Random(1)


def output_of(*arguments, text):
    run = tally(*arguments, text=text)
    assert run.code == 0, (arguments, text, run)
    return run.output


def agree(shearers, periods, low, high, length):
    crew = {"shearers": [(f"S{at}", low, high) for at in range(shearers)], "periods": periods,
            "change": 6, "alphabet": VISIBLE_ASCII}
    save_agreement(crew, length)


def text_of(rows):
    return "".join(f"S{at}: {' '.join(map(str, row))}\n" for at, row in enumerate(rows))


def counts_in(printed):
    lines = [line for line in printed.splitlines() if not line.startswith("#")]
    return "".join(line.split(" = ")[0] + "\n" for line in lines)


def cell_near(pace):
    if rng.random() < 0.04:
        return rng.choice(["-", "-", 0, 0, 7, 95, 2**63 - 1])
    return pace + rng.randint(-2, 2)


def hundred_days():
    """The office has only what it decoded, and one message in five is lost."""
    agree(12, 4, 15, 80, 160)
    paces = [rng.randint(25, 70) for _ in range(12)]
    confirmation = []
    sent = by_counts = 0
    save("office", text_of([["-"] * 4] * 12))
    for _ in range(100):
        rows = [["-"] * 4 if rng.random() < 0.05 else [cell_near(pace) for _ in range(4)]
                for pace in paces]
        today = text_of(rows)
        message = output_of("encode", "crew", "-", *confirmation, text=today)
        plain = output_of("encode", "crew", "-", text=today)
        assert len(message) <= len(plain)
        sent += len(message) - 1
        by_counts += len(plain) - 1

        save("camp", today)
        confirmation = []
        if rng.random() < 0.8:
            received = output_of("decode", "crew", "--yesterday", "office", text=message)
            assert counts_in(received) == today
            save("office", received)
            confirmation = ["--yesterday", "camp", "--arrived"]

    print(f"a hundred days took {sent} characters, against {by_counts} by counts alone")
    assert sent < 0.9 * by_counts


def fullest_sheet(shearers, periods, high, length):
    """The last of all the sheets has the longest message, and it wastes no room."""
    agree(shearers, periods, 0, high, length)
    today = text_of([[high] * periods] * shearers)
    message = output_of("encode", "crew", "-", text=today)
    assert counts_in(output_of("decode", "crew", text=message)) == today

    # Beside the counts, there's the check, the flag for the kind, and three empty sets of marks.
    numbers = (high + 1) ** (shearers * periods) * 8191 * 2**4
    assert len(message) - 1 <= math.ceil(math.log(numbers, len(VISIBLE_ASCII)))


hundred_days()
fullest_sheet(40, 4, 80, 160)
fullest_sheet(20, 5, 999, 160)
fullest_sheet(60, 5, 60, 480)
fullest_sheet(1, 999, 1, 160)
