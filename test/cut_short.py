#!/usr/bin/env python3
"""Cuts sheets short, and checks that $PROGRAM never sends other counts without a warning."""
import collections

from support.draws import draw_crew, draw_sheet, draw_start, rng
from support.model import ABSENT, VISIBLE_ASCII, date_lines, message
from support.program import save_agreement, tally


def written(crew, rows, day):
    """Returns each character of a handwritten sheet, and whether it's a digit of a count."""
    def other(text):
        return [(character, False) for character in text]

    def row_line(name, row):
        line = other(f"{name}:")
        for cell in row:
            line += other(rng.choice(" \t")) + [(mark, cell != ABSENT) for mark in str(cell)]
        total = sum(cell for cell in row if cell != ABSENT)
        return line + other(rng.choice(["", "", " ", f" = {total}"]))

    lines = [row_line(name, row) for (name, _, _), row in zip(crew["shearers"], rows)]
    lines += [other(line.strip()) for line in date_lines(crew, day) + ["# Al: 1 2"]]
    rng.shuffle(lines)
    text, ending = other(rng.choice(["", "\ufeff"])), other(rng.choice(["\n", "\r\n"]))
    for line in lines:
        text += other(rng.choice(["", " "])) + line + ending
    return text


def try_cuts(crew, day):
    save_agreement(crew)
    rows = draw_sheet(crew)
    whole, meant = written(crew, rows, day), message(crew, rows, None, day) + "\n"
    for size in range(max(len(whole) - 20, 1), len(whole) + 1):
        text = "".join(character for character, _ in whole[:size])
        run = tally("encode", "crew", "-", text=text)
        is_warned = "cut short" in run.errors
        if run.code != 0:
            assert run.code == 2 and not is_warned and size < len(whole), (crew, text, run)
            yield "refused"
            continue

        assert is_warned or run.output == meant, (crew, text, run)
        assert is_warned == whole[size - 1][1], (crew, text, run)
        last_line = text.removeprefix("\ufeff").split("\n")[-1]
        assert f'"{last_line}"' in run.errors if is_warned else run.errors == "", (crew, text, run)
        yield "warned" if is_warned else "sent"


outcomes = collections.Counter()
for _ in range(100):
    crew = {**draw_crew(), "alphabet": VISIBLE_ASCII}
    crew["shearers"] = crew["shearers"][:2]
    if rng.random() < 0.5:
        outcomes.update(try_cuts({**crew, "start": draw_start()}, rng.randint(0, 365)))
    else:  # With no start, this is a name like any other.
        crew["shearers"].append(("date", 0, 40))
        outcomes.update(try_cuts(crew, None))

print(f"the cut sheets were {dict(outcomes)}")
assert all(outcomes[outcome] >= 50 for outcome in ["refused", "warned", "sent"])
