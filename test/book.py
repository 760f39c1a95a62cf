#!/usr/bin/env python3
"""Compares $PROGRAM's book with a plain model, which knows what the crew meant by each text."""
import collections
import os
import re
import subprocess

from format import (ABSENT, VISIBLE_ASCII, WEAK_SIZES, date_of, draw_crew, draw_next_day,
                    draw_sheet, draw_start, message, rng, save_agreement, sheet_check)

Sheet = collections.namedtuple("Sheet", "day rows")
Line = collections.namedtuple("Line", "text sheet base")  # a blank or damaged one has no sheet


def sent(crew, sheet, base=None):
    rows, day = (base.rows, base.day) if base else (None, None)
    return Line(message(crew, sheet.rows, rows, sheet.day, day), sheet, base)


def is_read(line, log):
    if line.base is None:
        return line.sheet is not None
    passing = [other.sheet for other in log
               if other.sheet and other.sheet.day == line.base.day
               and sheet_check(other.sheet.rows) == sheet_check(line.base.rows)
               and is_read(other, log)]
    return passing != [] and all(sheet == line.base for sheet in passing)


def added(rows):
    counts = [cell for row in rows for cell in row if cell != ABSENT]
    return sum(counts) if counts else ABSENT


def book_text(crew, counted):
    names = [name for name, _, _ in crew["shearers"]]
    lines = []
    for day in range(max(counted) + 1):
        tallies = "missing"
        if day in counted:
            tallies = ", ".join(f"{name} {added([row])}" for name, row in zip(names, counted[day]))
            tallies += f" = {added(counted[day])}"
        lines.append(f"{date_of(crew, day)}: {tallies}")
    for at, name in enumerate(names):
        lines.append(f"{name}: {added(rows[at] for rows in counted.values())}")
    total = added(row for rows in counted.values() for row in rows)
    lines.append(f"# total: {total}, days missing: {max(counted) + 1 - len(counted)}")
    return "".join(line + "\n" for line in lines)


def model(crew, log, keep):
    """Returns the exit code, the output, and the dates in the error for each line that's named."""
    texts = {number: line for number, line in enumerate(log, 1) if line.text.strip()}
    read = {number: line.sheet for number, line in texts.items() if is_read(line, log)}
    kept = [read[number] for number in keep if number in read]
    if set(keep) - set(texts) or any(a.day == b.day and a != b for a in kept for b in kept):
        return 2, "", {}

    named = {}
    for number, line in texts.items():
        if number not in read:
            named[number] = [str(date_of(crew, line.base.day))] if line.base else []
        elif all(sheet.day != line.sheet.day for sheet in kept):
            if any(sheet.day == line.sheet.day and sheet != line.sheet for sheet in read.values()):
                named[number] = [str(date_of(crew, line.sheet.day))]
    if named or not texts:
        return 1, "", named
    return 0, book_text(crew, dict([*read.values(), *kept])), {}


def book(crew, log, keep):
    command = [os.environ["PROGRAM"], "book", "crew", *(f"--keep={number}" for number in keep)]
    text = "".join(line.text + rng.choice(["\n", "\r\n"]) for line in log)
    run = subprocess.run(command, input=text.encode(), capture_output=True)
    errors = run.stderr.decode()
    assert ("warning" in errors) == (run.returncode == 0 and len(crew["alphabet"]) in WEAK_SIZES)
    named = {int(number): re.findall(r"\d{4}-\d\d-\d\d", reason)
             for number, reason in re.findall(r"line (\d+): (.*)", errors)}
    return run.returncode, run.stdout.decode(), named


def with_first_cell(sheet, cell):
    return Sheet(sheet.day, [[cell, *sheet.rows[0][1:]], *sheet.rows[1:]])


def draw_log(crew):
    """Some texts are lost, corrected, sent both ways, damaged or blank."""
    log, sheets = [], []
    for day in sorted(rng.sample([0, 1, 2, 3, 4, 59, 200, 364, 365], rng.randint(0, 6))):
        earlier = list(sheets)
        for _ in range(rng.choice([1, 1, 1, 1, 2, 3])):
            sheet = Sheet(day, draw_sheet(crew))
            if rng.random() < 0.05:  # These two have the same check.
                sheet = with_first_cell(sheet, ABSENT)
                log += [sent(crew, sheet), sent(crew, with_first_cell(sheet, 8190))]
            sheets.append(sheet)
            for _ in range(rng.choice([0] + [1] * 10 + [2] * 5)):
                log.append(sent(crew, sheet, rng.choice([None, *earlier])))

    if log and rng.random() < 0.1:
        log.append(Line(rng.choice(log).text[:-1], None, None))
    log += [Line(blank, None, None) for blank in ["", " \t"] if rng.random() < 0.3]
    return rng.sample(log, len(log))


def draw_keep(log):
    one_a_day = {line.sheet.day: number for number, line in enumerate(log, 1) if line.sheet}
    keep = [number for number in one_a_day.values() if rng.random() < 0.8]
    return keep + [rng.randint(0, len(log) + 1)] * (rng.random() < 0.2)


def compare(crew):
    save_agreement(crew)
    log = draw_log(crew)
    keep = draw_keep(log)
    answer = book(crew, log, keep)
    assert answer == model(crew, log, keep), (crew, log, keep, answer)

    if answer[0] != 2:
        again = [line for line in log for _ in range(rng.randint(1, 3))]
        rng.shuffle(again)
        same_sheets = [again.index(log[number - 1]) + 1 for number in keep]
        assert book(crew, again, same_sheets)[:2] == answer[:2], (crew, log, again, keep)
    return answer[0]


def whole_year():
    """Each day needs the one before it, and they all arrive backwards, a hundred times over."""
    crew = {"shearers": [(f"S{at}", 15, 80) for at in range(12)], "periods": 4, "change": 6,
            "alphabet": VISIBLE_ASCII, "start": draw_start()}
    save_agreement(crew)
    sheets = [Sheet(0, draw_sheet(crew))]
    for day in range(1, 366):
        sheets.append(Sheet(day, draw_next_day(crew, sheets[-1].rows)))
    log = [sent(crew, sheet, base) for sheet, base in zip(sheets, [None, *sheets])]
    assert book(crew, log[::-1] * 100, []) == (0, book_text(crew, dict(sheets)), {})


codes = collections.Counter(compare({**draw_crew(), "start": draw_start()}) for _ in range(400))
print(f"the exit codes of 400 logs were {dict(codes)}")
assert all(codes[code] >= 20 for code in [0, 1, 2])
whole_year()
