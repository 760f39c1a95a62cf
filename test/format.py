#!/usr/bin/env python3
"""Compares the built program, $PROGRAM, with a plain model of the message format.

Both ends may hold different copies of the program, so the model mustn't change to suit it. It goes
from the text of the files to the text that's printed, and counts sheets by the usual table.
"""
import datetime
import itertools
import os
import random
import subprocess

VISIBLE_ASCII = "".join(map(chr, range(33, 127)))
NAMES = ["Al", "Al B", "al", "Hēmi", "O'Neil", "No. 7", "7", "-", "a=b", "x#", "total", "1..2"]
ABSENT = "-"
WEAK_SIZES = [2, 4, 6, 8, 16, 32, 64, 90, 91]
rng = random.Random(5)


def place(digits, tops):
    """How many lists have a smaller total, the same total, and the same but an earlier place."""
    total = sum(digits)
    ways, position, rest = [1] + [0] * total, 0, 0
    for digit, top in reversed(list(zip(digits, tops))):
        rest += digit
        position += sum(ways[rest - smaller] for smaller in range(digit))
        sums = [0, *itertools.accumulate(ways)]
        ways = [sums[t + 1] - sums[max(t - top, 0)] for t in range(total + 1)]
    return sum(ways[:total]), ways[total], position


def unlimited(value):
    """Like `marks` and `escape`, this gives a list of (digit, radix) fields, the lowest first."""
    bits = (value + 1).bit_length() - 1
    return [(1, 2)] * bits + [(0, 2), (value + 1 - 2**bits, 2**bits)]


def marks(flags):
    _, peers, position = place(flags, [1] * len(flags))
    return unlimited(sum(flags)) + [(position, peers)]


def escape(count, low, high):
    side = [(count < low, 2)] if low > 0 else []
    return side + ([(count, low)] if count < low else unlimited(count - high - 1))


def check(values):
    return sum(value * 3041**at for at, value in enumerate(reversed([1, *values]))) % 8191, 8191


def agreement_check(crew):
    values = [crew["periods"], crew["change"], len(crew["alphabet"]), *crew["alphabet"].encode()]
    for name, low, high in crew["shearers"]:
        values += [len(name.encode()), *name.encode(), low, high]
    if "start" in crew:
        values.append(int(crew["start"].strftime("%Y%m%d")))
    return check(values)


def sheet_check(rows):
    return check(0 if cell == ABSENT else cell + 1 for row in rows for cell in row)


def window(low, high, before, change):
    """The counts that aren't escaped, in the order of their digits."""
    counts = list(range(low, high + 1))
    if before not in counts:
        return counts
    near = [count for count in counts if abs(count - before) <= change]
    return sorted(near, key=lambda count: abs(count - before))


def is_away(row):
    return set(row) == {ABSENT}


def message(crew, today, yesterday, day=None, earlier_day=None):
    """The days are today's and yesterday's, if the crew has a start."""
    fields = [agreement_check(crew)]
    if day is not None:
        fields.append((day, 366))
    fields.append((yesterday is not None, 2))
    if yesterday is not None:
        fields.append(sheet_check(yesterday))
        if day is not None:
            fields.append((earlier_day, day))
    base = yesterday or [[None] * crew["periods"]] * len(today)

    cells = [(cell, window(low, high, before, crew["change"]))
             for (_, low, high), row, earlier in zip(crew["shearers"], today, base)
             if not is_away(row) for cell, before in zip(row, earlier)]
    counts = [(cell, expected) for cell, expected in cells if cell != ABSENT]
    fields += marks([is_away(row) != is_away(earlier) for row, earlier in zip(today, base)])
    fields += marks([cell == ABSENT for cell, _ in cells])
    fields += marks([count not in expected for count, expected in counts])

    digits, tops = [], []
    for count, expected in counts:
        if count in expected:
            digits.append(expected.index(count))
            tops.append(len(expected) - 1)
        else:
            fields += escape(count, min(expected), max(expected))

    smaller, _, position = place(digits, tops)
    number = smaller + position
    for digit, radix in reversed(fields):
        number = number * radix + digit

    text, number = "", number + 1
    while number > 0:
        number, digit = divmod(number - 1, len(crew["alphabet"]))
        text += crew["alphabet"][digit]
    return text


def date_of(crew, day):
    return crew["start"] + datetime.timedelta(days=day)


def date_lines(crew, day):
    return [] if day is None else [f"date: {date_of(crew, day)}\n"]


def printed(crew, rows, day=None):
    def total(cells):
        return sum(cell for cell in cells if cell != ABSENT)

    def line(name, row):
        ending = "" if is_away(row) else f" = {total(row)}"
        return f"{name}: {' '.join(map(str, row))}{ending}\n"

    lines = date_lines(crew, day)
    lines += [line(name, row) for (name, _, _), row in zip(crew["shearers"], rows)]
    return "".join(lines) + line("# total", [total(period) for period in zip(*rows)])


def handwritten(crew, rows, day):
    """The sheet as a person might write it: in any order, with comments and uneven spacing."""
    def gap():
        return rng.choice([" ", "  ", "\t"])

    def word(cell):
        return cell if cell == ABSENT else str(cell).zfill(rng.choice([1, 1, 3]))

    lines = [f"{gap()}{name}:{gap().join(map(word, row))}{gap()}"
             for (name, _, _), row in zip(crew["shearers"], rows)] + ["", "# Al: 1 2"]
    lines += [gap() + line.strip() for line in date_lines(crew, day)]
    rng.shuffle(lines)
    return rng.choice(["", "\ufeff"]) + rng.choice(["\n", "\r\n"]).join(lines)


def draw_crew():
    def shearer(name):
        low = rng.choice([0, 1, 2, 30, 990])
        return name, low, min(low + rng.choice([0, 1, 9, 40, 40, 999]), 999)

    return {
        "shearers": [shearer(name) for name in rng.sample(NAMES, rng.randint(1, 7))],
        "periods": rng.randint(1, 5),
        "change": rng.choice([0, 1, 3, 6, 999]),
        "alphabet": "".join(rng.sample(VISIBLE_ASCII, rng.choice([2, 3, 10, 62, 94]))),
    }


def draw_start():
    first, last = datetime.date(2000, 1, 1), datetime.date(2999, 12, 31)
    between = datetime.date.fromordinal(rng.randint(first.toordinal(), last.toordinal()))
    return rng.choice([first, last, between, between, between])


def draw_sheet(crew):
    def cell(low, high):
        odd = [ABSENT, ABSENT, 0, max(low - 1, 0), low, high, high + 1, 8190, 2**63 - 1,
               rng.getrandbits(rng.randint(1, 63))]
        return rng.choice(odd) if rng.random() < 0.3 else rng.randint(low, high)

    return [[ABSENT] * crew["periods"] if rng.random() < 0.15
            else [cell(low, high) for _ in range(crew["periods"])]
            for _, low, high in crew["shearers"]]


def draw_next_day(crew, yesterday):
    def near(cell):
        return cell if cell == ABSENT else min(max(cell + rng.randint(-4, 4), 0), 2**63 - 1)

    return [fresh if rng.random() < 0.25 else [near(cell) for cell in row]
            for row, fresh in zip(yesterday, draw_sheet(crew))]


def tally(*arguments, text):
    """Returns the exit code, the output, and whether each line of errors is about the alphabet."""
    command = [os.environ["PROGRAM"], *arguments]
    run = subprocess.run(command, input=text.encode(), capture_output=True)
    errors = [b"alphabet" in line for line in run.stderr.splitlines()]
    return run.returncode, run.stdout.decode(), errors


def encoded(crew, text):
    return (2, "", [True]) if len(crew["alphabet"]) in WEAK_SIZES else (0, text + "\n", [])


def decoded(crew, rows, day):
    return 0, printed(crew, rows, day), [True] if len(crew["alphabet"]) in WEAK_SIZES else []


def save(name, text):
    with open(name, "wb") as file:
        file.write(text.encode())


def save_agreement(crew):
    settings = "".join(f"{key}: {value}\n" for key, value in crew.items() if key != "shearers")
    roster = "".join(f"shearer: {name} {low}..{high}\n" for name, low, high in crew["shearers"])
    save("crew", f"length: 9999\n{settings}{roster}")


def compare(crew, today, yesterday, day=None, earlier_day=None):
    """Returns whether the changes were shorter."""
    save_agreement(crew)
    save("camp", handwritten(crew, yesterday, earlier_day))
    save("office", printed(crew, yesterday, earlier_day))

    by_counts = message(crew, today, None, day)
    by_changes = message(crew, today, yesterday, day, earlier_day)
    shorter = min(by_counts, by_changes, key=len)
    sheet, case = handwritten(crew, today, day), (crew, today, yesterday, day, earlier_day)
    assert tally("encode", "crew", "-", text=sheet) == encoded(crew, by_counts), case
    sent = tally("encode", "crew", "-", "--yesterday", "camp", "--arrived", text=sheet)
    assert sent == encoded(crew, shorter), case
    assert tally("decode", "crew", text=by_counts) == decoded(crew, today, day), case
    received = tally("decode", "crew", "--yesterday", "office", text=by_changes)
    assert received == decoded(crew, today, day), case
    return shorter == by_changes


def main():
    by_changes = 0
    for _ in range(300):
        crew = draw_crew()
        yesterday = draw_sheet(crew)
        by_changes += compare(crew, draw_next_day(crew, yesterday), yesterday)

    print(f"changes were shorter for {by_changes} of 300 sheets")
    assert 10 < by_changes < 290

    by_changes = 0
    for _ in range(200):
        crew = {**draw_crew(), "start": draw_start()}
        yesterday = draw_sheet(crew)
        day = rng.choice([1, 365, rng.randint(1, 365)])
        earlier_day = rng.choice([0, day - 1, rng.randrange(day)])
        by_changes += compare(crew, draw_next_day(crew, yesterday), yesterday, day, earlier_day)

    print(f"changes were shorter for {by_changes} of 200 dated sheets")
    assert 5 < by_changes < 195


if __name__ == "__main__":
    main()
