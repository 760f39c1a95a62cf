"""A plain model of the message format, and of a printed sheet.

Both ends may hold different copies of the program, so the model mustn't change to suit it. It
counts sheets by the usual table. A crew is a dictionary of the agreement's settings, in which each
of the "shearers" is a name and two limits.
"""
import datetime
import itertools

VISIBLE_ASCII = "".join(map(chr, range(33, 127)))
ABSENT = "-"
WEAK_SIZES = [2, 4, 6, 8, 16, 32, 64, 90, 91]


def place(digits, tops):
    """How many lists have a smaller total, the same total, and the same but an earlier place."""
    total = sum(digits)
    ways, position, rest = [1] + [0] * total, 0, 0
    for digit, top in reversed(list(zip(digits, tops))):
        rest += digit
        position += sum(ways[rest - smaller] for smaller in range(digit))
        sums = [0, *itertools.accumulate(ways)]
        ways = [sums[t + 1] - sums[max(t - top, 0)] for t in range(total + 1)]
    return sum(ways[:total]), ways[total], position


def unlimited(value):
    """Like `marks` and `escape`, this gives a list of (digit, radix) fields, the lowest first."""
    bits = (value + 1).bit_length() - 1
    return [(1, 2)] * bits + [(0, 2), (value + 1 - 2**bits, 2**bits)]


def marks(flags):
    _, peers, position = place(flags, [1] * len(flags))
    return unlimited(sum(flags)) + [(position, peers)]


def escape(count, low, high):
    side = [(count < low, 2)] if low > 0 else []
    return side + ([(count, low)] if count < low else unlimited(count - high - 1))


def check(values):
    return sum(value * 3041**at for at, value in enumerate(reversed([1, *values]))) % 8191, 8191


def agreement_check(crew):
    values = [crew["periods"], crew["change"], len(crew["alphabet"]), *crew["alphabet"].encode()]
    for name, low, high in crew["shearers"]:
        values += [len(name.encode()), *name.encode(), low, high]
    if "start" in crew:
        values.append(int(crew["start"].strftime("%Y%m%d")))
    return check(values)


def sheet_check(rows):
    return check(0 if cell == ABSENT else cell + 1 for row in rows for cell in row)


def window(low, high, before, change):
    """The counts that aren't escaped, in the order of their digits."""
    counts = list(range(low, high + 1))
    if before not in counts:
        return counts
    near = [count for count in counts if abs(count - before) <= change]
    return sorted(near, key=lambda count: abs(count - before))


def is_away(row):
    return set(row) == {ABSENT}


def message(crew, today, yesterday, day=None, earlier_day=None):
    """The days are today's and yesterday's, if the crew has a start."""
    fields = [agreement_check(crew)]
    if day is not None:
        fields.append((day, 366))
    fields.append((yesterday is not None, 2))
    if yesterday is not None:
        fields.append(sheet_check(yesterday))
        if day is not None:
            fields.append((earlier_day, day))
    base = yesterday or [[None] * crew["periods"]] * len(today)

    cells = [(cell, window(low, high, before, crew["change"]))
             for (_, low, high), row, earlier in zip(crew["shearers"], today, base)
             if not is_away(row) for cell, before in zip(row, earlier)]
    counts = [(cell, expected) for cell, expected in cells if cell != ABSENT]
    fields += marks([is_away(row) != is_away(earlier) for row, earlier in zip(today, base)])
    fields += marks([cell == ABSENT for cell, _ in cells])
    fields += marks([count not in expected for count, expected in counts])

    digits, tops = [], []
    for count, expected in counts:
        if count in expected:
            digits.append(expected.index(count))
            tops.append(len(expected) - 1)
        else:
            fields += escape(count, min(expected), max(expected))

    smaller, _, position = place(digits, tops)
    number = smaller + position
    for digit, radix in reversed(fields):
        number = number * radix + digit

    text, number = "", number + 1
    while number > 0:
        number, digit = divmod(number - 1, len(crew["alphabet"]))
        text += crew["alphabet"][digit]
    return text


def date_of(crew, day):
    return crew["start"] + datetime.timedelta(days=day)


def date_lines(crew, day):
    return [] if day is None else [f"date: {date_of(crew, day)}\n"]


def printed(crew, rows, day=None):
    def total(cells):
        return sum(cell for cell in cells if cell != ABSENT)

    def line(name, row):
        ending = "" if is_away(row) else f" = {total(row)}"
        return f"{name}: {' '.join(map(str, row))}{ending}\n"

    lines = date_lines(crew, day)
    lines += [line(name, row) for (name, _, _), row in zip(crew["shearers"], rows)]
    return "".join(lines) + line("# total", [total(period) for period in zip(*rows)])
