#!/usr/bin/env python3
"""Compares $PROGRAM's book with a plain model, which knows what the crew meant by each text."""
import collections
import dataclasses
import re

from support.draws import draw_crew, draw_next_day, draw_sheet, draw_start, rng
from support.model import ABSENT, VISIBLE_ASCII, WEAK_SIZES, date_of, message, sheet_check
from support.program import save_agreement, tally

Sheet = collections.namedtuple("Sheet", "day rows")
Line = collections.namedtuple("Line", "text sheet base")  # a blank or damaged one has no sheet
ADVICE = "blank rather than delete"
RESEND = "sent again without --arrived, blank this line, and leave both earlier sheets in"


@dataclasses.dataclass
class Answer:
    """What `book` gives. A book's standard error is in `notes`, and a refusal's in the last two."""
    code: int
    output: str = ""
    notes: list = dataclasses.field(default_factory=list)  # each line but a weak alphabet's
    named: dict = dataclasses.field(default_factory=dict)  # dates and figures, by line number
    times_advised: int = 0  # to blank a line rather than delete it

    def book_alone(self):
        return self.code, self.output


def sent(crew, sheet, base=None):
    rows, day = (base.rows, base.day) if base else (None, None)
    return Line(message(crew, sheet.rows, rows, sheet.day, day), sheet, base)


def possible_yesterdays(line, log):
    return [other.sheet for other in log
            if other.sheet and other.sheet.day == line.base.day
            and sheet_check(other.sheet.rows) == sheet_check(line.base.rows)
            and is_read(other, log)]


def is_read(line, log):
    if line.base is None:
        return line.sheet is not None
    passing = possible_yesterdays(line, log)
    return passing != [] and all(sheet == line.base for sheet in passing)


def added(rows):
    counts = [cell for row in rows for cell in row if cell != ABSENT]
    return sum(counts) if counts else ABSENT


def figures_of(crew, rows):
    by_shearer = [f"{name} {added([row])}" for (name, _, _), row in zip(crew["shearers"], rows)]
    return f"{', '.join(by_shearer)} = {added(rows)}"


def book_text(crew, counted, days):
    lines = []
    for day in days:
        tallies = figures_of(crew, counted[day]) if day in counted else "missing"
        lines.append(f"{date_of(crew, day)}: {tallies}")
    for at, (name, _, _) in enumerate(crew["shearers"]):
        lines.append(f"{name}: {added(rows[at] for rows in counted.values())}")
    total = added(row for rows in counted.values() for row in rows)
    lines.append(f"# total: {total}, days missing: {len(days) - len(counted)}")
    return "".join(line + "\n" for line in lines)


def disputed_lines(crew, read, kept):
    return [f"tally: line {number}: {'kept' if sheet in kept else 'set aside'}: "
            f"{date_of(crew, sheet.day)}: {figures_of(crew, sheet.rows)}"
            for number, sheet in read.items()
            if any(other.day == sheet.day and other != sheet for other in read.values())]


def same_counts(crew, season, days):
    warnings = []
    for day, rows in sorted(season.items()):
        group = sorted(other for other in season if season[other] == rows)
        has_sheep = added(rows) not in [ABSENT, 0]
        if group[1:] and day == group[0] and has_sheep and set(group) & set(days):
            dates = ", ".join(str(date_of(crew, other)) for other in group)
            warnings.append(f"tally: warning: same counts on {dates}")
    return warnings


def model(crew, log, keep, first=None, last=None):
    asked = range(first or 0, (365 if last is None else last) + 1)
    if not asked or asked[0] < 0 or asked[-1] > 365:
        return Answer(2)

    texts = {number: line for number, line in enumerate(log, 1) if line.text.strip()}
    read = {number: line.sheet for number, line in texts.items() if is_read(line, log)}
    kept = [read[number] for number in keep if number in read]
    if set(keep) - set(texts) or any(a.day == b.day and a != b for a in kept for b in kept):
        return Answer(2)

    named = {}
    for number, line in texts.items():
        if number not in read:
            named[number] = [str(date_of(crew, line.base.day))] if line.base else []
            if line.base and possible_yesterdays(line, log):
                named[number] = [str(date_of(crew, line.sheet.day)), *named[number], RESEND]
        elif all(sheet.day != line.sheet.day for sheet in kept):
            if any(sheet.day == line.sheet.day and sheet != line.sheet for sheet in read.values()):
                named[number] = [str(date_of(crew, line.sheet.day)),
                                 figures_of(crew, line.sheet.rows)]
    season = dict([*read.values(), *kept])
    counted = {day: rows for day, rows in season.items() if day in asked}
    if named or not counted:
        return Answer(1, named=named, times_advised=0 if set(read) == set(texts) else 1)
    days = range(asked[0], (max(counted) if last is None else last) + 1)
    said = disputed_lines(crew, read, kept) + same_counts(crew, season, days)
    return Answer(0, book_text(crew, counted, days), notes=said)


def book(crew, log, keep, first=None, last=None):
    command = ["book", "crew", *(f"--keep={number}" for number in keep)]
    command += [f"{option}={date_of(crew, day)}"
                for option, day in [("--from", first), ("--to", last)] if day is not None]
    text = "".join(line.text + rng.choice(["\n", "\r\n"]) for line in log)
    run = tally(*command, text=text)
    if run.code == 0:
        said = run.errors.splitlines()
        if len(crew["alphabet"]) in WEAK_SIZES:
            assert said.pop(0).startswith("tally: warning: an alphabet of")
        return Answer(0, run.output, notes=said)

    assert not re.search("warning|kept|set aside", run.errors)
    named = {int(number): re.findall(r"\d{4}-\d\d-\d\d|(?<=This one has ).*|" + RESEND, reason)
             for number, reason in re.findall(r"line (\d+): (.*)", run.errors)}
    return Answer(run.code, run.output, named=named, times_advised=run.errors.count(ADVICE))


def with_first_cell(sheet, cell):
    return Sheet(sheet.day, [[cell, *sheet.rows[0][1:]], *sheet.rows[1:]])


def draw_rows(crew, earlier):
    """Some have an earlier date's counts, or all but one of them, and some have no sheep."""
    chance = rng.random()
    if earlier and chance < 0.3:
        return rng.choice(earlier).rows
    if earlier and chance < 0.4:
        return with_first_cell(rng.choice(earlier), rng.choice([ABSENT, 0, 1])).rows
    if chance > 0.9:
        return [[rng.choice([ABSENT, 0]) for _ in range(crew["periods"])] for _ in crew["shearers"]]
    return draw_sheet(crew)


def draw_log(crew):
    """Some texts are lost, corrected, misdated, sent both ways, damaged or blank."""
    log, sheets = [], []
    for day in sorted(rng.sample([0, 1, 2, 3, 4, 59, 200, 364, 365], rng.randint(0, 6))):
        earlier = list(sheets)
        for _ in range(rng.choice([1, 1, 1, 1, 2, 3])):
            sheet = Sheet(day, draw_rows(crew, earlier))
            if rng.random() < 0.05:  # These two have the same check.
                sheet = with_first_cell(sheet, ABSENT)
                log += [sent(crew, sheet), sent(crew, with_first_cell(sheet, 8190))]
            sheets.append(sheet)
            for _ in range(rng.choice([0] + [1] * 10 + [2] * 5)):
                log.append(sent(crew, sheet, rng.choice([None, *earlier])))

    if log and rng.random() < 0.1:
        log.append(Line(rng.choice(log).text[:-1], None, None))
    log += [Line(blank, None, None) for blank in ["", " \t"] if rng.random() < 0.3]
    return rng.sample(log, len(log))


def draw_keep(log):
    one_a_day = {line.sheet.day: number for number, line in enumerate(log, 1) if line.sheet}
    keep = [number for number in one_a_day.values() if rng.random() < 0.8]
    return keep + [rng.randint(0, len(log) + 1)] * (rng.random() < 0.2)


def draw_span():
    """Either end may be left out. Some are out of range, or the wrong way round."""
    days = [0, 1, 2, 3, 4, 5, 58, 59, 60, 200, 364, 365] * 3 + [-1, 366]
    ends = sorted(rng.choices(days, k=2), reverse=rng.random() < 0.1)
    return rng.choice([ends, ends, [ends[0], None], [None, ends[1]]])


def compare(crew, span=()):
    save_agreement(crew)
    log = draw_log(crew)
    keep = draw_keep(log)
    answer = book(crew, log, keep, *span)
    assert answer == model(crew, log, keep, *span), (crew, log, keep, span, answer)

    if answer.code != 2:
        again = [line for line in log for _ in range(rng.randint(1, 3))]
        rng.shuffle(again)
        same_sheets = [again.index(log[number - 1]) + 1 for number in keep]
        shuffled = book(crew, again, same_sheets, *span)
        assert shuffled.book_alone() == answer.book_alone(), (crew, log, again, keep)
    return answer.code


def advice_gives_the_right_book(crew):
    """A correction has its original's check, and later days are changes from either of them."""
    save_agreement(crew)
    first = Sheet(rng.randrange(300), draw_sheet(crew))
    twins = [with_first_cell(first, cell) for cell in [ABSENT, 8190]]
    log, later = [sent(crew, twin) for twin in twins], []
    for day in sorted(rng.sample(range(first.day + 1, 366), rng.randint(1, 4))):
        base = rng.choice(twins + later)
        later.append(Sheet(day, draw_next_day(crew, base.rows)))
        log.append(sent(crew, later[-1], base))
    rng.shuffle(log)
    kept = rng.choice(twins)
    keep = [log.index(sent(crew, kept)) + 1]

    # The office knows only what the error says, so it asks the crew for the date that's named.
    by_date = {str(date_of(crew, sheet.day)): sheet for sheet in later}
    refusal = book(crew, log, keep)
    assert refusal.code == 1
    for number, said in sorted(refusal.named.items()):
        if RESEND in said:
            log[number - 1] = Line("", None, None)
            log.append(sent(crew, by_date[said[0]]))

    meant = book_text(crew, dict([kept, *later]), range(later[-1].day + 1))
    assert book(crew, log, keep).book_alone() == (0, meant), (crew, log, keep)


def split_book(crew, text):
    """Returns the dates' lines, and the figures below them, with 0 for a dash."""
    lines = text.splitlines()
    dates, sums = lines[:-len(crew["shearers"]) - 1], lines[-len(crew["shearers"]) - 1:]
    return dates, [int(figure.replace(ABSENT, "0"))
                   for line in sums for figure in re.findall(r": (-|\d+)", line)]


def weeks_add_up(crew, log, first, count):
    """This uses no model. It holds the weeks' own books up against the book for all of them."""
    def printed(first, last):
        answer = book(crew, log, [], first, last)
        assert answer.code == 0
        return split_book(crew, answer.output)

    last = first + 7 * count - 1
    weeks = [printed(day, day + 6) for day in range(first, last, 7)]
    dates, figures = printed(first, last)
    assert dates == [line for lines, _ in weeks for line in lines]
    assert figures == [sum(column) for column in zip(*(sums for _, sums in weeks))]


def whole_year():
    """Each day needs the one before it, and they all arrive backwards, a hundred times over."""
    crew = {"shearers": [(f"S{at}", 15, 80) for at in range(12)], "periods": 4, "change": 6,
            "alphabet": VISIBLE_ASCII, "start": draw_start()}
    save_agreement(crew)
    sheets = [Sheet(0, draw_sheet(crew))]
    for day in range(1, 366):
        sheets.append(Sheet(day, draw_next_day(crew, sheets[-1].rows)))
    log = [sent(crew, sheet, base) for sheet, base in zip(sheets, [None, *sheets])]
    assert book(crew, log[::-1] * 100, []) == Answer(0, book_text(crew, dict(sheets), range(366)))

    last_week = book_text(crew, dict(sheets[359:]), range(359, 366))
    assert book(crew, log[::-1] * 100, [], 359, 365) == Answer(0, last_week)

    # The last of these weeks runs past the log's latest date.
    weeks_add_up(crew, log[:40], 2, 6)


codes = collections.Counter(compare({**draw_crew(), "start": draw_start()}) for _ in range(400))
print(f"the exit codes of 400 logs were {dict(codes)}")
assert all(codes[code] >= 20 for code in [0, 1, 2])

codes = collections.Counter(compare({**draw_crew(), "start": draw_start()}, draw_span())
                            for _ in range(400))
print(f"the exit codes of 400 logs with --from or --to were {dict(codes)}")
assert all(codes[code] >= 20 for code in [0, 1, 2])

for _ in range(50):
    advice_gives_the_right_book({**draw_crew(), "start": draw_start()})
whole_year()
