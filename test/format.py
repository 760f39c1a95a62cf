#!/usr/bin/env python3
"""Compares $PROGRAM's encode and decode with the model, from the files' text to what's printed."""
from support.draws import draw_crew, draw_next_day, draw_sheet, draw_start, rng
from support.model import ABSENT, WEAK_SIZES, date_lines, message, printed
from support.program import save, save_agreement, tally


def handwritten(crew, rows, day):
    """The sheet as a person might write it: in any order, with comments and uneven spacing."""
    def gap():
        return rng.choice([" ", "  ", "\t"])

    def word(cell):
        return cell if cell == ABSENT else str(cell).zfill(rng.choice([1, 1, 3]))

    lines = [f"{gap()}{name}:{gap().join(map(word, row))}{gap()}"
             for (name, _, _), row in zip(crew["shearers"], rows)] + ["", "# Al: 1 2"]
    lines += [gap() + line.strip() for line in date_lines(crew, day)]
    rng.shuffle(lines)
    return rng.choice(["", "\ufeff"]) + rng.choice(["\n", "\r\n"]).join(lines)


def answer(*arguments, text):
    """Returns the exit code, the output, and whether each line of errors is about the alphabet."""
    run = tally(*arguments, text=text)
    return run.code, run.output, ["alphabet" in line for line in run.errors.splitlines()]


def encoded(crew, text):
    return (2, "", [True]) if len(crew["alphabet"]) in WEAK_SIZES else (0, text + "\n", [])


def decoded(crew, rows, day):
    return 0, printed(crew, rows, day), [True] if len(crew["alphabet"]) in WEAK_SIZES else []


def compare(crew, today, yesterday, day=None, earlier_day=None):
    """Returns whether the changes were shorter."""
    save_agreement(crew)
    save("camp", handwritten(crew, yesterday, earlier_day))
    save("office", printed(crew, yesterday, earlier_day))

    by_counts = message(crew, today, None, day)
    by_changes = message(crew, today, yesterday, day, earlier_day)
    shorter = min(by_counts, by_changes, key=len)
    sheet, case = handwritten(crew, today, day), (crew, today, yesterday, day, earlier_day)
    assert answer("encode", "crew", "-", text=sheet) == encoded(crew, by_counts), case
    sent = answer("encode", "crew", "-", "--yesterday", "camp", "--arrived", text=sheet)
    assert sent == encoded(crew, shorter), case
    assert answer("decode", "crew", text=by_counts) == decoded(crew, today, day), case
    received = answer("decode", "crew", "--yesterday", "office", text=by_changes)
    assert received == decoded(crew, today, day), case
    return shorter == by_changes


def main():
    by_changes = 0
    for _ in range(300):
        crew = draw_crew()
        yesterday = draw_sheet(crew)
        by_changes += compare(crew, draw_next_day(crew, yesterday), yesterday)

    print(f"changes were shorter for {by_changes} of 300 sheets")
    assert 10 < by_changes < 290

    by_changes = 0
    for _ in range(200):
        crew = {**draw_crew(), "start": draw_start()}
        yesterday = draw_sheet(crew)
        day = rng.choice([1, 365, rng.randint(1, 365)])
        earlier_day = rng.choice([0, day - 1, rng.randrange(day)])
        by_changes += compare(crew, draw_next_day(crew, yesterday), yesterday, day, earlier_day)

    print(f"changes were shorter for {by_changes} of 200 dated sheets")
    assert 5 < by_changes < 195


main()
