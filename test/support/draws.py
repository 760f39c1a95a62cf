"""Random crews and sheets, which are the same on every run."""
import datetime
import random

from .model import ABSENT, VISIBLE_ASCII

NAMES = ["Al", "Al B", "al", "Hēmi", "O'Neil", "No. 7", "7", "-", "a=b", "x#", "total", "1..2"]
rng = random.Random(5)


def draw_crew():
    def shearer(name):
        low = rng.choice([0, 1, 2, 30, 990])
        return name, low, min(low + rng.choice([0, 1, 9, 40, 40, 999]), 999)

    return {
        "shearers": [shearer(name) for name in rng.sample(NAMES, rng.randint(1, 7))],
        "periods": rng.randint(1, 5),
        "change": rng.choice([0, 1, 3, 6, 999]),
        "alphabet": "".join(rng.sample(VISIBLE_ASCII, rng.choice([2, 3, 10, 62, 94]))),
    }


def draw_start():
    first, last = datetime.date(2000, 1, 1), datetime.date(2999, 12, 31)
    between = datetime.date.fromordinal(rng.randint(first.toordinal(), last.toordinal()))
    return rng.choice([first, last, between, between, between])


def draw_sheet(crew):
    def cell(low, high):
        odd = [ABSENT, ABSENT, 0, max(low - 1, 0), low, high, high + 1, 8190, 2**63 - 1,
               rng.getrandbits(rng.randint(1, 63))]
        return rng.choice(odd) if rng.random() < 0.3 else rng.randint(low, high)

    return [[ABSENT] * crew["periods"] if rng.random() < 0.15
            else [cell(low, high) for _ in range(crew["periods"])]
            for _, low, high in crew["shearers"]]


def draw_next_day(crew, yesterday):
    def near(cell):
        return cell if cell == ABSENT else min(max(cell + rng.randint(-4, 4), 0), 2**63 - 1)

    return [fresh if rng.random() < 0.25 else [near(cell) for cell in row]
            for row, fresh in zip(yesterday, draw_sheet(crew))]
