#!/usr/bin/env python3
"""Checks that $PROGRAM still prints its output if a warning can't be written."""
import os

from support.program import save, tally


def is_printed_anyway(command, text, warning):
    heard = tally(*command.split(), text=text)
    assert heard.code == 0 and heard.output and warning in heard.errors

    reader, unread_pipe = os.pipe()
    os.close(reader)
    ways = [{"stderr": unread_pipe}, {"stderr": None, "preexec_fn": lambda: os.close(2)}]
    if os.path.exists("/dev/full"):
        ways.append({"stderr": os.open("/dev/full", os.O_WRONLY)})
    for way in ways:
        unheard = tally(*command.split(), text=text, **way)
        assert (unheard.code, unheard.output) == (0, heard.output), (command, way, unheard)


save("crew", "periods: 4\nchange: 5\nstart: 2027-01-04\n"
     "shearer: Aroha 35..70\nshearer: Bill 30..65\nshearer: Tui 5..30\n")
is_printed_anyway("book crew --keep 2", "LxcvQx27yaU4\n7CSKBodHVLa5\n", "set aside")
is_printed_anyway("book crew", "OsRDoL9BoDj4\nV0UDoL9BoDj4\n", "same counts")
is_printed_anyway("encode crew -", "date: 2027-01-04\nAroha: 58 55 56 52\nBill: - - - -\n"
                  "Tui: 17 19 18 1", "cut short")
