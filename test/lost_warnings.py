#!/usr/bin/env python3
"""Checks that $PROGRAM still prints its output if a warning can't be written."""
import os
import subprocess

from format import save


def is_printed_anyway(command, text, warning):
    def run(**streams):
        return subprocess.run([os.environ["PROGRAM"], *command.split()], input=text.encode(),
                              stdout=subprocess.PIPE, **streams)

    heard = run(stderr=subprocess.PIPE)
    assert heard.returncode == 0 and heard.stdout and warning in heard.stderr.decode()

    reader, unread_pipe = os.pipe()
    os.close(reader)
    ways = [{"stderr": unread_pipe}, {"preexec_fn": lambda: os.close(2)}]
    if os.path.exists("/dev/full"):
        ways.append({"stderr": os.open("/dev/full", os.O_WRONLY)})
    for way in ways:
        unheard = run(**way)
        assert (unheard.returncode, unheard.stdout) == (0, heard.stdout), (command, way, unheard)


save("crew", "periods: 4\nchange: 5\nstart: 2027-01-04\n"
     "shearer: Aroha 35..70\nshearer: Bill 30..65\nshearer: Tui 5..30\n")
is_printed_anyway("book crew --keep 2", "LxcvQx27yaU4\n7CSKBodHVLa5\n", "set aside")
is_printed_anyway("book crew", "OsRDoL9BoDj4\nV0UDoL9BoDj4\n", "same counts")
is_printed_anyway("encode crew -", "date: 2027-01-04\nAroha: 58 55 56 52\nBill: - - - -\n"
                  "Tui: 17 19 18 1", "cut short")
