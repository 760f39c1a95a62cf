"""Runs the built program, $PROGRAM, and writes the files that it reads."""
import collections
import os
import subprocess

Run = collections.namedtuple("Run", "code output errors")


def tally(*arguments, text="", stderr=subprocess.PIPE, **options):
    """`text` goes to standard input. The other options are those of `subprocess.run`."""
    run = subprocess.run([os.environ["PROGRAM"], *arguments], input=text.encode(),
                         stdout=subprocess.PIPE, stderr=stderr, **options)
    return Run(run.returncode, run.stdout.decode(), (run.stderr or b"").decode())


def save(name, text):
    with open(name, "wb") as file:
        file.write(text.encode())


def save_agreement(crew, length=9999):
    """The file is called "crew"."""
    settings = "".join(f"{key}: {value}\n" for key, value in crew.items() if key != "shearers")
    roster = "".join(f"shearer: {name} {low}..{high}\n" for name, low, high in crew["shearers"])
    save("crew", f"length: {length}\n{settings}{roster}")
