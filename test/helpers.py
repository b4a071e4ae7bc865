"""What the scripts beside this file share."""
import collections
import datetime
import json
import os
import resource
import subprocess

Run = collections.namedtuple("Run", ["code", "output", "errors", "seconds"])


def date(day):
    return str(datetime.date(2000, 1, 1) + datetime.timedelta(days=day))


def write_json(path, value):
    with open(path, "w") as file:
        json.dump(value, file)


def run(*arguments, stdout=subprocess.PIPE, stderr=None):
    """Runs the built program. Counts processor time, which other work on the machine hardly changes."""
    before = resource.getrusage(resource.RUSAGE_CHILDREN).ru_utime
    done = subprocess.run([os.environ["PROGRAM"], *arguments], stdout=stdout, stderr=stderr, text=True)
    seconds = resource.getrusage(resource.RUSAGE_CHILDREN).ru_utime - before
    return Run(done.returncode, done.stdout, done.stderr, seconds)
