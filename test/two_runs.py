#!/usr/bin/env python3
# Has two runs write to one file, in each pair of ways and by each kind of name. Unless both only add
# to it, the second has to be refused and change nothing, and the first has to end as it would alone.
import fcntl
import itertools
import os
import pathlib
import sys
import time

sys.dont_write_bytecode = True
from harness import enter_new_folder, finish, make_links, names_of, read, start
from wavs import wav

HEADING = b"first,last,reason\n"
ROWS = [b"%d,%d,the worker's answer isn't a whole chunk of integers\n" % (at, at) for at in [0, 3]]

# It declines its first and last chunks. Before the last, it says that it's there, and waits to go on.
FILTER = b"""
while read -r label value; do
  [ $label = @3 ] && touch $1.waits && while [ ! -e $1.goes ]; do sleep 0.01; done
  case $label in @0|@3) echo $label;; *) echo $label $value;; esac
done
"""
FILES = {"rec": wav(1, 16, [1, 2, 3, 4]), "filter": FILTER, "second": b"an earlier result"}

# {0} is a name of the shared file, and {1} is the run's own.
REPLACING = ["--out {0} --gaps {1}", "--out {1} --gaps {0}"]
ADDING = ["--out {1} --gaps /dev/stdout >> {0}", "--out {1} --gaps /dev/stderr 2>> {0}"]
ADDING += ["--out {1} --gaps {0} >> {0}", "--gaps {1} >> {0}", "--gaps {1} 2>> {0}"]


def start_run(who, way, name="all"):
    options = "--length 1 --hop 1 --window 1 --queue 1 --in rec " + way.format(name, who)
    return start(f'exec "$PROGRAM" {options} sh filter {who}')


def start_and_pause(who, way):
    process = start_run(who, way)
    deadline = time.monotonic() + 60
    while not os.path.exists(f"{who}.waits"):
        assert process.poll() is None and time.monotonic() < deadline, (way, process.poll())
        time.sleep(0.01)
    return process


def resume(who, process):
    pathlib.Path(f"{who}.goes").touch()
    return finish(process)


def run_through(who, way, name="all"):
    return resume(who, start_run(who, way, name))


def alone(way):
    enter_new_folder(FILES)
    return run_through("first", way), read("all"), read("first")


ALONE = {way: alone(way) for way in REPLACING + ADDING}

for first_way, second_ways in [(way, REPLACING + ADDING) for way in REPLACING] + [(way, REPLACING) for way in ADDING]:
    enter_new_folder(FILES)
    first = start_and_pause("first", first_way)
    make_links("all")
    for way, name in itertools.product(second_ways, names_of("all")):
        code, _, messages = run_through("second", way, name)
        assert code == 2 and read("second") == b"an earlier result", (first_way, way, name, code)
        assert b"in use" in messages or "2>>" in way, (first_way, way, name, messages)

    assert (resume("first", first), read("all"), read("first")) == ALONE[first_way], first_way
    assert run_through("second", REPLACING[0]).code == 1

# Runs that only add to it can share it.
for first_way, second_way in itertools.product(ADDING, ADDING):
    enter_new_folder(FILES)
    first = start_and_pause("first", first_way)
    assert run_through("second", second_way).code == resume("first", first).code == 1
    assert sorted(read("all").splitlines()) == sorted((ALONE[first_way][1] + ALONE[second_way][1]).splitlines())

# It's free as soon as a run has been killed.
for first_way in REPLACING + ADDING:
    enter_new_folder(FILES)
    first = start_and_pause("first", first_way)
    first.kill()
    first.wait()
    assert run_through("second", REPLACING[1]).code == 1
    assert read("all") == HEADING + b"".join(ROWS)

# What isn't an ordinary file is never in use.
enter_new_folder(FILES)
first = start_and_pause("first", "--gaps /dev/null")
assert run_through("second", "--gaps /dev/null").code == resume("first", first).code == 1

# Nor is a file that a job has only given to `flock`.
enter_new_folder(FILES)
with open("all", "w") as file:
    fcntl.flock(file, fcntl.LOCK_EX)
    assert all(run_through("first", way).code == 1 for way in REPLACING + ADDING)
