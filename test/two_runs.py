#!/usr/bin/env python3
# Has two runs write to one file, in each pair of ways and by each kind of name. Unless both only add
# to it, the second has to be refused and change nothing, and the first has to end as it would alone.
import fcntl
import itertools
import os
import pathlib
import subprocess
import sys
import tempfile
import time

sys.dont_write_bytecode = True
from wavs import wav

RECORDING = wav(1, 16, [1, 2, 3, 4])
HEADING = b"first,last,reason\n"
ROWS = [b"%d,%d,the worker's answer isn't a whole chunk of integers\n" % (at, at) for at in [0, 3]]

# It declines its first and last chunks. Before the last, it says that it's there, and waits to go on.
FILTER = """
while read -r label value; do
  [ $label = @3 ] && touch $1.waits && while [ ! -e $1.goes ]; do sleep 0.01; done
  case $label in @0|@3) echo $label;; *) echo $label $value;; esac
done
"""

# {0} is a name of the shared file, and {1} is the run's own.
REPLACING = ["--out {0} --gaps {1}", "--out {1} --gaps {0}"]
ADDING = ["--out {1} --gaps /dev/stdout >> {0}", "--out {1} --gaps /dev/stderr 2>> {0}"]
ADDING += ["--out {1} --gaps {0} >> {0}", "--gaps {1} >> {0}", "--gaps {1} 2>> {0}"]
NAMES = ["all", "$PWD/./all", "all.link", "all.hard"]


def enter_new_folder():
    os.chdir(tempfile.mkdtemp(dir=top))
    pathlib.Path("rec").write_bytes(RECORDING)
    pathlib.Path("filter").write_text(FILTER)
    pathlib.Path("second").write_bytes(b"an earlier result")
    os.symlink("all", "all.link")


def start(who, way, name="all"):
    options = "--length 1 --hop 1 --window 1 --queue 1 --in rec " + way.format(name, who)
    line = f'exec "$PROGRAM" {options} sh filter {who}'
    return subprocess.Popen(["bash", "-c", line], stdout=subprocess.PIPE, stderr=subprocess.PIPE)


def start_and_pause(who, way):
    process = start(who, way)
    deadline = time.monotonic() + 60
    while not os.path.exists(f"{who}.waits"):
        assert process.poll() is None and time.monotonic() < deadline, (way, process.poll())
        time.sleep(0.01)
    return process


def finish(who, process):
    pathlib.Path(f"{who}.goes").touch()
    _, messages = process.communicate(timeout=60)
    return process.returncode, messages


def read(name):
    return pathlib.Path(name).read_bytes()


def alone(way):
    enter_new_folder()
    return finish("first", start("first", way)), read("all"), read("first")


top = os.getcwd()
ALONE = {way: alone(way) for way in REPLACING + ADDING}

for first_way, second_ways in [(way, REPLACING + ADDING) for way in REPLACING] + [(way, REPLACING) for way in ADDING]:
    enter_new_folder()
    first = start_and_pause("first", first_way)
    os.link("all", "all.hard")
    for way, name in itertools.product(second_ways, NAMES):
        code, messages = finish("second", start("second", way, name))
        assert code == 2 and read("second") == b"an earlier result", (first_way, way, name, code)
        assert b"in use" in messages or "2>>" in way, (first_way, way, name, messages)

    assert (finish("first", first), read("all"), read("first")) == ALONE[first_way], first_way
    assert finish("second", start("second", REPLACING[0]))[0] == 1

# Runs that only add to it can share it.
for first_way, second_way in itertools.product(ADDING, ADDING):
    enter_new_folder()
    first = start_and_pause("first", first_way)
    assert finish("second", start("second", second_way))[0] == finish("first", first)[0] == 1
    assert sorted(read("all").splitlines()) == sorted((ALONE[first_way][1] + ALONE[second_way][1]).splitlines())

# It's free as soon as a run has been killed.
for first_way in REPLACING + ADDING:
    enter_new_folder()
    first = start_and_pause("first", first_way)
    first.kill()
    first.wait()
    assert finish("second", start("second", REPLACING[1]))[0] == 1
    assert read("all") == HEADING + b"".join(ROWS)

# What isn't an ordinary file is never in use.
enter_new_folder()
first = start_and_pause("first", "--gaps /dev/null")
assert finish("second", start("second", "--gaps /dev/null"))[0] == finish("first", first)[0] == 1

# Nor is a file that a job has only given to `flock`.
enter_new_folder()
with open("all", "w") as file:
    fcntl.flock(file, fcntl.LOCK_EX)
    assert all(finish("first", start("first", way))[0] == 1 for way in REPLACING + ADDING)
