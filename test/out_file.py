#!/usr/bin/env python3
# Points --out at each file that it mustn't replace, by each kind of name. Nothing may then change.
import itertools
import os
import pathlib
import subprocess
import sys
import tempfile

sys.dont_write_bytecode = True
from wavs import floats, wav

FILES = {"rec": wav(1, 16, [8192, -16384]), "win": b"0,1,2,1\n", "gaps": b"a list\n", "log": b"a log\n"}
COMMAND = '"$PROGRAM" --length 4 --hop 2 --window-file win {} cat'


# Runs the command in a new folder. Returns its exit code, its messages and the files afterward.
def run(options):
    os.chdir(tempfile.mkdtemp(dir=top))
    for name, contents in FILES.items():
        pathlib.Path(name).write_bytes(contents)
        os.link(name, f"{name}.hard")
    for name in [*FILES, "new"]:
        os.symlink(name, f"{name}.link")
        os.symlink(f"{name}.link", f"{name}.far")
    os.symlink(".", "here.link")
    os.mkfifo("named.pipe")

    result = subprocess.run(["bash", "-c", COMMAND.format(options)], capture_output=True, timeout=60)
    assert result.stdout == b"", options
    names = [name for name in os.listdir() if "." not in name]
    return result.returncode, result.stderr.decode(), {name: pathlib.Path(name).read_bytes() for name in names}


def refused(options, message):
    found = run(options)
    assert found == (2, f"overlap-add: {message}\n" if message else "", FILES), (options, found)


top = os.getcwd()
NAMES = ["{}", "$PWD/./{}", "{}.link", "{}.far", "here.link/{}"]
for name in NAMES + ["{}.hard"]:
    refused(f"--in rec --out {name.format('rec')}", "--out is the same file as the recording")
    refused(f"--out {name.format('rec')} < rec", "--out is the same file as the recording")
    refused(f"--in rec --out {name.format('win')}", "--out is the same file as the window")
    refused(f"--in rec --gaps gaps --out {name.format('gaps')}", "--out is the same file as --gaps")

    # A message would change the file.
    refused(f"--in rec --out {name.format('log')} 2>> log", None)

refused("--in rec --out /dev/stderr 2>> log", None)
refused("--out /dev/stdin < rec", "--out is the same file as the recording")

# It's no harm in one that the shell has just emptied.
message = b"overlap-add: --out is the same file as standard error\n"
assert run("--in rec --out log 2> log") == (2, "", {**FILES, "log": message})

for out, gaps in itertools.product(NAMES, NAMES):
    refused(f"--in rec --out {out.format('new')} --gaps {gaps.format('new')}", "--out is the same file as --gaps")

for name in [".", "/dev/null", "named.pipe", "/dev/stdout", "/dev/stderr"]:
    refused(f"--in rec --out {name}", "--out isn't an ordinary file")

refused("--in rec --out no/out", "can't create --out: \"no/out\": no such file or folder")

# Any other file will do, and standard output is then free for the gaps.
for options in ["--out new", "--out new.far --gaps gaps", "--out /dev/stdout > new", "--out new --gaps /dev/stdout > gaps"]:
    code, messages, files = run(f"--in rec {options}")
    assert (code, messages, floats(files["new"])) == (0, "", [0.25, -0.5]), (options, code, messages)
    assert files["gaps"] == (b"first,last,reason\n" if "--gaps" in options else FILES["gaps"])

# So will a new one beside a new list of gaps, or with the same name in another folder.
for gaps in ["fresh", "../new"]:
    code, messages, files = run(f"--in rec --out new --gaps {gaps}")
    assert (code, messages, floats(files["new"])) == (0, "", [0.25, -0.5]), (gaps, code, messages)

# A list that goes to standard output is added to what's there.
code, messages, files = run("--in rec --out new --gaps /dev/stdout >> gaps")
assert (code, messages, files["gaps"]) == (0, "", b"a list\nfirst,last,reason\n"), (code, messages, files)
