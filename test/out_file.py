#!/usr/bin/env python3
# Points --out at each file that it mustn't replace, by each kind of name. Nothing may then change.
import itertools
import os
import sys

sys.dont_write_bytecode = True
from harness import enter_new_folder, make_links, names_of, read_files, shell
from wavs import floats, wav

FILES = {"rec": wav(1, 16, [8192, -16384]), "win": b"0,1,2,1\n", "gaps": b"a list\n", "log": b"a log\n"}
COMMAND = '"$PROGRAM" --length 4 --hop 2 --window-file win {} cat'


# Returns the command's exit code, its messages and the files afterward.
def left_by(options):
    enter_new_folder(FILES)
    make_links("new")
    os.mkfifo("named.pipe")
    result = shell(COMMAND.format(options))
    assert result.output == b"", options
    return result.code, result.messages.decode(), read_files()


def refused(options, message):
    found = left_by(options)
    assert found == (2, f"overlap-add: {message}\n" if message else "", FILES), (options, found)


for name in names_of("rec"):
    refused(f"--in rec --out {name}", "--out is the same file as the recording")
    refused(f"--out {name} < rec", "--out is the same file as the recording")
for name in names_of("win"):
    refused(f"--in rec --out {name}", "--out is the same file as the window")
for name in names_of("gaps"):
    refused(f"--in rec --gaps gaps --out {name}", "--out is the same file as --gaps")

# A message would change the file.
for name in names_of("log"):
    refused(f"--in rec --out {name} 2>> log", None)

refused("--in rec --out /dev/stderr 2>> log", None)
refused("--out /dev/stdin < rec", "--out is the same file as the recording")

# It's no harm in one that the shell has just emptied.
message = b"overlap-add: --out is the same file as standard error\n"
assert left_by("--in rec --out log 2> log") == (2, "", {**FILES, "log": message})

for out, gaps in itertools.product(names_of("new", exists=False), repeat=2):
    refused(f"--in rec --out {out} --gaps {gaps}", "--out is the same file as --gaps")

for name in [".", "/dev/null", "named.pipe", "/dev/stdout", "/dev/stderr"]:
    refused(f"--in rec --out {name}", "--out isn't an ordinary file")

refused("--in rec --out no/out", "can't create --out: \"no/out\": no such file or folder")

# Any other file will do, and standard output is then free for the gaps.
for options in ["--out new", "--out new.far --gaps gaps", "--out /dev/stdout > new", "--out new --gaps /dev/stdout > gaps"]:
    code, messages, files = left_by(f"--in rec {options}")
    assert (code, messages, floats(files["new"])) == (0, "", [0.25, -0.5]), (options, code, messages)
    assert files["gaps"] == (b"first,last,reason\n" if "--gaps" in options else FILES["gaps"])

# So will a new one beside a new list of gaps, or with the same name in another folder.
for gaps in ["fresh", "../new"]:
    code, messages, files = left_by(f"--in rec --out new --gaps {gaps}")
    assert (code, messages, floats(files["new"])) == (0, "", [0.25, -0.5]), (gaps, code, messages)

# A list that goes to standard output is added to what's there.
code, messages, files = left_by("--in rec --out new --gaps /dev/stdout >> gaps")
assert (code, messages, files["gaps"]) == (0, "", b"a list\nfirst,last,reason\n"), (code, messages, files)
