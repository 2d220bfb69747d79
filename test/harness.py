"""What the scripts share: a new folder for each case, and ways to run the built program in it."""
import collections
import os
import pathlib
import subprocess
import tempfile

TOP = os.getcwd()
PIPES = {"stdout": subprocess.PIPE, "stderr": subprocess.PIPE}

Result = collections.namedtuple("Result", ["code", "output", "messages"])


def enter_new_folder(files):
    """Moves to a folder that has these files, each of them under all of its `names_of`."""
    os.chdir(tempfile.mkdtemp(dir=TOP))
    os.symlink(".", "here.link")
    for name, contents in files.items():
        pathlib.Path(name).write_bytes(contents)
        make_links(name)


def make_links(name):
    os.symlink(name, f"{name}.link")
    os.symlink(f"{name}.link", f"{name}.far")
    if os.path.exists(name):
        os.link(name, f"{name}.hard")


def names_of(name, exists=True):
    """Returns each way for a shell line to name a file. One that's yet to be made has no hard link."""
    names = [name, f"$PWD/./{name}", f"{name}.link", f"{name}.far", f"here.link/{name}"]
    return names + [f"{name}.hard"] if exists else names


def read(name):
    return pathlib.Path(name).read_bytes()


def read_files():
    """Returns what each file in the folder holds, apart from links and others with a dot in their names."""
    return {name: read(name) for name in os.listdir() if "." not in name}


def start(line, **options):
    """Starts a shell line, which has the program in $PROGRAM. The options are Popen's."""
    return subprocess.Popen(["bash", "-c", line], **{**PIPES, **options})


def finish(process, piped=None, timeout=60):
    try:
        output, messages = process.communicate(piped, timeout=timeout)
    finally:
        process.kill()
    return Result(process.returncode, output, messages)


def shell(line, **options):
    return finish(start(line, **options))
