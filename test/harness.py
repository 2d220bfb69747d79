"""What the scripts share: a new folder for each case, and ways to run the built program in it."""
import collections
import os
import pathlib
import subprocess
import tempfile

TOP = os.getcwd()
PIPES = {"stdout": subprocess.PIPE, "stderr": subprocess.PIPE}

Result = collections.namedtuple("Result", ["code", "output", "messages"])


def enter_new_folder(files):
    """Moves to a folder that has these files, each of them under all of its `names_of`."""
    os.chdir(tempfile.mkdtemp(dir=TOP))
    os.symlink(".", "here.link")
    for name, contents in files.items():
        pathlib.Path(name).write_bytes(contents)
        make_links(name)


def make_links(name):
    os.symlink(name, f"{name}.link")
    os.symlink(f"{name}.link", f"{name}.far")
    if os.path.exists(name):
        os.link(name, f"{name}.hard")


def names_of(name, exists=True):
    """Returns each way for a shell line to name a file. One that's yet to be made has no hard link."""
    names = [name, f"$PWD/./{name}", f"{name}.link", f"{name}.far", f"here.link/{name}"]
    return names + [f"{name}.hard"] if exists else names


def read(name):
    return pathlib.Path(name).read_bytes()


def read_files():
    """Returns what each file in the folder holds, apart from links and others with a dot in their names."""
    return {name: read(name) for name in os.listdir() if "." not in name}


def start(line, **options):
    """Starts a shell line, which has the program in $PROGRAM. The options are Popen's."""
    return subprocess.Popen(["bash", "-c", line], **{**PIPES, **options})


def finish(process, piped=None, timeout=60):
    try:
        output, messages = process.communicate(piped, timeout=timeout)
    finally:
        process.kill()
    return Result(process.returncode, output, messages)


def shell(line, **options):
    return finish(start(line, **options))


def run(arguments, recording, timeout=60):
    """Filters a recording in a new folder. It's piped in, unless the arguments have `--in rec`."""
    enter_new_folder({"rec": recording})
    process = subprocess.Popen([os.environ["PROGRAM"], *arguments], stdin=subprocess.PIPE, **PIPES)
    result = finish(process, None if "--in" in arguments else recording, timeout)
    assert read("rec") == recording, arguments
    return result


def check(result, code, output, message=None):
    """Checks a result, whose messages have to contain this one, or be empty if it's None."""
    assert (result.code, result.output.decode()) == (code, output), result
    assert message in result.messages.decode() if message else result.messages == b"", result
