"""Measures whether the program's memory grows during a run.

The allocator holds on to freed pages for a second or two, so the peak of a busy run varies by several
MB, which would hide a small leak. So the input pauses now and then, and the memory is read at rest.
"""
import collections
import os
import statistics
import subprocess
import tempfile
import time

REST_SECONDS = 3
MAX_GROWTH_KB = 1536

Run = collections.namedtuple("Run", ["code", "printed", "early_kb", "late_kb", "peak_kb"])


def resting_kb(pid):
    time.sleep(REST_SECONDS)
    with open(f"/proc/{pid}/status") as status:
        [line] = [line for line in status if line.startswith("RssAnon:")]
    return int(line.split()[1])


def measure(line, feed, size, early=(), late=()):
    """Runs a shell line that begins with the program.

    `feed(pipe, start, end)` writes that part of a recording of this size. The run rests at each
    position in `early` and `late`. They're before the end, where it would free what it had leaked.
    """
    assert all(position < size for position in late)
    with tempfile.TemporaryDirectory() as folder:
        report, pid_file = os.path.join(folder, "report"), os.path.join(folder, "pid")
        timed = f"env time -q -f '%x %M' -o {report} sh -c 'echo $$ > {pid_file}; exec \"$@\"' sh {line}"
        with subprocess.Popen(timed, shell=True, stdin=subprocess.PIPE, stdout=subprocess.PIPE) as process:
            readings, start = {}, 0
            for end in [*early, *late]:
                feed(process.stdin, start, end)
                process.stdin.flush()
                with open(pid_file) as file:
                    readings[end] = resting_kb(int(file.read()))
                start = end

            feed(process.stdin, start, size)
            printed, _ = process.communicate()

        with open(report) as file:
            code, peak = map(int, file.read().split())

    return Run(code, printed, [readings[at] for at in early], [readings[at] for at in late], peak)


def is_level(name, run, max_peak_kb):
    """A leak shows at rest. What piles up only while the run is busy, such as a queue, shows in the peak."""
    print(f"{name}: {run.early_kb} KB at rest, later {run.late_kb} KB, and at most {run.peak_kb} KB", flush=True)

    # One reading can still be off by 1 MB either way.
    growth = statistics.median(run.late_kb) - statistics.median(run.early_kb)
    return growth <= MAX_GROWTH_KB and run.peak_kb <= max_peak_kb
