# Reviews

## 2027-01-07, of 91bc2c2
Three bugs, all in the handling of files. None was found in the sums, the gaps' ranges or the named
windows. Below, `OA` is `overlap-add --length 1024 --hop 512 --window hann`, and `header` and `wav`
are from test/wavs.py.

### Bugs, worst first
**1. A second run with the same `--out` fills the first run's result with zeros, and it exits with 0.**
- Input: `c.wav` is `header(1, 16, 40_000_000) + b"\0\x40" * 20_000_000`, so every sample is 0.5. While
  one run is going, the command is started again by mistake, and stopped with Ctrl-C:

      OA --in c.wav --out o.wav --gaps g.csv cat &
      sleep 1.5; timeout -s INT 0.2 OA --in c.wav --out o.wav cat; wait $!

- Right: exit code 0 with no gaps means that `o.wav` is 0.5 throughout. Otherwise one of the runs has
  to be refused, or the first has to fail. SPEC.md never lets zeros stand silently for missing sound,
  and by rule 10 in NOTES.md the header never counts a frame that isn't in the file.
- Seen: the first run exits with 0, with no message and no row in `g.csv`. `o.wav` is a valid WAV of
  20,000,000 samples, and about 13,000,000 of them are 0.0. It's the same if the second run is of a
  short recording and finishes, and then both exit with 0. Nor does a run notice `: > o.wav`.

**2. A WAV whose sound goes on past its stated size loses the rest, with no warning.**
- Input: a plain RIFF with 4 GiB + 4,000 bytes of sound, whose 32-bit sizes have wrapped around. That's
  `header(2, 16, 4000)` and then the sound, which can be a sparse file. Eight channels of 24 bits at
  48 kHz pass 4 GiB in 62 minutes. A small case is `header(1, 16, 8) + b"\1\0" * 100000`, as from a
  recorder that died after it last wrote its header. Run `OA --in FILE cat`.
- Right: all of the sound, or else a warning or a refusal. What follows the stated size isn't a
  section, and by rule 1 in NOTES.md no sample is left out. The owner's ticket doesn't name this case,
  but it has a warning for sound that's too short, and refuses a size of 0.
- Seen: 1,000 of the 1,073,742,824 frames, as text or with `--out`, and 4 of the 100,000. The exit
  code is 0, with no message and no gap. `cat a.wav a.wav | OA cat` drops the second as silently.

**3. With `--out`, `--gaps /dev/stdout` wipes what's in the file that standard output is added to.**
- Input: `s.wav` is `wav(2, 16, range(1, 25))`, and the options are `--length 4 --hop 2 --window hann`.

      overlap-add OPTIONS --in s.wav --out a.wav --gaps /dev/stdout grep -v '^@4:1 ' >> all.csv
      overlap-add OPTIONS --in s.wav --out b.wav --gaps /dev/stdout cat >> all.csv

- Right: `all.csv` keeps the first run's row, `2,5,the worker skipped the chunk,1`. NOTES.md lets
  `--gaps` go to standard output here, and `>>` keeps what's there. It does with `>> all.csv 2>&1`.
- Seen: `all.csv` has only the second run's heading, so the list says that there were no gaps. And with
  `{ FIRST RUN; echo "finished a.wav, next is b.wav"; } > all.csv`, the echo overwrites the heading and
  the row's range.

### For the owner to decide
Each of these was tried. They're documented or defensible, but could hurt.
- **A piped recording isn't protected.** `cat r.wav | OA --out r.wav cat` replaced 10,000,000 frames with
  32,757, and exited with 0 after the `short` warning. The command can't see what feeds a pipe. Should
  it leave FILE alone until the recording has been read?
- **A filter that never works still replaces `--out`.** With `python3 mistyped.py`, an earlier good
  result became a few NaNs, with exit code 2. Should it survive a run that gives up?
- **Only Ctrl-C, SIGTERM and SIGHUP get a last gap,** though NOTES.md says "a signal". After Ctrl-\,
  SIGUSR1 or a CPU limit, as after `kill -9`, the `--gaps` list is empty, and the header can be 16 MB
  behind. One counted 0 of 1,253,376 frames. Should the signals that can be caught stop it cleanly?
- **`--gaps` is emptied by a run that's then refused** because `--out` can't be created. It can also be
  the filter's own script, which it overwrites.
- **A recording that's overwritten in place during a run,** and gets no shorter, isn't noticed.
- **No audio program has opened an `--out` file.** None was at hand for this review either.

The owner has already accepted the part of a line that a full disk leaves. It's still under 4,096 bytes,
and inside the last gap.

### Tried, with nothing found
- 1,500 random runs against a model in exact fractions, with 1 to 64 channels, each sample size, extreme
  values, negative constants, `--round`, `--out` and `--gaps`. Their filter crashed, died in mid-line,
  skipped, declined, repeated answers and wrote stray lines.
- 929 named windows at hops that have to work, up to the longest. All were accepted. For those with up
  to 60 parts, the weights that a worker got were within 0.8 of the formula, and `cat` changed nothing.
- Ctrl-C, SIGTERM, SIGHUP and a file size limit. A recording cut short in use, and `--out` renamed or
  removed in use. The recording as `--out` through a hard link and descriptors. Closed streams.
- A byte-order mark, CR LF, file names that aren't UTF-8, section names inside other sections, and filter
  arguments that look like options. Workers that flood their output, or leave a child running.
- 20 million samples with 200 workers, queues of 1 and 100,000, and chunks of up to 8 million. Each took
  under 6 seconds, and gave the same file.
