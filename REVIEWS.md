# Reviews
Bugs 1 to 3 below have since been fixed, and a filter that can't be started again is now waited for.
`--gaps` is no longer emptied when `--out` can't be created. The other findings stand.

## 2027-01-07, of 91bc2c2
Three bugs, all in the handling of files. None was found in the sums, the gaps' ranges or the named
windows. Below, `OA` is `overlap-add --length 1024 --hop 512 --window hann`, and `header` and `wav`
are from test/wavs.py.

### Bugs, worst first
**1. A second run with the same `--out` fills the first run's result with zeros, and it exits with 0.**
- Input: `c.wav` is `header(1, 16, 40_000_000) + b"\0\x40" * 20_000_000`, so every sample is 0.5. While
  one run is going, the command is started again by mistake, and stopped with Ctrl-C:

      OA --in c.wav --out o.wav --gaps g.csv cat &
      sleep 1.5; timeout -s INT 0.2 OA --in c.wav --out o.wav cat; wait $!

- Right: exit code 0 with no gaps means that `o.wav` is 0.5 throughout. Otherwise one of the runs has
  to be refused, or the first has to fail. SPEC.md never lets zeros stand silently for missing sound,
  and by rule 10 in NOTES.md the header never counts a frame that isn't in the file.
- Seen: the first run exits with 0, with no message and no row in `g.csv`. `o.wav` is a valid WAV of
  20,000,000 samples, and about 13,000,000 of them are 0.0. It's the same if the second run is of a
  short recording and finishes, and then both exit with 0. Nor does a run notice `: > o.wav`.

**2. A WAV whose sound goes on past its stated size loses the rest, with no warning.**
- Input: a plain RIFF with 4 GiB + 4,000 bytes of sound, whose 32-bit sizes have wrapped around. That's
  `header(2, 16, 4000)` and then the sound, which can be a sparse file. Eight channels of 24 bits at
  48 kHz pass 4 GiB in 62 minutes. A small case is `header(1, 16, 8) + b"\1\0" * 100000`, as from a
  recorder that died after it last wrote its header. Run `OA --in FILE cat`.
- Right: all of the sound, or else a warning or a refusal. What follows the stated size isn't a
  section, and by rule 1 in NOTES.md no sample is left out. The owner's ticket doesn't name this case,
  but it has a warning for sound that's too short, and refuses a size of 0.
- Seen: 1,000 of the 1,073,742,824 frames, as text or with `--out`, and 4 of the 100,000. The exit
  code is 0, with no message and no gap. `cat a.wav a.wav | OA cat` drops the second as silently.

**3. With `--out`, `--gaps /dev/stdout` wipes what's in the file that standard output is added to.**
- Input: `s.wav` is `wav(2, 16, range(1, 25))`, and the options are `--length 4 --hop 2 --window hann`.

      overlap-add OPTIONS --in s.wav --out a.wav --gaps /dev/stdout grep -v '^@4:1 ' >> all.csv
      overlap-add OPTIONS --in s.wav --out b.wav --gaps /dev/stdout cat >> all.csv

- Right: `all.csv` keeps the first run's row, `2,5,the worker skipped the chunk,1`. NOTES.md lets
  `--gaps` go to standard output here, and `>>` keeps what's there. It does with `>> all.csv 2>&1`.
- Seen: `all.csv` has only the second run's heading, so the list says that there were no gaps. And with
  `{ FIRST RUN; echo "finished a.wav, next is b.wav"; } > all.csv`, the echo overwrites the heading and
  the row's range.

### For the owner to decide
Each of these was tried. They're documented or defensible, but could hurt.
- **A piped recording isn't protected.** `cat r.wav | OA --out r.wav cat` replaced 10,000,000 frames with
  32,757, and exited with 0 after the `short` warning. The command can't see what feeds a pipe. Should
  it leave FILE alone until the recording has been read?
- **A filter that never works still replaces `--out`.** With `python3 mistyped.py`, an earlier good
  result became a few NaNs, with exit code 2. Should it survive a run that gives up?
- **Only Ctrl-C, SIGTERM and SIGHUP get a last gap,** though NOTES.md says "a signal". After Ctrl-\,
  SIGUSR1 or a CPU limit, as after `kill -9`, the `--gaps` list is empty, and the header can be 16 MB
  behind. One counted 0 of 1,253,376 frames. Should the signals that can be caught stop it cleanly?
- **`--gaps` is emptied by a run that's then refused** because `--out` can't be created. It can also be
  the filter's own script, which it overwrites.
- **A recording that's overwritten in place during a run,** and gets no shorter, isn't noticed.
- **No audio program has opened an `--out` file.** None was at hand for this review either.

The owner has already accepted the part of a line that a full disk leaves. It's still under 4,096 bytes,
and inside the last gap.

### Tried, with nothing found
- 1,500 random runs against a model in exact fractions, with 1 to 64 channels, each sample size, extreme
  values, negative constants, `--round`, `--out` and `--gaps`. Their filter crashed, died in mid-line,
  skipped, declined, repeated answers and wrote stray lines.
- 929 named windows at hops that have to work, up to the longest. All were accepted. For those with up
  to 60 parts, the weights that a worker got were within 0.8 of the formula, and `cat` changed nothing.
- Ctrl-C, SIGTERM, SIGHUP and a file size limit. A recording cut short in use, and `--out` renamed or
  removed in use. The recording as `--out` through a hard link and descriptors. Closed streams.
- A byte-order mark, CR LF, file names that aren't UTF-8, section names inside other sections, and filter
  arguments that look like options. Workers that flood their output, or leave a child running.
- 20 million samples with 200 workers, queues of 1 and 100,000, and chunks of up to 8 million. Each took
  under 6 seconds, and gave the same file.

## 2027-01-07, second review, of dd9a8ae
This one looked at what the first didn't: the workers' processes, terminals, stalled streams and exact
rounding. It found four bugs, all rare or small, and none as bad as the three above, which are still
open. `OA` is as above, and `SMALL` is `overlap-add --length 4 --hop 2 --window 0,1,2,1`.

### Bugs, worst first
**4. A worker's crash isn't noticed while another program holds its output open, and costs a chunk.**
- Input: a filter that has handed its output to a program that it didn't start, as a client may to a
  server that's already running. I staged that by hand:

      seq 1 40 | SMALL sh -c 'echo $$ > pid; while read -r l; do sleep 0.1; echo "$l"; done' &
      sleep 0.5; sleep 70 > /proc/$(cat pid)/fd/1 &
      sleep 0.1; kill -9 $(cat pid)

- Right: 1 to 40, with a warning and exit code 0. The process had answered, so by rule 7 in NOTES.md its
  chunks go to a new one. They do without the `sleep 70`, and the run takes 2 seconds.
- Seen: after 62 seconds, four `nan`s and exit code 1, with `gap in samples 8 to 11: the worker didn't
  answer in time`. If the worker isn't killed, the run waits out the timeout at its end, and says
  wrongly that the worker didn't exit.

**5. A WAV with 20 valid bits in 24 is refused, if its header is plain.**
- Input: `wav(1, 24, [16, 32, 48, 64])` with byte 34 set to 20, so a sample has 20 bits and takes 3
  bytes. Python's `wave` reads it. Run `SMALL --in FILE cat`.
- Right: 16, 32, 48 and 64, as with an extensible header. NOTES.md says that a sample's size is the
  room that it takes, "so 20 valid bits in 24 are read as 24". If the refusal is wanted, that line is wrong.
- Seen: it's refused, with `the recording has 20-bit samples`.

**6. At a few lengths, a named weight isn't the nearest whole number, though the nearest ones add up.**
- Input: `--length 147204 --hop 73602 --window hann`, with `tee` as the filter and a recording of ones.
- Right: weight 69739 is 993219 and weight 143341 is 6781, counting from 0. Their exact values are
  993218.50000000024 and 6781.49999999976. A file of the nearest weights is accepted, and README.md and
  NOTES.md say that the name then gives the same.
- Seen: 993218 and 6782. Lengths 224026 and 251042 also have two such weights each. The ticket's own
  rule, of less than 1 away, still holds, so the harm is slight.

**7. `--gaps` can't share a terminal with a recording that's named by `--in`.**
- Input: at a terminal, `SMALL --in /dev/stdin --gaps /dev/stderr cat`.
- Right: it runs, since NOTES.md says that `--gaps` may share a terminal.
- Seen: exit code 2, with `--gaps is one of the inputs`.

### More cases of the bugs above
- **Bug 1 is in `--gaps` too.** A second run with the same list wiped a running one's row for samples 2
  to 5. The first went on to leave a well-formed list that had only its later gap.
- **Bug 2 is in RF64 too.** With 2,000 bytes of sound in `ds64` and 8 in the `data` section's own size,
  4 of 1,000 frames came out, with exit code 0 and no message.

### For the owner to decide
Each of these was tried. They're documented or defensible, but could hurt.
- **A moment in which the filter can't be started can cost the rest of the run.** Each failed start
  loses a chunk, with no pause before the next. With a filter that exits after each chunk, rebuilding
  it with `gcc` during a run lost 262 chunks. Moving it away for one second lost 4,547,584 of 4,800,000
  samples. So can a lack of descriptors: 330 workers under a hard limit of 1,024 started, and then lost
  chunks. The gaps are all reported. Should it wait and try again, or stop early?
- **A filter that skips a long stretch costs a whole timeout for each chunk** once its queue is full. One
  that skips silent chunks took 61 timeouts for one second of silence at 48 kHz, which is an hour by
  default. Declining a chunk avoids that, but only NOTES.md says how. Should "Writing a filter" say it?
- **A text recording that ends within a number gets a wrong last sample,** with exit code 0 and no
  warning. A file that was still being written gave `1146` for `114628`, and none of the later lines.
  A WAV gets the `short` warning. Should a last line with no ending get one, or a file that has grown?
- **A second Ctrl-C leaves no last gap, and no message.** If standard error is stalled, as by a pager,
  the first takes 5 seconds, which invites a second. `--out` then counted 0 of its 143,360 frames. One
  Ctrl-C did all that it should.
- **A filter that logs to standard error can lose chunks by it.** It lost one when nothing read that
  stream for longer than the timeout, and all of them under `stty tostop`.

### Tried, with nothing found
- 2,000 runs that were stopped at a random moment by SIGINT, SIGTERM or SIGHUP, sent to the command, its
  group or every process, while workers exited, crashed or hung. The output went to a file, a pipe, a
  socket, a terminal or a WAV. It always ended with a whole frame, and matched the gaps exactly.
- `nohup`, a terminal that's closed or paused, suspending the command or its workers, streams that a
  worker makes non-blocking, and replacing the command's own file during a run.
- A filter's environment, signals and descriptors, and arguments that are empty or aren't UTF-8. `awk`
  as a filter at lengths from 4 to 65536, and a worker that leaves a daemon.
- 20,000 restarts and 1,500 timeouts, with no growth in memory or descriptors. 3,000 workers, a section
  of 3 GB down a pipe, and standard input that begins partway through a file.
