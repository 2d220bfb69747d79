# Notes

## Rules that must always hold
1. Chunks start at zero and step by exactly the hop, and no sample of my recording is left out.
2. The windows over every sample, even the first and the last, add up to the same constant. A window
   and hop for which they don't are refused.
3. Normalizing loses nothing: a filter that changes nothing gives me back exactly my recording, as
   text or as a WAV.
4. However often a chunk is sent, it is either added into the output, once and in its own place, or
   reported as one gap with its exact sample range, and never both. No chunk is sent again forever.
5. A sample in a gap never looks like a measurement: it is neither zero nor a partial sum. The one
   exception is what a full disk leaves, as below.
6. A slow worker holds the stream back. Nothing is dropped for it within the timeout, and memory
   doesn't grow with the length of the recording.
7. When the run sees a worker exit, that loses a chunk only if the process had answered nothing. A
   failure to start the filter never loses one.
8. Neither the output nor a run's messages go into my recording or window file, and one run never
   damages another's `--out` or `--gaps`.
9. A channel's samples and gaps depend only on the outcomes of its own chunks, unless the run stops
   early.
10. The header that `--out` writes never counts a frame that isn't wholly in the file.
11. Each weight of a named window is less than 1 away from 1,000,000 times its formula, and the same
    name, length and hop always give the same weights.
12. When a bad line or a WAV's leftover bytes end my recording, all before them comes out as it would
    alone, and the exit code isn't 0 or 1.

## Other rules
These are the ones that neither SPEC.md nor README.md gives.

### Samples and gaps
- The recording gets a lead-in of `length - hop` silent samples, and starts count from the beginning
  of that. Without it, fewer windows would overlap the early samples than the rest. Silence also
  fills out the last chunks. Neither is in the output, and gaps are named by the recording's own
  sample numbers.
- A gap covers all of its chunk, even where the weight is 0, since a filter can move sound there.
  The gaps of neighboring chunks may overlap, and are listed separately, in order.
- A fraction's denominator is the size of the constant. It isn't reduced.

### Stopping early
- A failed read or write stops a run early. Whatever stops it, the output has no `nan`s for the last
  gap, and ends with a whole frame. Only a write that a disk or a terminal takes in part can leave
  more: under 4,096 bytes of the last gap's first samples, perhaps ending in `1146` for `114628`.
  That isn't cut off, since other programs may be writing to the file too.
- A run gives up after its first `--give-up` chunks even if no chunk follows them.
- If a write to the `--gaps` file fails, any part of that row is taken back. In a standard stream it
  can't be, and the list ends there. If the last gap can't be listed, a message says so, and the exit
  code is still that of the first failure.
- A run that's interrupted before it has opened `--out`, as while it waits for the recording's header,
  leaves the file alone, and says so.

### Workers
- An answer with the right label and anything else wrong makes that chunk a gap, and the worker
  carries on. It counts as having answered, as does one that declines.
- With several channels, an answer's label needs its channel, and with one it can't have one.
- A line that answers no waiting chunk is ignored, with one warning for each worker. So is a last line
  with no ending, without the warning, since it may have been cut short.
- A worker that writes too long a line, or is stopped for using the terminal, is replaced as if it had
  timed out. Unless the run stops early, a worker is replaced however often it fails.
- The timeout only runs while the command is waiting for that worker, and a new process gets the whole
  of it. Suspending the command, as by Ctrl-Z, uses up at most a tenth of it each time, or 1 ms if
  that's more.
- A worker owes a chunk once the command has begun to send it, which it doesn't do to a process that
  has already ended. One that ends without losing a chunk gets a warning, unless it exited with 0. So
  does one that doesn't exit at the end of its input. Neither changes the exit code.
- A filter that can't be started again, for any reason, is tried every 100 ms, or more often if the
  timeout is under a second. That has no warning, and doesn't count for `--give-up`.
- A shell or Python exits with 2, 126 or 127 if its script goes missing just as it starts. So when a
  process ends that way without having answered, the filter is started again at once, and if it can't
  be, nothing is lost and there's no warning. By rule 4, a chunk is only spared that way once.
- Workers share the command's standard error, and whatever they start is killed when they end.

### Which files a run may use
- Output that goes to the recording or the window file is refused if that's an ordinary file, even one
  that `>` has emptied. That's before any worker starts or the `--gaps` file is touched.
- `--gaps` is refused if it's the file or pipe of the recording, the window or the samples, even by
  `<`, `>` or `|`, or if it can't be created. It may share a terminal or another device with a
  standard stream, but not with an input that an option names.
- A refusal has no message if standard error is the recording, the window file, a file that another
  run is replacing, or an `--out` that has anything in it, as after `2>> FILE`. A command line that
  can't be parsed names no files, so its message is always written.
- A run has its `--out` and `--gaps` from before its workers start, or from when it creates them.
- Standard error counts as a file that the run adds to, and so does standard output if the samples or
  the list go there. Runs may share such a file, but not with one that replaces it, and whichever
  comes second is refused.
- `--gaps` and then `--out` are opened once the recording's first bytes, or its header, have been read,
  so a WAV that's refused leaves them alone. Both are opened before either is emptied, and the list is
  begun first. So a run that fails in between can leave a new one with nothing in it.

### Named windows
- Where the rounded weights are uneven at a hop that has to work, then among each set of weights that
  overlap, the fewest are rounded the other way that give the formula's own sum. Those nearest to a
  half go first, and the earliest of any that tie.
- A letter of any alphabet makes `--window` a name.

### Reading the recording
- A recording in a file is read up to the size that it had at the start. If it's found to have become
  shorter, the run stops early.
- A blank line in a text recording is bad, and so is one of over 4,096 bytes with its ending. Nothing
  after a bad line is read. Its message follows the output, and is given even if the run stops early
  once it has reached the line.
- A WAV's header is broken if it ends before the sound, has no `fmt ` section before the sound or has
  two, has a rate of 0, or has a frame size that doesn't match its channels and bits. So is an RF64's
  that doesn't begin with `ds64`. A wrong RIFF size or byte rate does no harm, and is let through.
- A WAV whose sound ends before its first whole frame is an empty recording, with the `short` warning.
- What follows the sound is read once the sound has been written, so a run that stops early says
  nothing of it. A run waits for a pipe to close, unless it finds something that isn't a section. In
  an RF64, those sections' sizes may be in `ds64` too.

### Writing a WAV
- With one or two channels the header is plain. With more it's extensible, and has the recording's
  speaker positions, if any. No other section is copied. A byte rate that doesn't fit in its field is
  written as 0xFFFFFFFF.
- The file is emptied and written in place, as by `>`, so a link to it sees the new sound.
- The frames are synced to the disk before the header counts them, after each 16 MB and at the end.
  So after `kill -9` or a power cut, the header may count fewer frames than the file has. Text output
  and the list of gaps aren't synced.
