# Notes

## Open questions about the spec
- Is a missing script always a failure to start, for rule 14? With `python3 filter.py` as the command,
  `python3` does start, and the run only sees a process that ended without answering. That loses a
  chunk each time. Named as `./filter.py`, the script is waited for.

## Rules that must always hold
1. Chunks start at zero and step by exactly the hop, and no sample of my recording is left out.
2. The windows over every sample, even the first and the last, add up to the same constant. A window
   and hop for which they don't are refused.
3. Normalizing loses nothing: a filter that changes nothing gives me back exactly my recording, as
   text or as a WAV.
4. However often a chunk is sent, it is either added into the output, once and in its own place, or
   reported as one gap with its exact sample range, and never both.
5. A sample in a gap never looks like a measurement: it is neither zero nor a partial sum. The one
   exception is what a full disk leaves, as below.
6. A slow worker holds the stream back. Nothing is dropped for it, and memory doesn't grow with the
   length of the recording.
7. A chunk is lost to a worker's exit only if that process had answered nothing, and no chunk is sent
   again forever.
8. Neither the output nor a run's messages go into my recording or window file.
9. A channel's samples and gaps depend only on the outcomes of its own chunks, unless the run stops
   early.
10. The header that `--out` writes never counts a frame that isn't wholly in the file.
11. Each weight of a named window is less than 1 away from 1,000,000 times its formula.
12. The same name, length and hop always give the same weights.
13. When a bad line or a WAV's leftover bytes end my recording, all before them comes out as it would
    alone, and the exit code isn't 0 or 1.
14. A failure to start the filter never turns a sample into `nan`.
15. One run never damages another's `--out` or `--gaps`.

## Other rules
- The recording gets a lead-in of `length - hop` silent samples, and starts count from the beginning
  of that. Without it, fewer windows would overlap the early samples than the rest. Silence also
  fills out the last chunks. Neither is in the output, and gaps are named by the recording's own
  sample numbers.
- A text recording and the workers' chunks are lines of decimal integers, so that nothing is rounded
  on the way and a gap can be told from silence.
- A gap covers all of its chunk, even where the weight is 0, since a filter can move sound there.
  The gaps of neighboring chunks may overlap, and are listed separately, in order.
- A sample that isn't whole is written as an exact fraction, whose denominator is the size of the
  constant. It isn't reduced.
- If a run stops early, for a failed read or write, a signal, `--give-up` or a filter that can't be
  started again, all that was sent and not yet written is reported as one last gap in each channel,
  all with the same range. The output has no `nan`s for it, and just ends, with a whole frame.
- Only a write that a disk or a terminal takes in part can leave more: under 4,096 bytes of the last
  gap's first samples, perhaps ending in `1146` for `114628`. That's left as it is, since other
  programs may be writing to the file too. The gap is what counts.
- A run gives up, with exit code 2, just when its first `--give-up` chunks are all lost because a
  process ended, timed out or had to be replaced, even if no chunk follows. Each has its gap, and the
  output ends after the frames that no later chunk overlaps in any channel. A skip only shows when a
  later chunk is answered, so without one it counts as a timeout or an ending.
- A failed write to the `--gaps` file stops the run, and any part of that row is taken back. In a
  standard stream it can't be, and the list ends there. If the last gap can't be listed, a message
  says so, and the exit code is still that of the first failure. A file that can't be created is a bad
  option. Like the output, the list isn't synced to the disk.
- A run is refused if its standard output is the same ordinary file as the recording or the window,
  even one that `>` has emptied. That's before any worker starts or the `--gaps` file is touched. If
  standard error is one of those files, it exits with 2 and no message. A command line that can't be
  parsed names no files, so its message is always written.
- `--gaps` is refused if it's the file or pipe of the recording, the window or the output, even by
  `<`, `>` or `|`. It may share a terminal. If it's where standard error goes, its rows appear among
  the messages.
- A blank line in a text recording is bad, and so is one of over 4,096 bytes with its ending. Nothing
  after a bad line is read. Its message follows the output, and is given even if the run stops early
  once it has reached the line.
- A recording in a file is read up to the size that it had at the start. If it's found to have become
  shorter, the run stops early.
- An answer with the right label and anything else wrong makes that chunk a gap, and the worker
  carries on. So a filter can decline a chunk by answering with just its label.
- An answer to a later chunk makes gaps of the worker's earlier ones.
- A worker's line that answers no waiting chunk is ignored, with one warning for each worker. So is
  a last line with no ending, without the warning, since it may have been cut short.
- A worker whose line passes 64 bytes a sample, plus 1,024, is replaced as if it had timed out.
- The timeout only runs while the command is waiting for that worker. Suspending the command, as by
  Ctrl-Z, uses up at most a tenth of it each time, or 1 ms if that's more.
- Unless the run stops early, a worker is replaced however often it fails, and each failure costs at
  most one chunk.
- A filter that can't be started again, for any reason, is tried every 100 ms, or more often if the
  timeout is under a second. That has no warning, and doesn't count for `--give-up`. Once it starts,
  it gets the whole timeout to answer. If it never starts, the output ends before the first frame of
  the chunk that was waiting for it.
- If a process that has answered a chunk, even badly or by declining it, exits or dies of a signal,
  all that it owes go to a new process, in order, and the timeout starts again. Unless it exited
  with 0, a warning says how it ended. The exit code doesn't change.
- A process that ends without having answered loses the oldest chunk that it owes. So does one that's
  stopped for using the terminal, whatever it has answered.
- But a shell or Python exits with 2, 126 or 127 if its script goes missing just as it starts. So after
  one of those codes the filter is started again at once, and if it can't be, nothing is lost. By rule
  7, a chunk is only spared that way once.
- A worker that fails, or doesn't exit, when it owes nothing gets a warning. Its answers stand, and
  the exit code doesn't change. It owes a chunk once the command has begun to send it, which it
  doesn't do to a process that has already ended.
- Workers share the command's standard error, and whatever they start is killed when they end.

### Two runs at once
- A run has its `--out` and `--gaps` from before its workers start, or from when it creates them.
- Standard error counts as a file that the run adds to, and so does standard output if the samples or
  the list go there. Runs may share such a file, but not with one that replaces it, and whichever
  comes second is refused. If its standard error is that file, it exits with 2 and no message.

### Named windows
- A weight is the nearest whole number, wherever those add up to a constant. So a name gives the same
  results as any accepted file that was made by rounding its formula.
- Often they don't, and rule 2 would refuse a hop that has to work. Then, among each set of weights
  that overlap, the fewest are rounded the other way that give the formula's own sum. Those nearest
  to a half go first, and the earliest of any that tie.
- That's only done at the hops that have to work. At any other, the nearest whole numbers are accepted
  or refused as a file of them would be. So `hann` works with `--length 5 --hop 2`, and not with
  `--length 8 --hop 3`.
- A letter of any alphabet makes `--window` a name.

### Reading a WAV
- A header is broken if it ends before the sound, has no `fmt ` section before the sound or has two,
  has a rate of 0, or has a frame size that doesn't match its channels and bits. So is an RF64 that
  doesn't begin with `ds64`. A wrong RIFF size or byte rate does no harm, and is let through.
- A sample's size is the room that it takes. So 20 valid bits in 24 are read as 24.
- What follows the sound is read once the sound has been written, so a run that stops early says
  nothing of it. A run waits for a pipe to close, unless it finds something that isn't a section. In
  an RF64, those sections' sizes may be in `ds64` too.
- A WAV whose sound ends before its first whole frame is an empty recording, with the `short` warning.
- With several channels, an answer's label needs its channel, and with one it can't have one.
- The `--gaps` file is created once the recording's first bytes, or its header, have been read, since
  its columns depend on them. So a WAV that's refused leaves it alone.

### Writing a WAV
- With one or two channels the header is plain. With more it's extensible, and has the recording's
  speaker positions, if any. No other section is copied. A byte rate that doesn't fit in its field is
  written as 0xFFFFFFFF.
- FILE is emptied and written in place, as by `>`, so a link to it sees the new sound.
- The frames are synced to the disk before the header counts them, after each 16 MB and at the end.
  So after `kill -9` or a power cut, the header may count fewer frames than the file has.
- Both FILE and the `--gaps` file are opened before either is emptied, and the list is begun first. So
  a run that fails in between can leave a new one with nothing in it.
- A run that's interrupted before it has opened FILE, as while it waits for the recording's header,
  leaves FILE alone, and says so.
- If FILE is where standard error goes, the refusal has no message if FILE has anything in it, as
  after `2>> FILE`, since that would change it. If it's empty, as after `2> FILE`, the message is
  written.
- With `--out`, no samples go to standard output, so `--gaps` may.
