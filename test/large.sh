#!/bin/sh
# Runs long recordings and long chunks through the built program, $PROGRAM, with real pipes.
set -eu

# Writes a triangular window of this length to the file `window`.
triangle() {
  { seq 0 $(($1 / 2)); seq $(($1 / 2 - 1)) -1 1; } > window
}

# Ten minutes at 48 kHz.
triangle 1024
recording() { seq -14400000 14399999; }
found=$(recording | "$PROGRAM" --length 1024 --hop 512 --window-file window --workers 4 cat | cksum)
[ "$found" = "$(recording | cksum)" ]

# Each chunk is far larger than a pipe, and cat answers before it has read the whole of one.
triangle 262144
seq 1 2000000 > in
"$PROGRAM" --length 262144 --hop 131072 --window-file window --workers 2 --in in cat > out
cmp in out

# This filter exits after each of them, while the next is still being written to it.
"$PROGRAM" --length 262144 --hop 131072 --window-file window --workers 2 --in in head -n 1 > out
cmp in out

# A reader that's slower than the timeout causes no gaps.
triangle 1024
"$PROGRAM" --length 1024 --hop 512 --window-file window --timeout 3s --in in cat \
  | { sleep 5; cat; } > out
cmp in out

# Lines that answer no chunk cost little, even when short chunks make the queue long.
seq 1 5000000 > in
timeout 60 "$PROGRAM" --length 1 --hop 1 --window 1 --in in sed p > out 2> err
cmp in out

# What's held doesn't grow with the recording. A signal ends each run, so its last gap is all that
# had been read and not yet written. That's at most the queues and 64 KB of output.
mkfifo pipe
for count in 300000 3000000; do
  "$PROGRAM" --length 1024 --hop 512 --window-file window --workers 2 cat < pipe > out 2> err &
  { seq 1 $count; kill $!; wait $! || true; } > pipe
  last=$(sed -n 's/.* to \([0-9]*\): the run stopped early/\1/p' err)
  held=$((${last:?} + 1 - $(wc -l < out)))
  if [ "$held" -gt 50000 ]; then echo "$held of $count samples were held"; exit 1; fi
done
