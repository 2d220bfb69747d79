#!/bin/sh
# Runs the built program, $PROGRAM, with real workers. Each case has an empty folder of its own.
set -eu

top=$PWD
trap '[ $? = 0 ] || echo "failed: $current"' EXIT

new_case() {
  current=$1
  cd "$(mktemp -d "$top/case.XXXXXX")"
  window='--length 4 --hop 2 --window 0,1,2,1'
}

nans() { seq "$1" | sed 's/.*/nan/'; }

# Filters the file `in` with $window, into out and err, and checks the exit code.
expect_exit() {
  expected_code=$1
  shift
  code=0
  "$PROGRAM" $window "$@" < in > out 2> err || code=$?
  if [ "$code" != "$expected_code" ]; then
    echo "$*: expected exit code $expected_code, but got $code: $(cat err)"
    exit 1
  fi
}

expect_lines() { printf '%s\n' "$@" | diff - out; }

new_case "a filter that changes nothing gives the recording back"
seq -5000 5000 > in
expect_exit 0 --workers 3 --queue 1 cat
cmp in out

new_case "the default queue allows for a filter that doesn't flush its answers"
seq -5000 5000 > in
expect_exit 0 --workers 2 sed -e ''
cmp in out

new_case "--round sends a tie to the even integer"
window='--length 2 --hop 2 --window 2,2'
printf '%s\n' 0 1 2 -1 -2 -3 > in
expect_exit 0 --round awk '{ for (i = 2; i <= NF; i++) $i = $i + 1 } { print }'
expect_lines 0 2 2 0 -2 -2

new_case "a negative constant gives a positive denominator"
window='--length 4 --hop 2 --window-file weights'
printf -- '-1, -3\r\n-2 0\n' > weights
printf ' 1\r\n-2\r\n0' > in
expect_exit 0 awk '{ for (i = 2; i <= NF; i++) $i = $i + 1 } { print }'
expect_lines 1/3 -8/3 -2/3

new_case "a window whose overlaps are uneven is refused"
window='--length 4 --hop 2 --window 1,2,3,1'
seq 1 2 > in
expect_exit 2 cat
diff /dev/null out
grep -q constant err

new_case "a chunk that's declined is a gap, and stray lines cost nothing"
seq 1 8 > in
expect_exit 1 \
  sh -c 'while read -r l; do echo hello; case $l in "@4 "*) echo @4;; *) echo "$l";; esac; done'
expect_lines 1 2 nan nan nan nan 7 8
grep -q 'samples 2 to 5' err

new_case "the lines before a bad one are the recording"
{ seq 1 100000; echo x; echo 9; } > in
expect_exit 2 --workers 4 cat
seq 1 100000 | cmp - out
echo "overlap-add: line 100001 isn't a 32-bit integer" | diff - err

new_case "the chunks that are lost before a bad line have their usual gaps"
{ seq 1 7; echo; } > in
expect_exit 2 grep -v '^@4 '
expect_lines 1 2 nan nan nan nan 7
diff - err <<'END'
overlap-add: gap in samples 2 to 5: the worker skipped the chunk
overlap-add: line 8 isn't a 32-bit integer
END

new_case "a filter may exit after each chunk"
seq 1 12 > in
expect_exit 0 head -n 1
cmp in out
diff /dev/null err

new_case "a filter that exits may then be missing for a while"
seq 1 12 > in
cat > worker <<'END'
read -r l
case $l in
  '@0 '*) sleep 0.5; echo "$l" ;;
  '@2 '*) mv filter away; sleep 1.5; mv away filter; echo "$l"; cat ;;
  *) echo "$l"; cat ;;
esac
END
ln -s /bin/sh filter
expect_exit 0 --workers 2 ./filter worker
cmp in out
diff /dev/null err

new_case "a script may go just after its interpreter has started"
seq 1 12 > in
# This interpreter moves the script away the first time.
printf '#!/bin/sh\n[ -e moved ] || { mv script away; touch moved; }\nexec sh "$1"\n' > interpreter
printf '#!./interpreter\nexec head -n 1\n' > script
chmod +x interpreter script
{ for _ in $(seq 100); do [ -e moved ] || sleep 0.1; done; sleep 2; mv away script; } &
expect_exit 0 ./script
cmp in out
wait

new_case "if the filter stays missing, the run stops early"
window='--length 2 --hop 2 --window 1,1'
seq 1 6 > in
ln -s /bin/sh filter
expect_exit 2 --timeout 1s ./filter -c 'rm filter; head -n 1'
expect_lines 1 2
diff - err <<'END'
overlap-add: gap in samples 2 to 5: the run stopped early
overlap-add: can't start ./filter: no such file or folder
END

new_case "a filter that's missing at the outset is refused"
seq 1 12 > in
expect_exit 2 ./missing
grep -q 'no such file or folder' err

new_case "a passing crash costs nothing"
seq 1 16 > in
expect_exit 0 --workers 2 \
  sh -c 'n=0; while read -r l; do n=$((n+1)); if [ $n = 3 ]; then kill -9 $$; fi; echo "$l"; done'
cmp in out
[ "$(sort -u err)" = 'overlap-add: the worker was killed by signal 9, so its chunks are sent again' ]

new_case "a chunk that always crashes the filter is sent again once, and is then one gap"
seq 1 8 > in
expect_exit 1 sh -c 'while read -r l; do case $l in "@4 "*) exit 3;; esac; echo "$l"; done'
expect_lines 1 2 nan nan nan nan 7 8
diff - err <<'END'
overlap-add: the worker exited with code 3, so its chunks are sent again
overlap-add: gap in samples 2 to 5: the worker exited with code 3
END

new_case "a crash and a hang each cost one chunk, and the hung worker's own child is killed with it"
seq 1 12 > in
cat > worker <<'END'
while read -r line; do
  case $line in
    '@2 '*) kill -9 $$ ;;
    '@10 '*) sleep 100 & echo $! > sleeper; wait ;;
  esac
  echo "$line"
done
END
expect_exit 1 --workers 2 --timeout 3s sh worker
expect_lines nan nan nan nan 5 6 7 8 nan nan nan nan
diff - err <<'END'
overlap-add: gap in samples 0 to 3: the worker was killed by signal 9
overlap-add: gap in samples 8 to 11: the worker didn't answer in time
END
if kill -0 "$(cat sleeper)" 2> /dev/null; then echo "the worker's child survived"; exit 1; fi

new_case "a run gives up on a filter that fails on its first 10 chunks, even if there are no more"
for count in 40 18; do
  seq 1 $count > in
  expect_exit 2 --workers 3 false
  nans 18 | diff - out
  grep -q 'never worked.*--give-up' err
done

new_case "a run gives up on a filter that hangs"
seq 1 40 > in
expect_exit 2 --give-up 3 --workers 2 --timeout 200ms sleep 5
nans 4 | diff - out
grep -q 'never worked.*--give-up' err

new_case "a run doesn't give up with fewer chunks than --give-up"
seq 1 16 > in
expect_exit 1 false
nans 16 | diff - out

new_case "a run doesn't give up with --give-up 0"
seq 1 24 > in
expect_exit 1 --give-up 0 false
nans 24 | diff - out

new_case "a run doesn't give up once a chunk has been answered"
seq 1 10 > in
expect_exit 1 --give-up 2 \
  sh -c 'while read -r l; do case $l in "@2 "*|"@4 "*|"@6 "*) exit 3;; esac; echo "$l"; done'
{ nans 8; seq 9 10; } | diff - out
grep -q 'gap in samples 4 to 7' err

new_case "the output can't be added to the recording"
seq 1 5 > rec
code=0
"$PROGRAM" $window --in rec cat >> rec 2> err || code=$?
seq 1 5 | diff - rec
[ "$code" = 2 ]
echo 'overlap-add: standard output is the same file as the recording' | diff - err

new_case "a recording is left alone if --gaps or --out names it"
printf '%s\n' 5 -7 9 > rec
seq 1 2 > in
expect_exit 2 --in rec --gaps ./rec cat
diff /dev/null out
grep -q inputs err
expect_exit 2 --out rec cat
diff /dev/null out
grep -q WAV err
expect_exit 0 --in rec cat
expect_lines 5 -7 9

new_case "the list of gaps can't replace a recording or an output that the shell has opened"
seq 1 12 > in
expect_exit 2 --gaps in cat
grep -q 'is one of the inputs' err
seq 1 12 | cmp - in
expect_exit 2 --gaps out cat
grep -q 'is the file that the samples go to' err

new_case "the list of gaps can be a new file, an earlier list or a device that the streams share"
seq 1 12 > in
expect_exit 0 --gaps gaps.csv cat
expect_exit 0 --gaps gaps.csv cat
"$PROGRAM" --length 1 --hop 1 --window 1 --gaps /dev/null cat < /dev/null > /dev/null

new_case "the list of gaps can't get into a pipe that carries the samples"
seq 1 12 > in
"$PROGRAM" --length 1 --hop 1 --window 1 --gaps /dev/stdout cat < in 2> err | cat > out
diff /dev/null out

new_case "the list of gaps isn't overwritten by the messages"
seq 1 12 > in
expect_exit 1 --gaps err grep -v '^@4 '
grep -qx 'first,last,reason' err
