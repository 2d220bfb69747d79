#!/bin/sh
# Looks at the machine code that makes a WAV's floats, by hand: slow/float_code.sh PROGRAM
#
# It has to have a copy for processors with AVX2, whose shifts and bit counts are quicker. Run this from
# the top of the project, on a release for x86-64. The scripts in test/ get a build with no such copies.
set -eu

code=$(stet asm bits "$1")
case $code in
  *"AVX2 copy"*) echo "floats.bits has a copy for AVX2" ;;
  *) echo "floats.bits has no copy for AVX2, which makes --out slower"; exit 1 ;;
esac
