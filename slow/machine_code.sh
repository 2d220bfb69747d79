#!/bin/sh
# Looks at the machine code of the two loops that make the output, by hand: slow/machine_code.sh PROGRAM
#
# Run this from the top of the project, on a release for x86-64. The scripts in test/ get a build that
# has no copies for newer processors.
set -eu

floats=$(stet asm bits "$1")
text=$(stet asm samples.write "$1")

case $floats in
  *"AVX2 copy"*) ;;
  *) echo "floats.bits has no copy for AVX2, which makes --out slower"; exit 1 ;;
esac

case $text in
  *"In Pipeline."*) echo "samples.write is inlined into the pipeline, which makes text slower"; exit 1 ;;
esac
