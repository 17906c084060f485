#!/bin/sh
# Runs the C callers whose plans have to last until an end. It runs in the package's folder, and beside
# the other scripts, so it has a build of its own.
set -eu

stet build --lib c bonder.stet -o dist/pacing/c
for program in pacing lasting; do
  cc -O2 -Wall -Wextra -Werror -Idist/pacing/c hosts/c/$program.c hosts/c/stream.c hosts/c/modem.c \
    dist/pacing/c/libbonder.a -lm -o dist/pacing/$program
done

dist/pacing/pacing
dist/pacing/lasting
