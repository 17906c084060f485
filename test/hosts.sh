#!/bin/sh
# Builds the library for C, and runs the C callers. It runs in the package's folder.
set -eu

stet build --lib c bonder.stet -o dist/c
for program in demo tests advice; do
  cc -O2 -Wall -Wextra -Werror -Idist/c hosts/c/$program.c hosts/c/stream.c hosts/c/modem.c \
    dist/c/libbonder.a -o dist/$program
  dist/$program
done
