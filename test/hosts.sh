#!/bin/sh
# Builds the library for C, and runs the C callers. It runs in the package's folder.
set -eu

stet build --lib c bonder.stet -o dist/c
for program in demo tests advice throttling poor_coverage jitter outages guesses deadlines refusals; do
  cc -O2 -Wall -Wextra -Werror -Idist/c hosts/c/$program.c hosts/c/stream.c hosts/c/modem.c \
    dist/c/libbonder.a -lm -o dist/$program
done

# They run side by side, to keep this under a minute.
processes=
for command in demo tests "advice steady" "advice jittery" "advice changing" "throttling slow" \
  poor_coverage jitter outages guesses deadlines refusals; do
  dist/$command &
  processes="$processes $!"
done

status=0
for process in $processes; do wait "$process" || status=1; done
exit $status
