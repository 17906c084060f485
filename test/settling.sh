#!/bin/sh
# Runs the C callers whose streams take minutes to settle, which would put hosts.sh over a minute. It
# runs in the package's folder, and beside hosts.sh, so it has a build of its own.
set -eu

stet build --lib c bonder.stet -o dist/settling/c
for program in advice dropping throttling; do
  cc -O2 -Wall -Wextra -Werror -Idist/settling/c hosts/c/$program.c hosts/c/stream.c hosts/c/modem.c \
    dist/settling/c/libbonder.a -lm -o dist/settling/$program
done

processes=
for command in "advice sparse" dropping "throttling policed" "throttling shallow" "throttling lossy"; do
  dist/settling/$command &
  processes="$processes $!"
done

status=0
for process in $processes; do wait "$process" || status=1; done
exit $status
