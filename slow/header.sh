#!/bin/sh
# Checks what a release's header tells a C programmer. Run it in the package's folder. It proves
# everything first, which is too slow for a script in test/.
set -eu

stet release bonder.stet --lib c -o tmp/header
awk '
  function fail(why) { print "FAILED: " why ": " $0; failed = 1 }
  /and not proved/ { fail("the header says that a claim is not proved") }
  /claims are weak/ { fail("a call that does nothing would meet its claims") }
  END { exit failed }
' tmp/header/bonder.h
echo "The header lists every claim as proved."
