#!/bin/sh
# Checks what a release's header tells a C programmer. Run it in the package's folder. It proves
# everything first, which is too slow for a script in test/.
set -eu

stet release bonder.stet --lib c -o tmp/header
awk '
  function fail(why) { print "FAILED: " why ": " $0; failed = 1 }
  /and not proved/ { fail("the header says that a claim is not proved") }
  /claims are weak/ { fail("a call that does nothing would meet its claims") }
  /^$/ { covers_plans = covers_packets = covers_history = 0 }
  /^\/\/ - `.*(meter|is_billed|identical\(@links, old @links\))/ { covers_plans = 1 }
  /^\/\/ - `.*@queues.submitted == old @queues.submitted/ { covers_packets = 1 }
  /^\/\/ - `.*@history == / { covers_history = 1 }
  /\(bonder_Bonder \*self/ {
    exports++
    if (!covers_plans) fail("no claim says what this does to the plans")
    if (!covers_packets) fail("no claim says what this does to the submitted packets")
    if (!covers_history) fail("no claim says what this does to the history")
  }
  END { exit failed || !exports }
' tmp/header/bonder.h
echo "The header lists every claim as proved."
