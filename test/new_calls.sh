#!/bin/sh
# Proves that no call, including one that's added later, changes a plan, the end, a submitted packet
# or what `next` has returned, unless it's listed here. It runs in the package's folder.
#
# These claims belong below the type Bonder. But the C header would list them as not proved, even
# when they are, so they're added to a copy.
set -eu

copy=$(mktemp -d)
trap 'rm -rf "$copy"' EXIT
cp -R ./*.stet parts proofs "$copy"
cd "$copy"

cat > claims.txt <<'END'
  claim every pub method except [add_link, set_allowance, set_end, report_unsent, next] { has_same_meters(@links, old @links) }
  claim every pub method except [add_link, next] { has_same_probes(@links, old @links) }
  claim every pub method except [submit, next] { @queues.submitted == old @queues.submitted }
  claim every pub method except [set_end] { @end == old @end }
  claim every pub method except [next] { @history == old @history }
END

awk '
  { print }
  /^pub type Bonder \{/ { is_in_type = 1 }
  is_in_type && /^\}/ { is_in_type = 0; while ((getline line < "claims.txt") > 0) print line }
' bonder.stet > claimed.txt
cp claimed.txt bonder.stet
stet prove

# These show that the claims are in force.
expect_refusal() {
  cp claimed.txt bonder.stet
  printf '\nexport fn Bonder.planted(edit self) { %s }\n' "$1" >> bonder.stet
  if stet prove bonder.stet Bonder.planted > report.txt 2>&1 || ! grep -q "is false" report.txt; then
    cat report.txt
    echo "FAILED: the claims didn't stop a call that does this: $1"
    exit 1
  fi
}

expect_refusal 'if @links.size > 0 { @links[0].set_allowance(5, @now) }'
expect_refusal '_ = @submit(1, :optional, 0, @now) catch _ { 0 }'
echo "No call changes a plan or a packet without saying so."
