#!/bin/sh
# Checks that the package leaves its users nothing to prove.
#
# A user's release proves two things again for their own types, along with every step that they rest
# on. That takes minutes, and fails for some types whose equal values aren't identical.
set -eu
status=0

# One is a `proved require` on a `pub` function, so a helper that has one must be private or
# `internal`. Users can't import proved.stet.
awk '
  /^[a-z ]*fn / { is_pub = /^pub / }
  /^ *proved require/ && is_pub && FILENAME != "proved.stet" {
    print FILENAME ":" FNR ": every user has to prove this again"
    found = 1
  }
  END { exit found }
' *.stet proofs/*.stet || status=1

# The other is a guard that only a claim rules out. Write a `panic` there, which the claims in
# proved.stet then rule out.
verdict=$(stet check odds.stet 2>&1)
if echo "$verdict" | grep 'guards\? that needs\? '; then status=1; fi

exit $status
