#!/bin/sh
# Releases README.md's examples in a user's program. That proves the package's claims again, without
# the saved proofs in proofs/found/, so it can fail where the package's own release passes.

set -eu
. test/user_program.sh

# Prints README.md's examples from one number to another, counting from 1.
examples() {
  awk -v first="$1" -v last="$2" '
    /^```/ { is_code = /stet/; number += is_code; next }
    is_code && first <= number && number <= last
  ' README.md
}

# The program has to print, in order, each line that's shown in a comment beside a print.
check() {
  cat >"$scratch/source"
  sed -n 's|.*Console\.print(.*)  *// ||p' "$scratch/source" >"$scratch/shown"
  release_and_run "$1" <"$scratch/source" >"$scratch/printed"
  grep -Fxf "$scratch/shown" "$scratch/printed" | diff "$scratch/shown" -
}

examples 1 1 | check first

# The later examples go on from the first, inside its main.
{
  echo "import local/detours { CrowdRow, GoalPlan, Link, Network, Plan, TripRow, TripTable }"
  examples 1 1 | sed '1d; $d'
  examples 2 99 | sed 's/^./  &/'
  echo "}"
} | check together
