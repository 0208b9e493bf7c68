#!/bin/sh
# Adds the day's rated calls to the previous day's balances. Both are NUMBER|CENTS.
set -e
set -- "$SAMEDAY_INPUTS/rated"
if [ -f "$SAMEDAY_PREVIOUS/balances" ]; then set -- "$SAMEDAY_PREVIOUS/balances" "$@"; fi
awk -F '|' '
  !/^(HDR|TRL)\|/ { if (!($1 in owed)) numbers[++count] = $1; owed[$1] += $2 }
  END {
    print "HDR|balances|" ENVIRON["SAMEDAY_DATE"]
    for (i = 1; i <= count; i++) print numbers[i] "|" owed[numbers[i]]
    print "TRL|" count + 0
  }
' "$@" > "$SAMEDAY_OUTPUTS/balances"
