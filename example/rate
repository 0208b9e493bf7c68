#!/bin/sh
# Prices each call, which is NUMBER|MINUTES, at the tariff's cents a minute.
set -e
cd "$SAMEDAY_INPUTS"
set -- calls
if [ -f roaming ]; then set -- calls roaming; fi
awk -F '|' -v cents="$(sed -n 2p tariff)" '
  BEGIN { print "HDR|rated|" ENVIRON["SAMEDAY_DATE"] }
  !/^(HDR|TRL)\|/ { print $1 "|" $2 * cents; count++ }
  END { print "TRL|" count + 0 }
' "$@" > "$SAMEDAY_OUTPUTS/rated"
