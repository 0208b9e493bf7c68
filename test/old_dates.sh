#!/bin/sh
# Runs the built program, $PROGRAM, on a year's backlog under close_after_days.
set -eu
. "$(dirname "$0")/helpers.sh"

# It's about noon in this zone, so the date can't change while this runs.
export TZ="NOON$(($(date -u +%-H) - 12))"
days_ago() { date -d "$1 days ago" +%F; }

# send_aged AGE REVISION
send_aged() { send calls "$(days_ago "$1")" "$2" "$2"; }

# watch_once RUNS AGE expects that many runs, and the books closed through the date of that age.
watch_once() {
  "$PROGRAM" watch --once 2> watcher.log || fail "the watcher's exit code was $?"
  [ "$(grep -c started watcher.log)" = "$1" ] || fail "there weren't $1 runs"
  sentence="The books are closed through $(days_ago "$2")."
  "$PROGRAM" status | grep -qxF "$sentence" || fail "the status doesn't say: $sentence"
  grep -qF "$sentence" state/status.html || fail "the page doesn't say: $sentence"
}

cat > jobs.json << END
{"close_after_days": 7, "jobs": {
  "rate": {"command": ["true"], "first_date": "$(days_ago 365)", "inputs": {"calls": {}}}
}}
END

# One day's file is missing, and that keeps the later dates open.
mkdir inbox
for age in $(seq 365); do send_aged "$age" 1; done
rm "inbox/calls-$(days_ago 30)-1"
watch_once 364 31

send_aged 30 1
watch_once 1 7
[ "$(grep -cxF "$sentence" watcher.log)" = 1 ] || fail "the closing wasn't logged once"

for age in 365 7 6; do send_aged $age 2; done
watch_once 1 7
[ "$("$PROGRAM" status | grep -c 'revision 2')" = 2 ] || fail "two corrections aren't held"
