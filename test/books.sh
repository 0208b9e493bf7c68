#!/bin/sh
# Runs the built program, $PROGRAM, and closes and reopens the books beside a real watcher and job.
set -eu
. "$(dirname "$0")/helpers.sh"

first=$(date -d '2 days ago' +%F)
second=$(date -d "$first + 1 day" +%F)
watcher=
trap '[ -z "$watcher" ] || kill -9 "$watcher" 2> /dev/null || true' EXIT

cat > jobs.json << END
{"jobs": {"rate": {"command": ["./rate"], "first_date": "$first", "inputs": {"calls": {}}}}}
END

cat > rate << 'END'
#!/bin/sh
record=$(sed -n 2p "$SAMEDAY_INPUTS/calls")
echo "$record" >> starts
while [ "$record" = gated ] && [ ! -f gate ]; do sleep 0.1; done
END
chmod +x rate

mkdir inbox
send calls "$first" billed 1
send calls "$second" gated 1
"$PROGRAM" watch 2> watcher.log &
watcher=$!
eventually starts_are "billed gated"

# A job that's running keeps its own day open, but doesn't keep the books locked.
exit_code=0
timeout 20 "$PROGRAM" close "$second" 2> refusal || exit_code=$?
[ $exit_code = 1 ] || fail "closing a running day gave exit code $exit_code"
grep -q "rate isn't done for $second" refusal || fail "the running day wasn't named"
timeout 20 "$PROGRAM" close "$first" > /dev/null || fail "the first day wasn't closed"
touch gate

send calls "$first" late 2
eventually status_has "rate $first: calls for $first, revision 2"
grep -q late "$("$PROGRAM" status | sed -n 's/.*revision 2, in //p')" || fail "the path is wrong"
eventually status_has "rate: 2 days done"
starts_are "billed gated" || fail "a closed day was rerun"

"$PROGRAM" reopen "$first" > /dev/null
eventually starts_are "billed gated late"
kill "$watcher"
wait "$watcher" || fail "the watcher's exit code was $?"
watcher=
