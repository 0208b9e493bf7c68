#!/bin/sh
# Runs the built program, $PROGRAM, on a large file, and on a year's backlog that's then closed,
# corrected and reopened.
set -eu
. "$(dirname "$0")/helpers.sh"

days=365
first=$(date -d "$days days ago" +%F)
cat > jobs.json << END
{"jobs": {"count": {
  "command": ["./count"], "first_date": "$first", "needs_previous_day": true,
  "inputs": {"calls": {}}, "outputs": ["total"]
}}}
END

# Adds the day's number of calls to the previous day's total.
cat > count << 'END'
#!/bin/sh
set -e
total=0
if [ -f "$SAMEDAY_PREVIOUS/total" ]; then total=$(sed -n 2p "$SAMEDAY_PREVIOUS/total"); fi
total=$((total + $(wc -l < "$SAMEDAY_INPUTS/calls") - 2))
echo "$total" > latest
printf 'HDR|total|%s\n%s\nTRL|1\n' "$SAMEDAY_DATE" "$total" > "$SAMEDAY_OUTPUTS/total"
END
chmod +x count

# The names sort in no useful order.
mkdir inbox
for age in $(seq $days); do
  printf 'HDR|calls|%s\ncall\nTRL|1\n' "$(date -d "$first + $((days - age)) days" +%F)" > "inbox/$age"
done

"$PROGRAM" watch --once 2> watcher.log
[ "$(cat latest)" = $days ] || fail "the backlog's total is $(cat latest)"

"$PROGRAM" close "$(date -d "$first + $((days - 1)) days" +%F)" > /dev/null

# The first day turns out to have had three million calls, in about 200 MB.
calls=3000000
{
  echo "HDR|calls|$first|2"
  yes '447700900123|447700900456|12:00:00|00312|VOICE|NATIONAL|0000001' | head -n $calls
  echo "TRL|$calls"
} > inbox/correction

"$PROGRAM" watch --once 2> watcher.log
! grep -q started watcher.log || fail "a closed day was rerun"
[ "$("$PROGRAM" status | grep -c 'revision 2')" = 1 ] || fail "the correction isn't listed once"

"$PROGRAM" reopen "$first" > /dev/null
"$PROGRAM" watch --once 2> watcher.log
[ "$(cat latest)" = $((calls + days - 1)) ] || fail "the corrected total is $(cat latest)"
[ "$(grep -c started watcher.log)" = $days ] || fail "some day wasn't rerun exactly once"

# Starting a day later would drop the first day, and bill all the others again.
sed -i "s/$first/$(date -d "$first + 1 day" +%F)/" jobs.json
exit_code=0
"$PROGRAM" watch --once 2> watcher.log || exit_code=$?
[ $exit_code = 2 ] || fail "the edit's exit code was $exit_code"
grep -q "disturbs $days days, from $first" watcher.log || fail "the disturbed days weren't named"
