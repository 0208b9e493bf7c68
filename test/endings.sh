#!/bin/sh
# Runs the built program, $PROGRAM, on real processes that do all their work and then end badly.
set -eu
. "$(dirname "$0")/helpers.sh"

day=$(date -d yesterday +%F)

# Each job is named for how it ends. One whose name begins with "bare" has no outputs.
cat > job << 'END'
#!/bin/sh
echo "$SAMEDAY_JOB" >> starts
printf 'HDR|%s|%s\nTRL|0\n' "$SAMEDAY_JOB" "$SAMEDAY_DATE" > "$SAMEDAY_OUTPUTS/$SAMEDAY_JOB"
case $SAMEDAY_JOB in
  *signal-*) ulimit -c 0; kill -"${SAMEDAY_JOB##*-}" $$ ;;
  *) exit "${SAMEDAY_JOB##*-}" ;;
esac
END
chmod +x job

endings="code-0 code-1 code-101 code-137 code-255 signal-9 signal-11 signal-15"
rule="\"command\": [\"./job\"], \"first_date\": \"$day\", \"inputs\": {\"calls\": {}}"
for ending in $endings; do
  echo "\"$ending\": {$rule, \"outputs\": [\"$ending\"]}"
  echo "\"bare-$ending\": {$rule}"
done | paste -sd, | sed 's/.*/{"jobs": {&}}/' > jobs.json

mkdir inbox
printf 'HDR|calls|%s\nTRL|0\n' "$day" > inbox/calls
"$PROGRAM" watch --once 2> watcher.log
"$PROGRAM" watch --once 2>> watcher.log

for ending in $endings; do
  case $ending in
    code-0) outcome=succeeded ;;
    code-*) outcome="failed: exit code ${ending##*-}" ;;
    signal-*) outcome="failed: killed by signal ${ending##*-}" ;;
  esac

  for job in "$ending" "bare-$ending"; do
    "$PROGRAM" history "$job" "$day" | grep -q "^run 1, .*, $outcome\$" || fail "$job: not $outcome"
    [ "$(grep -cx -- "$job" starts)" = 1 ] || fail "$job didn't start exactly once"
  done
done

[ "$(ls state/files | xargs)" = "calls code-0" ] || fail "a failed run's output was stored"
