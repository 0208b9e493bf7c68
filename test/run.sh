#!/bin/sh
# Runs the built program, $PROGRAM, with real processes, signals and files, in an empty folder.
set -eu
. "$(dirname "$0")/helpers.sh"

day=$(date -d yesterday +%F)
watcher=
trap '[ -z "$watcher" ] || kill -9 "$watcher" 2> /dev/null || true' EXIT

start_watcher() {
  "$PROGRAM" watch 2>> watcher.log &
  watcher=$!
}

cat > jobs.json << END
{"jobs": {"rate": {
  "command": ["./rate"], "first_date": "$day", "inputs": {"calls": {}}, "outputs": ["rated"]
}}}
END

# The job's record tells it how to behave.
cat > rate << 'END'
#!/bin/sh
set -e
record=$(sed -n 2p "$SAMEDAY_INPUTS/calls")
if [ -f worker ] && kill -0 "$(cat worker)" 2> /dev/null; then record=overlapped; fi
# The next watcher waits on this lock, so every job has to hold it.
ls -l /proc/$$/fd | grep -q state/jobs.lock || record=unlocked
echo "$record" >> starts
echo "working on $record" >&2
echo spoiled > "$SAMEDAY_INPUTS/calls"
case $record in
  slow)
    if [ ! -f worker ]; then
      trap '' TERM
      setsid sleep 300 &
      echo $! > worker
      wait
    fi ;;
  gated) while [ ! -f gate ]; do sleep 0.1; done ;;
  leaves) setsid sleep 300 & ;;
esac
printf 'HDR|rated|%s\n%s\nTRL|1\n' "$SAMEDAY_DATE" "$record" > "$SAMEDAY_OUTPUTS/rated"
END

# A command that can't be run fails the day, until it's mended and retried.
mkdir inbox
send calls "$day" first 1
start_watcher
eventually status_has "$day failed run 1: its command"
chmod +x rate
"$PROGRAM" retry rate > /dev/null
eventually status_has "$day done run 2"
grep -q 'working on first' "state/runs/rate/$day/2/log" || fail "the log lacks the job's errors"
grep -q first state/files/calls/* || fail "the job spoiled the stored file"

# Neither a pipe nor a link is read, and neither holds the watcher up.
mkfifo inbox/pipe
printf 'HDR|calls|%s|99\nlinked\nTRL|1\n' "$day" > outside
ln -s ../outside inbox/link

# A slow upload is taken when it's complete, and its sender has closed it.
{
  printf 'HDR|calls|%s|2\nupload\n' "$day"
  sleep 1
  starts_are first || fail "a job started on half a file" >&2
  echo 'TRL|1'
  eventually status_has "upload: it's still being written" >&2
  starts_are first || fail "a job started on a file that's still open" >&2
} > inbox/upload
eventually status_has "$day done run 3"

# A killed watcher's job dies with all that it started, before the next watcher runs it again.
send calls "$day" slow 3
eventually test -s worker
kill -9 "$watcher"
wait "$watcher" 2> /dev/null || true
start_watcher
eventually status_has "$day done run 5"
starts_are "first upload slow slow" || fail "the starts were $(xargs < starts)"

# A job that exits while its work goes on in the background hasn't succeeded.
send calls "$day" leaves 4
eventually status_has "$day failed run 6: it left a process running"

# The inbox can be removed and made again.
rm -r inbox
eventually test -d inbox

# SIGTERM lets the running job finish.
send calls "$day" gated 5
eventually starts_are "first upload slow slow leaves gated"
kill "$watcher"
eventually grep -q stopping watcher.log
touch gate
wait "$watcher" || fail "the watcher's exit code was $?"
watcher=
status_has "$day done run 7" || fail "the last run wasn't recorded"
grep -q 'The watcher has stopped' state/status.html || fail "the page is stale"

# A watcher that's held up says so, until that's mended, and exits with 1 if it's stopped first.
hold_up() {
  mv state/runs runs
  touch state/runs
  send calls "$day" "held-$1" "$1"
  eventually status_has "The watcher is held up: state/runs/rate/$day/"
}

start_watcher
hold_up 6
rm state/runs
mv runs state/runs
eventually status_has "$day done run 8"
! status_has "held up" || fail "the warning outlasted the trouble"

hold_up 7
kill "$watcher"
exit_code=0
wait "$watcher" || exit_code=$?
watcher=
[ $exit_code = 1 ] || fail "the held-up watcher's exit code was $exit_code"
[ "$(grep -c 'working again' watcher.log)" = 1 ] || fail "it said that it was working again"
status_has "No watcher is running" && ! status_has "held up" || fail "the warning outlasted it"
