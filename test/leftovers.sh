#!/bin/sh
# Runs the built program, $PROGRAM, and kills its watcher, its helper or both, while a job has a
# worker that could live on. Each case has a site of its own, and they all run at once.
set -eu
. "$(dirname "$0")/helpers.sh"

day=$(date -d yesterday +%F)

# Makes a site, and returns once run 1's worker has started. That waits for a file named go, sleeps
# for as many seconds as its record says, and writes that number as the bill. It doesn't hold
# state/jobs.lock, just as if Python's subprocess had started it.
# start_site FOLDER SECONDS KIND
start_site() {
  mkdir -p "$1/inbox"
  cd "$1"
  cat > jobs.json << END
{"jobs": {"j": {"command": ["./job", "$3"], "first_date": "$day", "inputs": {"a": {}}}}}
END
  cat > job << 'END'
#!/bin/sh
exec 3>&-
echo $PPID > helper
flock -n working true || touch overlapped
seconds=$(sed -n 2p "$SAMEDAY_INPUTS/a")
case $1 in
  plain) flock working ./worker "$seconds" ;;
  daemon) trap '' HUP INT TERM; setsid -w flock working ./worker "$seconds" > /dev/null 2>&1 ;;
  no-variables) env -i PATH="$PATH" flock working ./worker "$seconds" ;;
  forking) flock working ./worker "$seconds" 50 > /dev/null 2>&1 ;;
esac
exit $?
END
  cat > worker << 'END'
#!/bin/sh
touch started
for _ in $(seq 600); do [ -f go ] || sleep 0.1; done
for _ in $(seq "${2:-0}"); do sleep "$1" & sleep 0.02; done
sleep "$1"
wait
echo "$1" > bill
END
  chmod +x job worker
  send a "$day" "$2" 1
  "$PROGRAM" watch 2> watcher.log &
  watcher=$!
  trap 'kill -9 $watcher 2> /dev/null || true' EXIT
  eventually test -f started
}

# The same job runs all the while in another folder. Even a copy of that folder leaves it alone.
other_site() (
  start_site other 2 plain
  cp -R . ../copy
  (cd ../copy && touch go && "$PROGRAM" watch --once 2> watcher.log)
  eventually test -f ../both-plain/bill
  touch go
  eventually status_has "$day done run 1"
  [ "$(cat bill)" = 2 ] || fail "the bill is $(cat bill)"
)

# crash VICTIM KIND
crash() (
  start_site "$1-$2" 5 "$2"

  # Someone is reading run 1's log, from the site's folder.
  SAMEDAY_JOB=j SAMEDAY_DATE=$day SAMEDAY_RUN=1 timeout 60 tail -f "state/runs/j/$day/1/log" &
  reader=$!
  case $1 in
    watcher) kill -9 $watcher ;;
    helper) kill -9 "$(cat helper)" ;;
    both) kill -STOP $watcher && kill -9 "$(cat helper)" $watcher ;;  # So neither can clean up.
  esac

  touch go
  send a "$day" 1 2
  if [ "$1" = helper ]; then
    eventually status_has "$day done run 2"
  else
    "$PROGRAM" watch --once 2>> watcher.log
  fi

  kill $reader || fail "a process that wasn't the run's was stopped"
  [ ! -f overlapped ] || fail "run 2 started while run 1's worker was alive"
  flock working true
  [ "$(cat bill)" = 1 ] || fail "the bill is $(cat bill)"
)

# Of three processes that look like run 1's, only the one with that run's own variable is killed.
lookalikes() (
  start_site lookalikes 0 plain
  runs=$(pwd -P)/state/runs/j/$day
  env PWD="$runs/1/outputs" sleep 60 &
  in_its_folder=$!
  env SAMEDAY_INPUTS="$runs/10/inputs" sleep 60 &
  of_run_10=$!
  env SAMEDAY_INPUTS="$runs/1/inputs" sleep 60 &
  of_run_1=$!
  for pid in $in_its_folder $of_run_10 $of_run_1; do eventually grep -qx sleep /proc/$pid/comm; done

  kill -9 $watcher
  wait $watcher || true
  touch go
  "$PROGRAM" watch --once 2>> watcher.log
  status_has "$day done run 2" || fail "run 2 wasn't made"

  # The exit code says which signal each died of: the watcher's SIGKILL, or this SIGTERM.
  exit_codes=
  for pid in $in_its_folder $of_run_10 $of_run_1; do
    kill $pid 2> /dev/null || true
    wait $pid || exit_codes="$exit_codes $?"
  done
  [ "$exit_codes" = " 143 143 137" ] || fail "the three processes' exit codes were$exit_codes"
)

other_site &
sites=$!
lookalikes &
sites="$sites $!"
for victim in watcher helper both; do
  for kind in plain daemon no-variables forking; do
    crash $victim $kind &
    sites="$sites $!"
  done
done

result=0
for site in $sites; do wait "$site" || result=1; done
exit $result
