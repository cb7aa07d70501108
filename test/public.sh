#!/usr/bin/env bash
# Runs the commands in docs/OPERATING.md for running in public, backing up and restoring. It also tries
# every other setting that a page shows, and breaks the real storage.
source "$(dirname "$0")/common.bash"

# A test can't make a release of its own, so this puts PROGRAM where one would be.
stet() { [ "$*" = release ] && mkdir out && ln -s "$PROGRAM" out/main; }

start_in_public() { start run_documented out/main; }

# Every call comes as if through the proxy.
call_options+=(
  -H "Host: licenses.example.com" -H "X-Forwarded-For: 203.0.113.7" -H "X-Forwarded-Proto: https"
)

# Whatever setting a page gives a value, in any section, the service starts with it. The first
# start has none, and makes the data.
export DEVELOPER_TOKEN=$token
for setting in "" $(grep -ohE '`[A-Z_]+=[^ `]+' "${pages[@]}" | tr -d '`'); do
  start env DATA=other-data $setting "$PROGRAM"
  stop
done
unset DEVELOPER_TOKEN

run_documented genpkey
run_documented "stet release"
token=$(cat developer-token)
start_in_public
call "$token" /releases --json '{"version": "1.0.0"}' | expect '.version == "1.0.0"'
first_key=$(sell A-1)
ask "$first_key" X | expect '.machine == 1 and .newest_release == "1.0.0" and .pass != null'
stop
if grep HOSTS log; then fail "it warned about HOSTS"; fi

# A restore goes back to the backup, and what's sold after it is kept.
back_up() { run_documented "tar -czf"; }
restore() { run_documented "tar -xzf"; }

back_up
start_in_public
second_key=$(sell A-2)
stop
restore
start_in_public
ask "$first_key" X | expect '.machine == 1'
[ "$(status_of "$second_key" /license)" = 401 ] || fail "a sale outlasted the restore"
third_key=$(sell A-3)
stop
start_in_public
call "$third_key" /license | expect '.id == "A-3"'
stop

# Whatever has become of the data, a restore brings back all that the newest backup had, and no more.
show_all() { for id in A-1 A-2 A-3 A-4; do call "$token" /licenses/$id; done; }

change_everything() {
  start_in_public
  call "$token" /releases --json '{"version": "1.1.0"}' | expect '.error == null'
  call "$token" /licenses/A-1/renewals --json '{"order": "R-1"}' | expect '.error == null'
  call "$first_key" /license/machines/1 -X DELETE | expect '.holds != []'
  ask "$third_key" X | expect '.pass != null'
  call "$token" /licenses/A-1/key -X POST | expect '.key != null'
  call "$token" /orders/A-3/refund -X POST | expect '.seats == 0'
  sell A-4 >/dev/null
  crash
}

start_in_public
backed_up=$(show_all)
stop
sleep 1 # A backup is named by its second.
back_up
for mishap in change_everything "rm -r data" "truncate -s 10 data/*"; do
  eval "$mishap"
  restore
  DATA_THERE=1 start_in_public
  [ "$(show_all)" = "$backed_up" ] || fail "the restore went wrong after $mishap"
  call "$first_key" /license | expect '.id == "A-1"'
  stop
done

# A backup that's cut short replaces nothing.
truncate -s 100 backups/*
(restore) 2>/dev/null || true
DATA_THERE=1 start_in_public
[ "$(show_all)" = "$backed_up" ] || fail "a bad backup replaced the data"
stop

# /healthz reports failures that a scene's disk doesn't have. This sells until it meets one.
expect_alarm() {
  for number in {1..2000}; do sell "B-$number" >/dev/null || break; done
  sleep 1
  [ "$(status_of "" /healthz)" = 503 ] || fail "/healthz passed $1"
}

start_in_public
[ "$(status_of "" /healthz)" = 200 ] || fail "/healthz failed while storage worked"
cp -a data copy && rm -r data && mv copy data
expect_alarm "after the data folder was swapped"
stop

start_with_small_files() { ulimit -f 32 && DATA=small-data run_documented out/main; }
start start_with_small_files
expect_alarm "with a limit on the size of files"
stop
