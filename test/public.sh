#!/usr/bin/env bash
# Runs the README's own commands for running in public, and tries every other setting that it shows.
source "$(dirname "$0")/common.bash"

# A test can't make a release of its own, so this puts PROGRAM where one would be.
stet() { [ "$*" = release ] && mkdir out && ln -s "$PROGRAM" out/main; }

server=
trap '[ -z "$server" ] || kill $server' EXIT

# Runs this command, which becomes the server, and waits until it's ready.
start() {
  : >log
  "$@" >>log 2>&1 &
  server=$!
  until grep -q '^ready' log; do
    kill -0 $server 2>/dev/null || { server= && fail "it didn't start by $*: $(cat log)"; }
    sleep 0.1
  done
}

stop() {
  kill $server
  wait $server || fail "it didn't stop cleanly"
  server=
}

start_in_public() { start run_readme out/main; }

# Calls as the proxy would, with the token or key in $1.
call() {
  curl -s "$URL$2" -H "Authorization: Bearer $1" -H "Host: licenses.example.com" \
    -H "X-Forwarded-For: 203.0.113.7" -H "X-Forwarded-Proto: https" "${@:3}"
}

sell() { call "$token" /licenses --json "{\"order\": \"$1\", \"seats\": 1}" | jq -er .key; }

check_in() {
  call "$1" /license/check-ins --json \
    '{"hardware": {"board": "X", "disk": "X", "cpu": "X", "gpu": "X"}, "offline_days": 1}'
}

# Whatever setting the README gives a value, in any section, the service starts with it. The first
# start has none, and makes the data.
export DEVELOPER_TOKEN=the-developers-long-token
for setting in "" $(grep -oE '`[A-Z_]+=[^ `]+' "$readme_file" | tr -d '`'); do
  start env DATA=other-data $setting "$PROGRAM"
  stop
done
unset DEVELOPER_TOKEN

run_readme genpkey
run_readme "stet release"
token=$(cat developer-token)
start_in_public
call "$token" /releases --json '{"version": "1.0.0"}' | expect '.version == "1.0.0"'
first_key=$(sell A-1)
check_in "$first_key" | expect '.machine == 1 and .newest_release == "1.0.0" and .pass != null'
stop
if grep HOSTS log; then fail "it warned about HOSTS"; fi
