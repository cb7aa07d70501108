#!/usr/bin/env bash
# Runs the built server in public as README.md says. It starts in an empty folder, with the
# program's path in PROGRAM and its address in URL.
set -euo pipefail

for tool in openssl curl jq; do
  if ! command -v $tool >/dev/null; then
    echo "it needs $tool" >"$SKIP_FILE"
    exit 0
  fi
done

fail() {
  echo "$1" >&2
  exit 1
}

expect() { jq -e "$1" >/dev/null || fail "this isn't true: $1"; }

server=
trap '[ -z "$server" ] || kill $server' EXIT

# Runs these commands, which end by becoming the server, and waits until it's ready.
start() {
  : >log
  bash -ec "$1" >>log 2>&1 &
  server=$!
  until grep -q '^ready' log; do
    kill -0 $server 2>/dev/null || { server= && fail "it didn't start: $(cat log)"; }
    sleep 0.1
  done
}

stop() {
  kill $server
  wait $server || fail "it didn't stop cleanly"
  server=
}

# Calls as the proxy would, with the token or key in $1.
call() {
  curl -s "$URL$2" -H "Authorization: Bearer $1" -H "Host: licenses.example.com" \
    -H "X-Forwarded-For: 203.0.113.7" -H "X-Forwarded-Proto: https" "${@:3}"
}

token=the-developers-long-token
settings=$(grep -oE '(STET_BEHIND_PROXY|HOSTS)=[^ `]+' "$(dirname "$0")/../README.md" | tr "\n" " ")
start "DEVELOPER_TOKEN=$token $settings exec \"\$PROGRAM\""

call "$token" /releases --json '{"version": "1.0.0"}' | expect '.version == "1.0.0"'
key=$(call "$token" /licenses --json '{"order": "A-1", "seats": 1}' | jq -r .key)
call "$key" /license/check-ins --json '{"hardware": {"board": "X", "disk": "X", "cpu": "X", "gpu": "X"}}' |
  expect '.machine == 1 and .newest_release == "1.0.0"'

stop
if grep HOSTS log; then fail "it warned about HOSTS"; fi
