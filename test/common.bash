# What the shell scripts share. Each starts in an empty folder, with the built program's path in
# PROGRAM and its address in URL.
set -euo pipefail

for tool in openssl curl jq; do
  if ! command -v $tool >/dev/null; then
    echo "it needs $tool" >"$SKIP_FILE"
    exit 0
  fi
done

token=the-developers-long-token
pages=("$(dirname "$0")"/../README.md "$(dirname "$0")"/../docs/*.md)

fail() {
  echo "$1" >&2
  exit 1
}

expect() { jq -e "$1" >/dev/null || fail "this isn't true: $1"; }

# Runs the one block of commands in the pages that has this text, aimed at this test's server. A
# block that ends by starting the program becomes that process.
run_documented() {
  local block
  block=$(awk -v RS= -v ORS='\n\n' -v text="$1" '/^    / && index($0, text)' "${pages[@]}")
  [ -n "$block" ] || fail "no page has commands with $1"
  [[ $block != *$'\n\n'* ]] || fail "several blocks of commands have $1"
  eval "$(sed -E "s|127.0.0.1:8080|$URL|; s#^    (out|tmp)/main\$#exec &#" <<<"$block")"
}

server=
trap '[ -z "$server" ] || kill $server' EXIT

# Runs this command, which becomes the server, and waits until it's ready. What it prints goes in
# `log`, and what earlier servers printed is kept in `old-logs`.
start() {
  [ ! -e log ] || cat log >>old-logs
  : >log
  "$@" >>log 2>&1 &
  server=$!
  until grep -q '^ready' log; do
    kill -0 $server 2>/dev/null || { server= && fail "it didn't start by $*: $(cat log)"; }
    sleep 0.1
  done
}

stop() {
  kill $server
  wait $server || fail "it didn't stop cleanly"
  server=
}

crash() {
  kill -9 $server
  wait $server 2>/dev/null || true
  server=
}

# Expects the server to exit with 2 and name the setting in $1, before it makes any data. $2 says
# what's wrong with it.
expect_bad_setting() {
  local status=0
  timeout 20 "$PROGRAM" >log 2>&1 || status=$?
  [ $status = 2 ] && grep -q "$1" log || fail "$2 wasn't refused by name"
  [ ! -e data ] || fail "$2 was only refused once the data was open"
}

# A script may add to these, which curl is given for every call.
call_options=(-s)

# Calls the path in $2 with the token or key in $1, and passes the rest on to curl.
call() { curl "${call_options[@]}" "$URL$2" -H "Authorization: Bearer $1" "${@:3}"; }

status_of() { call "$@" -o /dev/null -w '%{http_code}'; }

# Sells the order in $1 with one seat, and prints its key.
sell() { call "$token" /licenses --json "{\"order\": \"$1\", \"seats\": 1}" | jq -er .key; }

# Checks in with the key in $1, as the computer whose labels are all $2, and asks for a pass.
ask() {
  call "$1" /license/check-ins --json \
    "$(jq -n --arg l "$2" '{hardware: {board: $l, disk: $l, cpu: $l, gpu: $l}, offline_days: 14}')"
}
