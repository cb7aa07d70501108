#!/usr/bin/env bash
# Tries real keys on the built server, since the scenes only have fake ones.
source "$(dirname "$0")/common.bash"

export DEVELOPER_TOKEN=the-developers-long-token

run_readme genpkey
openssl genpkey -algorithm rsa -out rsa.pem 2>/dev/null
openssl genpkey -algorithm x25519 -out x25519.pem
cp pass-public.pem public.pem
openssl pkey -in pass-key.pem -aes128 -passout pass:secret -out locked.pem
head -c 70 pass-key.pem >cut.pem
echo "not a key" >text.pem

for bad in rsa x25519 public locked cut text; do
  status=0
  PASS_KEY=$(cat $bad.pem) timeout 20 "$PROGRAM" >log 2>&1 || status=$?
  [ $status = 2 ] && grep -q PASS_KEY log || fail "the $bad key wasn't refused by name"
  [ ! -e data ] || fail "the $bad key was only refused once the data was open"
done

server=
trap '[ -z "$server" ] || kill $server' EXIT

# Kills the server if it's running, and starts it with this PASS_KEY.
restart() {
  if [ -n "$server" ]; then
    kill -9 $server
    wait $server 2>/dev/null || true
  fi

  PASS_KEY=$1 "$PROGRAM" >>log 2>&1 &
  server=$!
  curl -fs --retry 30 --retry-connrefused --retry-delay 1 "$URL/healthz" >/dev/null
}

call() { curl -s "$URL$2" -H "Authorization: Bearer $1" "${@:3}"; }

# Checks in as the computer whose labels are all $1, and asks for a pass.
ask() {
  call "$key" /license/check-ins --json \
    "$(jq -n --arg l "$1" '{hardware: {board: $l, disk: $l, cpu: $l, gpu: $l}, offline_days: 14}')"
}

restart "$(cat pass-key.pem)"
run_readme 'shop=' >/dev/null 2>&1
run_readme pkeyutl >verdict
grep -q "Signature Verified Successfully" verdict || fail "the README's pass didn't verify"
expect 'keys == ["expires_at", "hardware", "issued_at", "license", "machine", "newest_release"]' <pass.json

sed 's/"machine":1/"machine":2/' pass.json >forged.json
if openssl pkeyutl -verify -pubin -inkey public.pem -rawin -in forged.json -sigfile pass.sig >verdict; then
  fail "a forged pass verified"
fi

key=$(call $DEVELOPER_TOKEN /licenses --json '{"order": "A-1", "seats": 1}' | jq -r .key)
ask X | expect '.pass != null'
until=$(call "$key" /license | jq '.machines[0].offline_until | strings')

# The pass and its hold both outlast the key, and an empty one counts as not set.
restart ""
ask X | expect '.machine == 1 and .pass == null and .no_pass == "not_offered"'
call "$key" /license/machines/1 -X DELETE | expect ".holds[0].offline_until == $until"
restart ""
ask Y | expect ".error == \"no_free_seat\" and .held_until == $until"

if grep -rqF "$(sed -n 2p pass-key.pem)" data log; then fail "the key was saved or logged"; fi
