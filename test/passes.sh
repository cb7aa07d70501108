#!/usr/bin/env bash
# Tries real keys on the built server, since the scenes only have fake ones.
source "$(dirname "$0")/common.bash"

# This is the token that the README's commands send.
token=choose-a-long-random-secret
export DEVELOPER_TOKEN=$token

run_documented genpkey
openssl genpkey -algorithm rsa -out rsa.pem 2>/dev/null
openssl genpkey -algorithm x25519 -out x25519.pem
cp pass-public.pem public.pem
openssl pkey -in pass-key.pem -aes128 -passout pass:secret -out locked.pem
head -c 70 pass-key.pem >cut.pem
echo "not a key" >text.pem

for bad in rsa x25519 public locked cut text; do
  PASS_KEY=$(cat $bad.pem) expect_bad_setting PASS_KEY "the $bad key"
done

start_with_key() {
  PASS_KEY=$1 start "$PROGRAM"
  [ "$(status_of "" /healthz)" = 200 ] || fail "/healthz failed after a start"
}

start_with_key "$(cat pass-key.pem)"
run_documented 'shop=' >/dev/null 2>&1
run_documented '"Study"' >/dev/null 2>&1
run_documented pkeyutl >verdict
grep -q "Signature Verified Successfully" verdict || fail "the documented pass didn't verify"
expect 'keys == ["expires_at", "hardware", "issued_at", "license", "machine", "newest_release"]' <pass.json

sed 's/"machine":1/"machine":2/' pass.json >forged.json
if openssl pkeyutl -verify -pubin -inkey public.pem -rawin -in forged.json -sigfile pass.sig >verdict; then
  fail "a forged pass verified"
fi

key=$(sell A-1)
ask "$key" X | expect '.pass != null'
until=$(call "$key" /license | jq '.machines[0].offline_until | strings')

# The pass and its hold both outlast the key, and an empty one counts as not set.
crash
start_with_key ""
ask "$key" X | expect '.machine == 1 and .pass == null and .no_pass == "not_offered"'
call "$key" /license/machines/1 -X DELETE | expect ".holds[0].offline_until == $until"
crash
start_with_key ""
ask "$key" Y | expect ".error == \"no_free_seat\" and .held_until == $until"

if grep -rqF "$(sed -n 2p pass-key.pem)" data log old-logs; then fail "the key was saved or logged"; fi
