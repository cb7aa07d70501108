#!/usr/bin/env bash
# Tries real keys on the built server, since the scenes only have fake ones. It starts in an empty
# folder, with the program's path in PROGRAM and a free port in PORT.
set -euo pipefail

if ! command -v openssl >/dev/null; then
  echo "it needs openssl" >"$SKIP_FILE"
  exit 0
fi

export DEVELOPER_TOKEN=the-developers-long-token

fail() {
  echo "$1" >&2
  exit 1
}

openssl genpkey -algorithm ed25519 -out good.pem
openssl genpkey -algorithm rsa -out rsa.pem 2>/dev/null
openssl genpkey -algorithm x25519 -out x25519.pem
openssl pkey -in good.pem -pubout -out public.pem
openssl pkey -in good.pem -aes128 -passout pass:secret -out locked.pem
head -c 70 good.pem >cut.pem
echo "not a key" >text.pem

for bad in rsa x25519 public locked cut text; do
  status=0
  PASS_KEY=$(cat $bad.pem) timeout 20 "$PROGRAM" >log 2>&1 || status=$?
  [ $status = 2 ] && grep -q PASS_KEY log || fail "the $bad key wasn't refused by name"
  [ ! -e data ] || fail "the $bad key was only refused once the data was open"
done
