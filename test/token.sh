#!/usr/bin/env bash
# Tries real values of DEVELOPER_TOKEN on the built server, since the scenes only have a fake one.
source "$(dirname "$0")/common.bash"

unset DEVELOPER_TOKEN
expect_bad_setting DEVELOPER_TOKEN "a missing token"
DEVELOPER_TOKEN=123456789012345 expect_bad_setting DEVELOPER_TOKEN "a token of 15 bytes"

token=1234567890123456
DEVELOPER_TOKEN=$token start "$PROGRAM"
sell A-1 >/dev/null || fail "a token of 16 bytes wasn't taken"
stop
