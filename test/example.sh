#!/usr/bin/env bash
# Runs the README's example as it's shown.
source "$(dirname "$0")/common.bash"

# This puts PROGRAM where `stet build` would.
mkdir tmp && ln -s "$PROGRAM" tmp/main

start run_documented tmp/main
run_documented 'shop=' >/dev/null 2>&1
run_documented '"Study"' 2>/dev/null >answer.json
expect '.machine == 1 and .newest_release == "1.0.0" and .seats == 3' <answer.json

shown=$(awk -v RS= '/^    \{"machine"/' "${pages[0]}" | jq -c keys_unsorted)
expect "keys_unsorted == $shown" <answer.json

call "$key" /license/check-ins --json \
  '{"hardware": {"board": "9f2c", "disk": "new", "cpu": "07be", "gpu": "d310"}}' |
  expect '.machine == 1'
stop
