# What the shell scripts share. Each starts in an empty folder, with the built program's path in
# PROGRAM and its address in URL.
set -euo pipefail

for tool in openssl curl jq; do
  if ! command -v $tool >/dev/null; then
    echo "it needs $tool" >"$SKIP_FILE"
    exit 0
  fi
done

readme_file=$(dirname "$0")/../README.md

fail() {
  echo "$1" >&2
  exit 1
}

expect() { jq -e "$1" >/dev/null || fail "this isn't true: $1"; }

# Runs the README's block of commands that has this text, aimed at this test's server. A block that
# ends by starting the release becomes that process.
run_readme() {
  local block
  block=$(awk -v RS= -v text="$1" '/^    / && index($0, text)' "$readme_file")
  [ -n "$block" ] || fail "README.md has no commands with $1"
  eval "$(sed "s|127.0.0.1:8080|$URL|; s|^    out/main\$|exec &|" <<<"$block")"
}
