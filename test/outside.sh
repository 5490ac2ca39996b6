#!/bin/sh
# Uses the package from a new project, which doesn't trust it or grant it anything. No other test
# can do that, since code in this project has all of a program's rights.
set -eu

package=$PWD
work=$(mktemp -d)
trap 'rm -rf "$work"' EXIT

fail() {
  echo "$1"
  exit 1
}

# Builds a program of this project's as the new project's main, and runs it.
run() {
  sed 's|^import handfixes|import local/handfixes|' "$1" > src/main.stet
  stet build >&2
  tmp/main
}

cd "$work"
stet new user tool empty > /dev/null
cd user

stet add "$package" local/handfixes > "$work/added" 2>&1 ||
  fail "adding the package ended with exit code $?: $(cat "$work/added")"

run "$package/test/outside/ledgers.stet" > "$work/printed"
diff -u "$package/test/outside/ledgers.txt" "$work/printed"
