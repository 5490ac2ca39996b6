#!/bin/sh
# Follows README.md in a new project, which doesn't trust the package or grant it anything. No other
# test can do that, since code in this project has all of a program's rights.
set -eu

package=$PWD
work=$(mktemp -d)
trap 'rm -rf "$work"' EXIT

fail() {
  echo "$1" >&2
  exit 1
}

# Prints README.md's first block of code in this language.
readme_block() {
  awk -v fence="\`\`\`$1" '
    is_inside && $0 == "```" { exit }
    is_inside { print }
    $0 == fence { is_inside = 1 }
  ' "$package/README.md"
}

# Builds the first file as the new project's main, and checks that it prints just the second.
expect_prints() {
  [ -s "$2" ] || fail "$1 has no output to compare with"
  cp "$1" src/main.stet
  stet build || fail "$1 doesn't build in a separate project"
  tmp/main > "$work/printed"
  diff -u "$2" "$work/printed" || fail "$1 prints something else in a separate project"
}

name=$(sed -n 's|.*`stet add PATH/TO/THIS/FOLDER \([^ `]*\)`.*|\1|p' README.md)
[ -n "$name" ] || fail "README.md doesn't say how to add the package"

stet new "$work/user" tool empty > /dev/null
cd "$work/user"
added=$(stet add "$package" "$name" 2>&1) || fail "adding it ended with exit code $?: $added"

# The exit code is still 0 if a call needs a grant, so long as the project doesn't make that call.
if echo "$added" | grep -qiE 'trust|may (use|intercept|reveal)'; then
  fail "adding it asked for trust or a grant: $added"
fi

readme_block stet > "$work/readme.stet"
readme_block text > "$work/readme.txt"
expect_prints "$work/readme.stet" "$work/readme.txt"

sed "s|^import handfixes|import $name|" "$package/outside/ledgers.stet" > "$work/ledgers.stet"
expect_prints "$work/ledgers.stet" "$package/outside/ledgers.txt"
