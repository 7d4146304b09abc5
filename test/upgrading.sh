#!/bin/sh
# Upgrades a program that saved a history before there were corrections, as README.md says to.
set -eu

package=$PWD
old=$package/tests/upgrader
work=$(mktemp -d)
trap 'rm -rf "$work"' EXIT

cd "$work"
stet new app tool empty > /dev/null
cd app
sed 's|^import pathtime|import local/pathtime|' "$old/main.stet" > src/main.stet
cp "$old/archive.json" "$old/archive.bin" src
cp -R "$old/accepted" saved
stet add "$package" local/pathtime

# README.md has to give the very command that the error offers.
command=$(grep '^stet accept ' "$package/README.md") || {
  echo "README.md doesn't say what to run" >&2
  exit 1
}

stet check 2>&1 | grep 'old-bytes' | grep -F "\`$command\`"
$command
stet release < /dev/null
out/main < /dev/null > "$work/printed"
diff - "$work/printed" <<END
true
1 /a /c /b/c
2 /b
3 /a/x /c/x /b/c/x /x
4 /early
END
