#!/bin/sh
# Upgrades a program that saved a history on an earlier release, as README.md says to.
set -eu

package=$PWD
upgrader=$package/tests/upgrader
work=$(mktemp -d)
trap 'rm -rf "$work"' EXIT

# Makes the program as it was on the named release, and adds this one in that release's place.
upgrade_from() {
  cd "$work"
  stet new "$1" tool empty > /dev/null
  cd "$1"
  sed 's|^import pathtime|import local/pathtime|; s|embed "[a-z_]*/|embed "|' \
    "$upgrader/main.stet" > src/main.stet
  cp "$upgrader/$1/archive.json" "$upgrader/$1/archive.bin" src
  cp -R "$upgrader/$1/accepted" saved
  stet add "$package" local/pathtime
}

# Releases the program, and compares what it prints with the standard input.
expect_release() {
  stet release < /dev/null
  out/main < /dev/null > "$work/printed"
  diff - "$work/printed"
}

# This upgrade needs no `stet accept` of any kind.
upgrade_from with_corrections
stet check
expect_release <<END
true
true true
1 /a /c
2 /b /c/b
3 /a/x /c/x /x
5 /a
END

upgrade_from before_corrections

# README.md has to give the very command that the error offers.
command=$(grep '^stet accept ' "$package/README.md") || {
  echo "README.md doesn't say what to run" >&2
  exit 1
}

stet check 2>&1 | grep 'old-bytes' | grep -F "\`$command\`"
$command
expect_release <<END
true
true true
1 /a /c /b/c
2 /b
3 /a/x /c/x /b/c/x /x
4 /early
END
