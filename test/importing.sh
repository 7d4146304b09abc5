#!/bin/sh
# Adds the package to a new project, as README.md says to, and releases programs that use it.
#
# An importer proves again the claims that it relies on. That can fail though the package's own
# proofs pass.
set -eu

package=$PWD
work=$(mktemp -d)
trap 'rm -rf "$work"' EXIT

# Prints the block in README.md that has this language and number.
block() {
  awk -v fence="\`\`\`$1" -v wanted="$2" \
    '$0 == fence { inside = ++seen == wanted; next } /^```/ { inside = 0 } inside' \
    "$package/README.md"
}

# The first program runs just as README.md shows it, from an empty folder.
mkdir "$work/app"
cd "$work/app"
block sh 1 | sed 's/DIR/"$DIR"/' | DIR=$package sh -eu
block stet 1 > src/main.stet
block sh 2 | sh -eu > "$work/printed"
block text 1 | diff - "$work/printed"

# Releases src/main.stet, and compares what it prints with the standard input.
expect_release() {
  stet release < /dev/null
  out/main < /dev/null > "$work/printed"
  diff - "$work/printed"
}

sed 's|^import pathtime|import local/pathtime|' "$package/tests/importer/main.stet" > src/main.stet
expect_release <<END
/b/d
/a
false 2
true
END

# Prints the example in README.md that has this number. People copy these with other data, so a
# release has to prove that each can only stop where it says `panic`.
example() {
  printf 'must only panic explicitly\n\n'
  block stet "$1"
}

example 1 > src/main.stet
expect_release <<END
now at /Revenue/EMEA
/Sales/EMEA from 2019-01-01T00:00:00.000Z
/Revenue/EMEA from 2022-07-01T00:00:00.000Z
1 item has been under Sales
END

example 2 > src/main.stet
expect_release <<END
1 settled, at /Current/budget
END

example 3 > src/main.stet
expect_release <<END
had it from 2022-01-01
now at /Revenue/EMEA
END

# The same report, with its last date made the same as its first.
example 3 | sed 's/\(on("2022-01-01").*\)on("[0-9-]*")/\1on("2022-01-01")/' > src/main.stet
expect_release <<END
had it from 2022-01-01
now at /Revenue/EMEA
END

example 3 | sed 's/2022-12-31/2021-12-31/' > src/main.stet
expect_release <<END
the report's dates are out of order
END
