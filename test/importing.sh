#!/bin/sh
# Adds the package to a new program, as README.md says to, and releases its example.
#
# An importer proves again the claims that it relies on. That can fail though the package's own
# proofs pass.
set -eu

package=$PWD
work=$(mktemp -d)
trap 'rm -rf "$work"' EXIT

cd "$work"
stet new app tool empty > /dev/null
cd app
stet add "$package" local/pathtime
awk '/^```stet/ { inside = 1; next } /^```/ { inside = 0 } inside' "$package/README.md" > src/main.stet
stet release

out/main > printed
diff - printed <<END
now at /Revenue/EMEA
/Sales/EMEA from 2019-01-01T00:00:00.000Z
/Revenue/EMEA from 2022-07-01T00:00:00.000Z
1 item has been under Sales
END
